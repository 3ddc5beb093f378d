// Requests for more information, and their answers.
import server/scenarios
import ../main { with_server }
import ./helpers { Iwi, applicant, approve, message, offered, seat, set_up, status }

test "an elder asks for more, and only the applicant can answer" with scenarios {
  with_server(() => {
    Iwi { rangi, moana, .. } = set_up()
    (ana, bo) = (applicant("ana"), applicant("bo"))
    line = offered(ana, "Tūhoro father, Mere mother")
    for outsider in [moana, bo] {
      expect outsider.post("{line}/requests", message("Who?")).status() == 404
    }

    expect rangi.post("{line}/requests", message("Where was Mere born?")).int_at("request") == 1
    expect status(ana) == "information_requested"
    expect ana.get("/application").text_at("requests.0.question.text") == "Where was Mere born?"
    expect rangi.get("/hapu/kereru/queue").contains(`"awaits_answer":true`)

    answer = "/application/lines/1/requests/1/answer"
    expect bo.post(answer, message("Ōtaki")).status() == 404
    expect ana.post(answer, message("Ōtaki")).status() == 204 and status(ana) == "pending"
    expect ana.post(answer, message("Levin")).text_at("error") == "answered"
    expect rangi.get(line).text_at("requests.0.answer.text") == "Ōtaki"
  })
}

test "the committee's request is hidden from elders, and doesn't hold up a confirmed line"
    with scenarios {
  with_server(() => {
    iwi = set_up()
    (tama, ana) = (seat(iwi, ["tama"])[0], applicant("ana"))
    line = offered(ana, "Tūhoro father")
    expect tama.post("{line}/requests", message("Is there a will?")).status() == 201
    expect tama.get(line).contains("a will") and not iwi.rangi.get(line).contains("a will")

    approve(iwi.rangi, line)
    expect status(ana) == "member"
  })
}

test "an elder's requests are numbered without the committee's" with scenarios {
  with_server(() => {
    iwi = set_up()
    (tama, ana) = (seat(iwi, ["tama"])[0], applicant("ana"))
    line = offered(ana, "Tūhoro father")
    expect tama.post("{line}/requests", message("Is there a will?")).int_at("request") == 1
    expect iwi.rangi.post("{line}/requests", message("Which marae?")).int_at("request") == 1
    expect tama.post("{line}/requests", message("Who has it?")).int_at("request") == 3

    // The applicant answers by the number that they're shown.
    expect ana.get("/application").text_at("requests.1.question.text") == "Which marae?"
    expect ana.get("/application").int_at("requests.1.request") == 2
    expect ana.post("/application/lines/1/requests/2/answer", message("Ōtaki")).status() == 204
    review = iwi.rangi.get(line)
    expect review.int_at("requests.size") == 1 and review.int_at("requests.0.request") == 1
    expect review.text_at("requests.0.answer.text") == "Ōtaki"
  })
}

test "a request about a withdrawn line needs no answer" with scenarios {
  with_server(() => {
    iwi = set_up()
    (tama, ana) = (seat(iwi, ["tama"])[0], applicant("ana"))
    line = offered(ana, "Tūhoro father")
    _ = iwi.rangi.post("{line}/requests", message("Is a generation missing?"))
    _ = ana.post("/application/lines/1/withdrawal", "")
    expect status(ana) == "pending"
    expect tama.post("{line}/requests", message("Why?")).text_at("error") == "closed"
  })
}
