// Requests for more information, and their answers.
import json
import server/scenarios { TestClient }
import ../main { with_server }
import ./helpers { Iwi, applicant, approve, message, offered, seat, second_elder, set_up, status }

test "an elder asks for more, and only the applicant can answer" with scenarios {
  with_server(() => {
    Iwi { rangi, moana, .. } = set_up()
    (ana, bo) = (applicant("ana"), applicant("bo"))
    line = offered(ana, "Tūhoro father, Mere mother")
    for outsider in [moana, bo] {
      expect outsider.post("{line}/requests", message("Who?")).status() == 404
    }

    expect rangi.post("{line}/requests", message("Where was Mere born?")).int_at("request") == 1
    expect status(ana) == "information_requested"
    expect ana.get("/application").text_at("requests.0.question.text") == "Where was Mere born?"
    expect rangi.get("/hapu/kereru/queue").contains(`"awaits_answer":true`)

    answer = "/application/lines/1/requests/1/answer"
    expect bo.post(answer, message("Ōtaki")).status() == 404
    expect ana.post(answer, message("Ōtaki")).status() == 204 and status(ana) == "pending"
    expect ana.post(answer, message("Levin")).text_at("error") == "answered"
    expect rangi.get(line).text_at("requests.0.answer.text") == "Ōtaki"
  })
}

test "the committee's request is hidden from elders, and doesn't hold up a confirmed line"
    with scenarios {
  with_server(() => {
    iwi = set_up()
    (tama, ana) = (seat(iwi, ["tama"])[0], applicant("ana"))
    line = offered(ana, "Tūhoro father")
    expect tama.post("{line}/requests", message("Is there a will?")).status() == 201
    expect tama.get(line).contains("a will") and not iwi.rangi.get(line).contains("a will")

    approve(iwi.rangi, line)
    expect status(ana) == "member"
  })
}

test "an elder's requests are numbered without the committee's" with scenarios {
  with_server(() => {
    iwi = set_up()
    (tama, ana) = (seat(iwi, ["tama"])[0], applicant("ana"))
    line = offered(ana, "Tūhoro father")
    expect tama.post("{line}/requests", message("Is there a will?")).int_at("request") == 1
    expect iwi.rangi.post("{line}/requests", message("Which marae?")).int_at("request") == 1
    expect tama.post("{line}/requests", message("Who has it?")).int_at("request") == 3

    // The applicant answers by the number that they're shown.
    expect ana.get("/application").text_at("requests.1.question.text") == "Which marae?"
    expect ana.get("/application").int_at("requests.1.request") == 2
    expect ana.post("/application/lines/1/requests/2/answer", message("Ōtaki")).status() == 204
    review = iwi.rangi.get(line)
    expect review.int_at("requests.size") == 1 and review.int_at("requests.0.request") == 1
    expect review.text_at("requests.0.answer.text") == "Ōtaki"
  })
}

test "a request about a withdrawn line needs no answer" with scenarios {
  with_server(() => {
    iwi = set_up()
    (tama, ana) = (seat(iwi, ["tama"])[0], applicant("ana"))
    line = offered(ana, "Tūhoro father")
    _ = iwi.rangi.post("{line}/requests", message("Is a generation missing?"))
    _ = ana.post("/application/lines/1/withdrawal", "")
    expect status(ana) == "pending"
    expect tama.post("{line}/requests", message("Why?")).text_at("error") == "closed"
  })
}

// Each request that the reader sees, as in "1 Which marae?".
fn numbered_requests(reader: TestClient, line: Str) -> List<Text> {
  requests = json.parse(reader.get(line).body)
  requests.at("requests").items().map(it => {
    "{it.at("request").int()} {it.at("question").at("text").text()}"
  })
}

test "someone who holds both offices asks as an elder, and reads every request" with scenarios {
  with_server(() => {
    iwi = set_up()
    (kiri, tama) = (second_elder(iwi), seat(iwi, ["tama", "wiki", "pita"])[0])
    _ = iwi.registrar.put("/committee/rangi", "")
    line = offered(applicant("ana"), "Tūhoro father, Mere mother")
    expect tama.post("{line}/requests", message("Is there a will?")).status() == 201
    expect iwi.rangi.post("{line}/requests", message("Which marae?")).status() == 201

    expect numbered_requests(kiri, line) == ["1 Which marae?"]
    expect numbered_requests(iwi.rangi, line) == ["1 Is there a will?", "2 Which marae?"]
  })
}

test "the committee's list has an applicant who has been asked for more as pending" with scenarios {
  with_server(() => {
    iwi = set_up()
    tama = seat(iwi, ["tama", "wiki", "pita"])[0]
    (ana, hone) = (applicant("Ana"), applicant("Hone"))
    lines = [ana, hone].map(it => offered(it, "Tūhoro father, Mere mother"))
    _ = iwi.rangi.post("{lines[0]}/requests", message("Where was Mere born?"))
    expect status(ana) == "information_requested"

    first = tama.get("/applications?limit=1")
    second = tama.get("/applications?limit=1&from={first.text_at("next")}")
    expect second.json_at("next") == "null"
    for (page, name) in [(first, "Ana"), (second, "Hone")] {
      expect page.int_at("items.size") == 1 and page.text_at("items.0.person.name") == name
      expect page.text_at("items.0.status") == "pending"
    }

    for query in ["status=information_requested", "limit=0", "limit=101"] {
      expect tama.get("/applications?{query}").status() == 400
    }
  })
}
