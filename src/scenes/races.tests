// Callers who act at the same time, and crashes part way through a change.
import json
import tasks
import server/scenarios { kill, start, wait }
import ../main { with_server }
import ./helpers {
  Iwi, about, applicant, applicant_as, approve, carry, earlier_than, joined_people, move, offered,
  policy, same_person, seat, second_elder, set_up, status, take_back, testify, vote, vouch, vouched,
}

// Elders and applicants

test "a line is recognized though its last steps are taken at once, in two hapū" with scenarios {
  with_server(() => {
    Iwi { rangi, moana, .. } = set_up()
    (ana, bo) = (applicant("ana"), applicant("bo"))
    line = offered(ana, "Tūhoro father, Mere mother")
    shared_line = offered(bo, "Hinewai mother, Tūhoro father, Mere mother", "tui")
    confirm = `{"finding":"confirm"}`
    calls = [
      (rangi, "{line}/vouch", ""),
      (rangi, "{line}/links/2/testimony", confirm),
      (moana, "{shared_line}/links/2/testimony", confirm),
    ]

    statuses = simulate(
      only: [],
      () => tasks.map(calls, ((elder, path, body)) => elder.post(path, body).status()),
    )
    expect statuses == [204, 200, 200] and status(ana) == "member" and status(bo) == "pending"
  })
}

test "two elders who confirm opposite links at once make no loop" with scenarios {
  with_server(() => {
    iwi = set_up()
    reviews = [
      (iwi.rangi, offered(applicant("ana"), "Tūhoro father, Mere whangai, Huia mother")),
      (iwi.moana, offered(applicant("bo"), "Hinewai mother, Huia whangai, Mere mother", "tui")),
    ]

    statuses = simulate(only: [], () => tasks.map(reviews, ((elder, line)) => {
      testify(elder, line, 2, "confirm").text_at("status")
    }))

    expect statuses.sorted() == ["confirmed", "disputed"]
  })
}

test "a line that's withdrawn as it's vouched for ends up one way or the other" with scenarios {
  with_server(() => {
    rangi = set_up().rangi
    ana = applicant("ana")
    line = offered(ana, "Tūhoro father")
    _ = testify(rangi, line, 1, "confirm")
    calls = [(rangi, "{line}/vouch"), (ana, "/application/lines/1/withdrawal")]
    statuses =
      simulate(only: [], () => tasks.map(calls, ((client, path)) => client.post(path, "").status()))
    expect statuses == if status(ana) == "member" { [204, 409] } else { [404, 204] }
  })
}

test "two elders who take back a member's two vouches at once leave her one" with scenarios {
  with_server(() => {
    (iwi, ana) = (set_up(), applicant("ana"))
    reviews = [iwi.rangi, second_elder(iwi)].map(elder => (elder, offered(ana, "Tūhoro father")))
    for (elder, line) in reviews { approve(elder, line) }
    statuses = simulate(only: [], () => tasks.map(reviews, ((elder, line)) => {
      take_back(elder, line).status()
    }))

    expect statuses.sorted() == [204, 409] and status(ana) == "member"
  })
}

test "a vouch that's taken back as its last link is confirmed ends up one way or the other"
    with scenarios {
  with_server(() => {
    iwi = set_up()
    (kiri, ana) = (second_elder(iwi), applicant("ana"))
    line = vouched(iwi.rangi, ana, "Tūhoro father")
    statuses = simulate(only: [], () => tasks.map([true, false], is_rangi => {
      reply = if is_rangi { take_back(iwi.rangi, line) } else { testify(kiri, line, 1, "confirm") }
      reply.status()
    }))

    expect statuses == if status(ana) == "member" { [409, 200] } else { [204, 200] }
  })
}

// The committee

test "when the last two votes come at once, the motion is carried once" with scenarios {
  with_server(() => {
    iwi = set_up()
    (committee, ana) = (seat(iwi, ["tama", "wiki", "pita"]), applicant("ana"))
    rejection = move(committee[0], about("reject", ana))
    statuses =
      simulate(only: [], () => tasks.map(committee[1..], it => vote(it, rejection).status()))
    expect statuses.sorted() == [200, 409] and status(ana) == "rejected"
  })
}

test "of two contrary motions whose last votes come at once, one lapses" with scenarios {
  with_server(() => {
    [tama, wiki, pita] = seat(set_up(), ["tama", "wiki", "pita"]) else panic("three seats")
    votes = [(wiki, move(tama, policy("counts"))), (pita, move(tama, policy("does_not_count")))]
    stages = simulate(only: [], () => tasks.map(votes, ((voter, motion)) => {
      vote(voter, motion).text_at("stage")
    }))

    counts = tama.get("/policy").text_at("whangai") == "counts"
    expect stages == if counts { ["carried", "lapsed"] } else { ["lapsed", "carried"] }
  })
}

test "a motion whose last vote comes as its twin is defeated is carried only if it came first"
    with scenarios {
  with_server(() => {
    [tama, wiki, pita] = seat(set_up(), ["tama", "wiki", "pita"]) else panic("three seats")
    (older, twin) = (move(tama, policy("counts")), move(pita, policy("counts")))
    _ = vote(tama, twin, false)
    votes = [(pita, older, true), (wiki, twin, false)]
    replies = simulate(only: [], () => tasks.map(votes, ((voter, motion, in_favour)) => {
      vote(voter, motion, in_favour)
    }))

    expect replies[1].text_at("stage") == "defeated"
    times = replies.map(it => json.decode<Moment>(it.json_at("decided_at")))
    if tama.get("/policy").status() == 200 {
      expect replies[0].text_at("stage") == "carried" and times[0] <= times[1]
    } else {
      expect replies[0].text_at("stage") == "lapsed" and times[1] <= times[0]
    }
  })
}

test "a vouch that comes as an impostor is rejected either stands or is referred" with scenarios {
  with_server(() => {
    iwi = set_up()
    (tama, ana) = (seat(iwi, ["tama"])[0], applicant("ana"))
    (line, rejection) = (offered(ana, "Tūhoro father"), about("reject", applicant_as("bo", "Ana")))
    statuses = simulate(only: [], () => tasks.map([true, false], is_elder => {
      reply = if is_elder { vouch(iwi.rangi, line) } else { move(tama, rejection) }
      reply.status()
    }))

    expect statuses == if earlier_than(ana, tama) is none { [204, 201] } else { [409, 201] }
  })
}

test "of a join and a vouch that together would make a double or a loop, just one is accepted"
    with scenarios {
  with_server(() => {
    iwi = set_up()
    tama = seat(iwi, ["tama"])[0]
    _ = vouched(iwi.rangi, applicant("ana"), "Tūhoro father")
    line = offered(applicant("anna"), each("Tūhoro father", "Tūhoro father, Ana mother"))
    statuses = simulate(only: [], () => tasks.map([true, false], is_elder => {
      reply = if is_elder { vouch(iwi.rangi, line) } else { move(tama, same_person("Ana", "Anna")) }
      reply.status()
    }))

    expect statuses == if joined_people(tama).is_empty() { [204, 409] } else { [409, 201] }
  })
}

// Crashes

// Each run has a different crash, power loss, full disk or failed sync.
test "whatever fails, a confirmation is saved with the membership that it gives" with scenarios {
  with_server(() => {
    rangi = set_up().rangi
    ana = applicant("ana")
    line = offered(ana, "Tūhoro father")
    _ = vouch(rangi, line)
    elder = rangi.with_header("idempotency-key", "once")
    reply = simulate(() => testify(elder, line, 1, "confirm"))

    is_saved = rangi.get(line).text_at("links.0.status") == "confirmed"
    expect is_saved == (status(ana) == "member")
    if reply.end is :status(200) { expect is_saved }

    expect testify(elder, line, 1, "confirm").status() == 200 and status(ana) == "member"
    expect rangi.get(line).int_at("links.0.testimony.size") == 1
  })
}

test "more applicants than one change takes are all recognized, even across a crash"
    with scenarios {
  set_time_limit(120s)
  with_server(() => {
    iwi = set_up()
    tama = seat(iwi, ["tama"])[0]
    by_policy = each(true, false)
    if not by_policy { carry([tama], policy("counts")) }

    var line = ""
    for number in 0..205 {
      line = offered(applicant("cousin{number}"), "Tūhoro whangai, Mere mother")
      _ = vouch(iwi.rangi, line)
      _ = testify(iwi.rangi, line, 2, "confirm")
    }

    _ = testify(iwi.rangi, line, 1, "confirm")
    if by_policy { carry([tama], policy("counts")) }
    kill()
    start([])
    wait(1s)
    expect tama.get("/applications?status=pending").int_at("items.size") == 0

    var listed = 0, from = ""
    for _ in 0..3 {
      page = iwi.rangi.get("/hapu/kereru/members?limit=100&from={from}")
      listed += page.int_at("items.size")
      if listed < 205 { from = page.text_at("next") }
    }

    expect listed == 205
  })
}
