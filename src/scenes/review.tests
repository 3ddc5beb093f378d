// How elders review a line, and when it's recognized.
import server/scenarios
import ../main { with_server }
import ./helpers { Iwi, affiliations, applicant, approve, offered, set_up, status, testify, vouch }

// Review

test "only the links that aren't confirmed yet go to the elders" with scenarios {
  with_server(() => {
    Iwi { rangi, moana, .. } = set_up()
    first = offered(applicant("ana"), "Tūhoro father, Mere mother")
    expect rangi.get("/hapu/kereru/queue").json_at("items.0.lines.0")
      == `{"line":1,"needs_vouch":true,"links_to_review":[1,2],"awaits_answer":false}`
    expect moana.get("/hapu/tui/queue").int_at("items.size") == 0

    expect vouch(rangi, first).status() == 204
    for link in 1..=2 {
      expect testify(rangi, first, link, "confirm").text_at("status") == "confirmed"
    }

    _ = offered(applicant("bo"), "TŪHORO father, mere mother")
    queue = rangi.get("/hapu/kereru/queue")
    expect queue.int_at("items.size") == 1 and queue.text_at("items.0.person.name") == "bo"
    expect queue.json_at("items.0.lines.0.links_to_review") == "[2]"
  })
}

test "a line is hidden from all but its hapū's elders, and from them once they leave"
    with scenarios {
  with_server(() => {
    Iwi { registrar, rangi, moana } = set_up()
    ana = applicant("ana")
    (line, withdrawn) = (offered(ana, "Tūhoro father"), offered(ana, "Tūhoro whangai"))
    _ = ana.post("/application/lines/2/withdrawal", "")
    expect rangi.get(line).text_at("links.0.child.name") == "ana"
    expect rangi.get(withdrawn).status() == 404
    expect testify(rangi, line, 2, "confirm").status() == 404

    _ = registrar.delete("/hapu/kereru/elders/rangi")
    for outsider in [ana, registrar, moana, rangi] {
      expect outsider.get(line).status() == 404 and vouch(outsider, line).status() == 404
      expect testify(outsider, line, 1, "confirm").status() == 404
      expect outsider.get("/hapu/kereru/queue").status() == 403
    }
  })
}

test "another hapū reuses a link, but doesn't see what was said of it" with scenarios {
  with_server(() => {
    Iwi { rangi, moana, .. } = set_up()
    first = offered(applicant("ana"), "Tūhoro father, Mere mother, Kahu father")
    _ = testify(rangi, first, 2, "confirm", "from the family Bible")
    expect rangi.get(first).text_at("links.1.testimony.0.note") == "from the family Bible"

    second = moana.get(offered(applicant("bo"), "Hinewai mother, Mere mother, Kahu father", "tui"))
    expect second.text_at("links.1.status") == "confirmed" and not second.contains("Bible")
  })
}

test "a stranger's line puts no link in dispute until an elder has vouched for them"
    with scenarios {
  with_server(() => {
    rangi = set_up().rangi
    first = offered(applicant("ana"), "Tūhoro father, Mere mother, Kahu father")
    second = offered(applicant("bo"), "Tūhoro father, Huia mother, Kahu father")
    _ = vouch(rangi, first)
    expect rangi.get(first).text_at("links.1.status") == "unreviewed"

    _ = vouch(rangi, second)
    for line in [first, second] {
      expect testify(rangi, line, 2, "confirm").text_at("status") == "disputed"
    }
  })
}

// Recognition

test "each hapū with a confirmed line becomes an affiliation" with scenarios {
  with_server(() => {
    Iwi { rangi, moana, .. } = set_up()
    ana = applicant("ana")
    approve(rangi, offered(ana, "Tūhoro father, Mere mother"))
    approve(rangi, offered(ana, "Tūhoro father, Kahu father"))
    expect status(ana) == "member" and affiliations(ana) == ["kereru"]
    expect rangi.get("/hapu/kereru/members").text_at("items.0.person.name") == "ana"
    expect moana.get("/hapu/tui/members").int_at("items.size") == 0

    approve(moana, offered(ana, "Hinewai mother, Mere mother", "tui"))
    expect affiliations(ana) == ["kereru", "tui"]
  })
}

test "one confirmed line is enough, though another is disputed" with scenarios {
  with_server(() => {
    rangi = set_up().rangi
    ana = applicant("ana")
    disputed = offered(ana, "Tūhoro father, Kahu father")
    _ = testify(rangi, disputed, 1, "dispute")
    approve(rangi, disputed)
    expect status(ana) == "pending"

    approve(rangi, offered(ana, "Tūhoro father, Mere mother"))
    expect affiliations(ana) == ["kereru"]
  })
}

test "confirming a link recognizes everyone who was waiting on it" with scenarios {
  with_server(() => {
    rangi = set_up().rangi
    cousins = [applicant("ana"), applicant("bo")]
    lines = cousins.map(cousin => offered(cousin, "Tūhoro father, Mere mother"))
    for line in lines {
      expect vouch(rangi, line).status() == 204
        and testify(rangi, line, 2, "confirm").status() == 200
    }

    expect cousins.map(cousin => status(cousin)) == ["pending", "pending"]

    _ = testify(rangi, lines[0], 1, "confirm")
    expect cousins.map(cousin => status(cousin)) == ["member", "member"]
  })
}

test "a line of confirmed links still needs an elder to vouch for its applicant" with scenarios {
  with_server(() => {
    rangi = set_up().rangi
    approve(rangi, offered(applicant("ana"), "Tūhoro father, Mere mother"))
    mere = applicant("mere")
    line = offered(mere, "Tūhoro father")
    expect status(mere) == "pending"
    expect vouch(rangi, line).status() == 204 and status(mere) == "member"
  })
}

test "a later dispute holds up new applicants, and removes nobody" with scenarios {
  with_server(() => {
    rangi = set_up().rangi
    (ana, bo) = (applicant("ana"), applicant("bo"))
    line = offered(ana, "Tūhoro father, Mere mother")
    approve(rangi, line)
    expect testify(rangi, line, 1, "dispute").text_at("status") == "disputed"
    approve(rangi, offered(bo, "Tūhoro father, Mere mother"))
    expect status(ana) == "member" and status(bo) == "pending"
    expect ana.post("/application/lines/1/withdrawal", "").text_at("error") == "recognized"
  })
}
