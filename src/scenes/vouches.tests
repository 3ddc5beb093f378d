// Taking back a vouch.
import json
import server/scenarios { anonymous, kill, start, wait }
import ../main { with_server }
import ./helpers {
  about, affiliations, applicant, applicant_as, apply_as, approve, carry, conflict_code,
  earlier_than, expect_each_is_for_links_or_a_hold, id_of, link_status, listed, message, name_at,
  offer, offered, seat, second_elder, set_up, status, take_back, testify, vouch, vouched, voucher,
  with_macron, without_macron, witnesses,
}

test "a line whose vouch is taken back keeps all that was said of it, and waits for a new one"
    with scenarios {
  with_server(() => {
    iwi = set_up()
    (rangi, kiri, ana) = (iwi.rangi, second_elder(iwi), applicant("ana"))
    line = vouched(rangi, ana, "Tūhoro father, Mere mother")
    _ = testify(rangi, line, 1, "confirm")
    _ = rangi.post("{line}/requests", message("Where was Mere born?"))
    _ = ana.post("/application/lines/1/requests/1/answer", message("Ōtaki"))
    for elder in [rangi, rangi, kiri] {
      expect take_back(elder, line).status() == 204
      expect voucher(rangi, line) is none and rangi.get(line).text_at("state") == "open"
      expect link_status(rangi, line, 1) == "confirmed" and witnesses(rangi, line, 1) == ["rangi"]
      expect rangi.get(line).text_at("requests.0.answer.text") == "Ōtaki"
      expect rangi.get("/hapu/kereru/queue").json_at("items.0.lines.0")
        == `{"line":1,"needs_vouch":true,"links_to_review":[2],"awaits_answer":false}`
    }

    kill()
    start([])
    expect testify(rangi, line, 2, "confirm").status() == 200 and status(ana) == "pending"
    expect vouch(if each(true, false) { kiri } else { rangi }, line).status() == 204
    expect status(ana) == "member"
  })
}

test "only the elder who gave a vouch takes it back, and only while he's appointed" with scenarios {
  with_server(() => {
    iwi = set_up()
    (kiri, tama, ana) = (second_elder(iwi), seat(iwi, ["tama"])[0], applicant("ana"))
    line = vouched(iwi.rangi, ana, "Tūhoro father, Mere mother")
    expect vouch(kiri, line).status() == 204  // which doesn't make it hers
    for insider in [kiri, tama] { expect take_back(insider, line).status() == 403 }
    for outsider in [ana, iwi.registrar, iwi.moana] {
      expect take_back(outsider, line).status() == 404
    }

    expect take_back(anonymous(), line).status() == 401

    _ = iwi.registrar.delete("/hapu/kereru/elders/rangi")
    expect take_back(iwi.rangi, line).status() == 404 and voucher(tama, line) == "rangi"
    _ = iwi.registrar.put("/hapu/kereru/elders/{each("rangi", "RANGI")}", "")
    expect take_back(iwi.rangi, line).status() == 204 and voucher(tama, line) is none
  })
}

test "whoever may not vouch for a line is refused in the same way, whether or not it has a vouch"
    with scenarios {
  with_server(() => {
    iwi = set_up()
    (rangi, tama, ana) = (iwi.rangi, seat(iwi, ["tama"])[0], applicant("ana"))
    line = offered(ana, "Tūhoro father, Mere mother")
    if each(true, false) { _ = vouch(rangi, line) }
    expect take_back(rangi, line.replace("lines/1", "lines/2")).status() == 404

    (cause, refusal) = each(("withdrawn", 404), ("rejected", 404), ("own", 403))
    if cause == "withdrawn" { _ = ana.post("/application/lines/1/withdrawal", "") }
    if cause == "rejected" { carry([tama], about("reject", ana)) }
    if cause == "own" { apply_as(rangi, "Ana") }
    expect take_back(rangi, line).status() == refusal
    for caller in [rangi, tama, ana, iwi.moana] {
      expect take_back(caller, line).body == vouch(caller, line).body
    }
  })
}

test "taking back an account's last vouch lets its double be vouched for" with scenarios {
  with_server(() => {
    rangi = set_up().rangi
    (ana, has_another) = (applicant("ana"), each(false, true))
    first = vouched(rangi, ana, "Tūhoro father, Mere mother")
    second = offered(applicant_as("second", "Ana"), "Tūhoro father, Mere mother")
    if has_another { _ = vouched(rangi, ana, "Tūhoro father, Kahu father") }
    expect conflict_code(vouch(rangi, second)) == "duplicate"

    expect take_back(rangi, first).status() == 204
    if has_another {
      expect conflict_code(vouch(rangi, second)) == "duplicate"
    } else {
      expect vouch(rangi, second).status() == 204
      expect conflict_code(vouch(rangi, first)) == "duplicate"
    }
  })
}

test "taking back a vouch ends its referral, and leaves its dispute" with scenarios {
  with_server(() => {
    iwi = set_up()
    (tama, ana, hone) = (seat(iwi, ["tama"])[0], applicant("ana"), applicant("hone"))
    lines = [vouched(iwi.rangi, ana, with_macron), vouched(iwi.rangi, hone, without_macron)]
    disputes = tama.get("/disputes")
    expect disputes.int_at("items.0.accounts.size") == 2
    expect tama.get("/referrals").int_at("items.size") == 2

    expect take_back(iwi.rangi, lines[1]).status() == 204
    referrals = tama.get("/referrals")
    expect_each_is_for_links_or_a_hold(referrals)
    expect listed(referrals, "links", (item, _) => name_at(item, "person")) == ["ana"]
    expect tama.get("/disputes").body == disputes.body
    for line in lines { expect link_status(tama, line, 2) == "disputed" }
  })
}

test "an account whose vouch is taken back is held by its double's rejection" with scenarios {
  with_server(() => {
    iwi = set_up()
    (tama, ana, second) = (seat(iwi, ["tama"])[0], applicant("ana"), applicant_as("second", "Ana"))
    line = vouched(iwi.rangi, ana, "Tūhoro father, Mere mother")
    _ = offer(second, "Tūhoro father, Mere mother")
    carry([tama], about("reject", second))

    expect take_back(iwi.rangi, line).status() == 204
    expect earlier_than(ana, tama) == [id_of(second)]
    expect conflict_code(vouch(iwi.rangi, line)) == "duplicate"
    carry([tama], about("clear", ana))
    expect vouch(iwi.rangi, line).status() == 204
  })
}

test "a member's vouch is taken back unless an affiliation rests on it" with scenarios {
  with_server(() => {
    iwi = set_up()
    (rangi, ana) = (iwi.rangi, applicant("ana"))
    lines = ["Mere mother", "Kahu father"].map(parent => offered(ana, "Tūhoro father, {parent}"))
    for line in lines { approve(rangi, line) }
    if each(false, true) {
      approve(iwi.moana, offered(ana, "Hinewai mother, Mere mother", "tui"))
    }

    hers = affiliations(ana)

    expect take_back(rangi, lines[0]).status() == 204
    expect conflict_code(take_back(rangi, lines[1])) == "recognized"
    expect take_back(second_elder(iwi), lines[1]).status() == 403
    expect lines.map(line => rangi.get(line).text_at("state")) == ["open", "recognized"]
    expect status(ana) == "member" and affiliations(ana) == hers
  })
}

test "an affiliation dates from the earliest recognized line that's left" with scenarios {
  with_server(() => {
    (rangi, ana) = (set_up().rangi, applicant("ana"))
    first = offered(ana, "Tūhoro father, Mere mother")
    approve(rangi, first)
    since = ana.get("/application").json_at("affiliations")

    wait(1h)
    start_of_review = Clock.now()
    approve(rangi, offered(ana, "Tūhoro father, Pita father"))
    end_of_review = Clock.now()
    expect affiliations(ana) == ["kereru"]
      and ana.get("/application").json_at("affiliations") == since

    wait(1h)
    expect take_back(rangi, first).status() == 204
    later = json.decode<Moment>(ana.get("/application").json_at("affiliations.0.since"))
    expect start_of_review <= later <= end_of_review
    expect rangi.get("/hapu/kereru/members").int_at("items.0.line") == 2
  })
}
