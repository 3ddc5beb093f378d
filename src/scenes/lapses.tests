// Why a motion that gets its votes may still lapse.
import server/scenarios { TestClient, kill, start }
import ../main { with_server }
import ./helpers {
  about, applicant, applicant_as, apply_as, approve, carry, cousins_at_odds, either_way, join_hemi,
  joined_people, link_status, move, named_in_motions, offer, offered, on_link, policy, same_person,
  seat, set_up, set_up_with_shared_founder, status, vote, vouch, vouched, with_macron,
  withdraw_and_rename, without_macron,
}

// Pita moves this, and the other two of the committee vote against it.
fn defeat(committee: [TestClient], action: Str) {
  [tama, wiki, pita] = committee else panic("three seats")
  motion = move(pita, action)
  _ = vote(tama, motion, false)
  expect vote(wiki, motion, false).text_at("stage") == "defeated"
}

// Motions to reject, remove, reopen or clear

test "a motion to reject lapses if the applicant is recognized first" with scenarios {
  with_server(() => {
    iwi = set_up()
    (committee, ana) = (seat(iwi, ["tama", "wiki"]), applicant("ana"))
    expect move(committee[0], about("remove", ana)).text_at("error") == "wrong_status"
    rejection = move(committee[0], about("reject", ana))
    approve(iwi.rangi, offered(ana, "Tūhoro father"))
    expect vote(committee[1], rejection).text_at("stage") == "lapsed" and status(ana) == "member"
    expect committee[0].get("/motions?stage=lapsed").text_at("items.0.person.name") == "ana"
  })
}

test "a motion to reject keeps its name, and lapses if the application names another person"
    with scenarios {
  with_server(() => {
    iwi = set_up()
    [tama, wiki, _] = seat(iwi, ["tama", "wiki", "pita"]) else panic("three seats")
    (moana, ana) = (applicant_as("first", "Moana"), applicant("Ana"))
    _ = offer(moana, "Tūhoro father, Pita father")
    line = offered(ana, "Tūhoro father, Mere mother")
    rejection = move(tama, about("reject", moana))
    (name, stage) = each(("Ana", "lapsed"), ("Moana/1990", "lapsed"), ("MOANA", "carried"))
    withdraw_and_rename(moana, name)
    expect named_in_motions(tama, "open") == ["Moana"]

    decided = vote(wiki, rejection)
    expect decided.text_at("stage") == stage and decided.json_at("person") == `{"name":"Moana"}`
    expect status(moana) == if stage == "carried" { "rejected" } else { "pending" }
    expect status(ana) == "pending" and vouch(iwi.rangi, line).status() == 204
  })
}

test "a leftover motion doesn't remove a member whom the committee has since taken back"
    with scenarios {
  with_server(() => {
    iwi = set_up()
    [tama, wiki, pita] = seat(iwi, ["tama", "wiki", "pita"]) else panic("three seats")
    ana = applicant("ana")
    approve(iwi.rangi, offered(ana, "Tūhoro father"))
    leftover = move(tama, about("remove", ana))
    carry([wiki, pita], about("remove", ana))
    carry([tama, pita], about("reopen", ana))
    expect vote(wiki, leftover).text_at("stage") == "lapsed" and status(ana) == "member"

    carry([wiki, pita], about("remove", ana))
    expect status(ana) == "removed"
  })
}

test "a leftover motion doesn't reopen someone who has since been removed on another account"
    with scenarios {
  with_server(() => {
    iwi = set_up()
    [tama, wiki, _] = seat(iwi, ["tama", "wiki", "pita"]) else panic("three seats")
    (ana, second) = (applicant("ana"), applicant_as("second", "Ana"))
    approve(iwi.rangi, offered(ana, "Tūhoro father, Mere mother"))
    carry([tama, wiki], about("remove", ana))
    leftover = move(tama, about("reopen", ana))

    carry([tama, wiki], about("clear", second))
    approve(iwi.rangi, offered(second, "Tūhoro father, Mere mother"))
    carry([tama, wiki], about("remove", second))
    expect vote(wiki, leftover).text_at("stage") == "lapsed"
    expect status(ana) == "removed" and status(second) == "removed"
    carry([tama, wiki], about("reopen", ana))
  })
}

test "a leftover motion doesn't reject or reopen someone who has since been cleared"
    with scenarios {
  with_server(() => {
    iwi = set_up()
    [tama, wiki, pita] = seat(iwi, ["tama", "wiki", "pita"]) else panic("three seats")
    (first, second) = (applicant_as("first", "Ana"), applicant_as("second", "Ana"))
    lines = [first, second].map(it => offered(it, "Tūhoro father, Mere mother"))
    carry([tama, wiki], about("reject", first))
    older = [move(tama, about("reopen", first)), move(tama, about("reject", second))]
    carry([tama, wiki], about("clear", second))

    for motion in older { expect vote(pita, motion).text_at("stage") == "lapsed" }
    expect status(first) == "rejected" and vouch(iwi.rangi, lines[1]).status() == 204
  })
}

test "a leftover motion doesn't remove a member whom the committee has since voted to keep"
    with scenarios {
  with_server(() => {
    iwi = set_up()
    committee = seat(iwi, ["tama", "wiki", "pita"])
    (ana, bo) = (applicant("ana"), applicant("bo"))
    for member in [ana, bo] {
      approve(iwi.rangi, offered(member, "Tūhoro father, Mere mother"))
    }

    leftover = move(committee[0], about("remove", ana))
    is_about_ana = each(true, false)
    defeat(committee, about("remove", if is_about_ana { ana } else { bo }))

    kill()
    start([])
    stage = vote(committee[2], leftover).text_at("stage")
    if not is_about_ana {
      expect stage == "carried" and status(ana) == "removed"
      return
    }

    expect stage == "lapsed" and status(ana) == "member"
    afresh = move(committee[0], about("remove", ana))
    expect vote(committee[2], afresh).text_at("stage") == "carried"
  })
}

test "a join makes older motions to clear, reopen or accept that person lapse, but not to reject"
    with scenarios {
  with_server(() => {
    [tama, wiki] = seat(set_up(), ["tama", "wiki"]) else panic("two seats")
    (ana, second) = (applicant("ana"), applicant_as("second", "Ana"))
    _ = offer(second, "Tūhoro whangai")
    for action in [policy("case_by_case"), about("reject", ana)] { carry([tama, wiki], action) }

    agenda = [about("clear", second), about("reopen", ana), on_link("accept_whangai", second, 1)]
    (older, rejection) = (agenda.map(it => move(tama, it)), move(tama, about("reject", second)))

    (joined, stage) = each(("Ana", "lapsed"), ("Hana", "carried"))
    carry([tama, wiki], either_way(joined, "Anna"))
    at = each(0..older.size)
    expect vote(wiki, older[at]).text_at("stage") == stage
    is_cleared = at == 0 and stage == "carried"
    expect vote(wiki, rejection).text_at("stage") == if is_cleared { "lapsed" } else { "carried" }
  })
}

// Motions on a link or the policy

test "a leftover motion doesn't undo a later ruling, through whichever line" with scenarios {
  with_server(() => {
    [tama, wiki, pita] = seat(set_up(), ["tama", "wiki", "pita"]) else panic("three seats")
    (ana, hone) = (applicant("ana"), applicant("hone"))
    line = offered(ana, "Tūhoro father, Mere mother")
    _ = offer(hone, "Tūhoro father, Mere mother")
    leftover = move(tama, on_link("set_aside", ana, 1))
    carry([tama, wiki], on_link("uphold", hone, 1))

    kill()
    start([])
    expect vote(pita, leftover).text_at("stage") == "lapsed"
    expect tama.get(line).text_at("links.0.status") == "upheld"
    carry([tama, pita], on_link("set_aside", ana, 1))
  })
}

test "a motion to uphold a mother lapses if her rival is upheld, but not if she's set aside"
    with scenarios {
  with_server(() => {
    [tama, wiki, pita] = seat(set_up(), ["tama", "wiki", "pita"]) else panic("three seats")
    (ana, hone) = (applicant("ana"), applicant("hone"))
    _ = offer(ana, "Tūhoro father, Mere mother, Kahu father")
    _ = offer(hone, "Tūhoro father, Huia mother, Kahu father")
    older = move(tama, on_link("uphold", ana, 2))
    (ruling, stage) = each(("uphold", "lapsed"), ("set_aside", "carried"))
    carry([tama, wiki], on_link(ruling, hone, 2))
    expect vote(pita, older).text_at("stage") == stage
  })
}

test "a ruling under one name overtakes a motion under the other" with scenarios {
  with_server(() => {
    [tama, wiki] = seat(set_up(), ["tama", "wiki"]) else panic("two seats")
    (ana, hone) = (applicant("ana"), applicant("hone"))
    _ = (offer(ana, with_macron), offer(hone, without_macron))
    carry([tama, wiki], join_hemi())
    link = each(1, 2)
    leftover = move(tama, on_link("set_aside", hone, link))
    carry([tama, wiki], on_link("set_aside", ana, link))
    expect vote(wiki, leftover).text_at("stage") == "lapsed"
  })
}

test "a join makes an older motion on that person's link lapse, and another join goes on"
    with scenarios {
  with_server(() => {
    iwi = set_up_with_shared_founder()
    [tama, wiki, pita] = seat(iwi, ["tama", "wiki", "pita"]) else panic("three seats")
    hone = applicant("hone")
    (line, action) = (cousins_at_odds(iwi, hone), join_hemi())
    older = [
      (on_link("set_aside", hone, 2), "lapsed"),
      (same_person("Hemi", "James"), "carried"),
      (on_link("uphold", hone, 1), "lapsed"),
      (on_link("uphold", hone, 3), "carried"),
      (action, "lapsed"),
    ].map(((business, stage)) => (move(tama, business), stage))

    carry([tama, wiki], action)
    for (motion, stage) in older { expect vote(pita, motion).text_at("stage") == stage }
    expect link_status(tama, line, 2) == "confirmed"
  })
}

test "a motion lapses even after a defeat that came of too few being able to vote" with scenarios {
  with_server(() => {
    [tama, wiki] = seat(set_up(), ["tama", "wiki"]) else panic("two seats")
    ana = applicant("ana")
    apply_as(wiki, "Hone")
    for client in [ana, wiki] { _ = offer(client, "Tūhoro father, Mere mother") }
    older = move(tama, on_link("uphold", ana, 1))
    expect move(tama, on_link("uphold", wiki, 1)).text_at("stage") == "defeated"
    expect vote(wiki, older).text_at("stage") == "lapsed"
    carry([tama, wiki], on_link("uphold", ana, 1))
  })
}

test "a leftover motion doesn't undo a later policy" with scenarios {
  with_server(() => {
    [tama, wiki, pita] = seat(set_up(), ["tama", "wiki", "pita"]) else panic("three seats")
    leftover = move(tama, policy("does_not_count"))
    carry([tama, wiki], policy("counts"))
    expect vote(pita, leftover).text_at("stage") == "lapsed"
    expect tama.get("/policy").text_at("whangai") == "counts"
  })
}

// Motions to join

test "a motion to join lapses after a ruling that names a link with either person at one end"
    with scenarios {
  with_server(() => {
    iwi = set_up()
    [tama, wiki, pita] = seat(iwi, ["tama", "wiki", "pita"]) else panic("three seats")
    _ = vouched(iwi.rangi, applicant("ana"), with_macron)
    hone = applicant("hone")
    (line, action) = (vouched(iwi.rangi, hone, without_macron), join_hemi())
    leftover = move(tama, action)
    (ruling, outcome) = each(("set_aside", "set_aside"), ("uphold", "upheld"))
    link = each(1, 2, 3)
    carry([tama, wiki], on_link(ruling, hone, link))

    expect vote(pita, leftover).text_at("stage") == if link == 3 { "carried" } else { "lapsed" }
    expect link_status(tama, line, link) == outcome
    if link == 3 { return }
    expect joined_people(tama).is_empty()
    carry([tama, pita], action)
  })
}

test "a motion to join goes on after a rival is set aside, or that person's whāngai is accepted"
    with scenarios {
  with_server(() => {
    iwi = set_up()
    [tama, wiki] = seat(iwi, ["tama", "wiki"]) else panic("two seats")
    (line, hone) = (vouched(iwi.rangi, applicant("ana"), with_macron), applicant("hone"))
    _ = offer(hone, "Tūhoro whangai, Hemi father, Kahu father, Mere mother")
    older = move(tama, join_hemi())
    (ruling, stage, outcome) =
      each(("set_aside", "carried", "unreviewed"), ("uphold", "lapsed", "set_aside"))
    for action in [
      policy("case_by_case"),
      on_link("accept_whangai", hone, 1),
      on_link(ruling, hone, 3),
    ] {
      carry([tama, wiki], action)
    }

    expect vote(wiki, older).text_at("stage") == stage
    expect link_status(tama, line, 2) == outcome
  })
}

test "a motion to join goes on after an upholding that's no rival of that person's link"
    with scenarios {
  with_server(() => {
    iwi = set_up()
    [tama, wiki] = seat(iwi, ["tama", "wiki"]) else panic("two seats")
    (ana, hone) = (applicant("ana"), applicant("hone"))
    line = vouched(iwi.rangi, ana, with_macron)
    _ = offer(hone, "Tūhoro father, Huia mother, Mere mother")
    carry([tama, wiki], on_link("set_aside", ana, 2))
    older = move(tama, join_hemi())
    carry([tama, wiki], on_link("uphold", hone, 2))

    expect vote(wiki, older).text_at("stage") == "carried"
    expect link_status(tama, line, 2) == "set_aside"
  })
}

test "a leftover join doesn't bring back a link that has since lost to its rival" with scenarios {
  with_server(() => {
    iwi = set_up()
    [tama, wiki, pita] = seat(iwi, ["tama", "wiki", "pita"]) else panic("three seats")
    ana = applicant("ana")
    _ = vouched(iwi.rangi, ana, "Tūhoro father, Hēmi father, Mere mother")
    line = vouched(iwi.rangi, applicant("hone"), "Tūhoro father, Pita father, Mere mother")
    (leftover, unrelated) =
      (move(tama, either_way("Pita", "Peter")), move(tama, same_person("Huia", "Hūia")))
    carry([tama, wiki], on_link("uphold", ana, 2))
    _ = vouched(
      iwi.rangi,
      applicant_as("third", "Moana"),
      "Tūhoro father, Peter father, Mere mother",
    )

    expect vote(pita, leftover).text_at("stage") == "lapsed"
    expect link_status(tama, line, 2) == "set_aside"
    expect vote(pita, unrelated).text_at("stage") == "carried"
  })
}

test "a motion to join lapses after a clearance as either person, whomever that account names now"
    with scenarios {
  with_server(() => {
    iwi = set_up()
    [tama, wiki, pita] = seat(iwi, ["tama", "wiki", "pita"]) else panic("three seats")
    carry([tama, wiki], about("reject", applicant("ana")))
    second = applicant_as("second", "Ana")
    var line = offered(second, "Tūhoro father, Mere mother")
    (leftover, unrelated) =
      (move(tama, either_way("Ana", "Anna")), move(tama, same_person("Bo", "Bob")))
    carry([tama, wiki], about("clear", second))
    is_renamed = each(false, true)
    if is_renamed {
      _ = second.post("/application/lines/1/withdrawal", "")
      apply_as(second, "Bo")
    }

    expect vote(pita, leftover).text_at("stage") == "lapsed"
    expect vote(pita, unrelated).text_at("stage") == "carried"
    if is_renamed {
      apply_as(second, "Ana")
      line = offered(second, "Tūhoro father, Mere mother")
    }

    expect vouch(iwi.rangi, line).status() == 204
  })
}

test "a motion to join goes by the names that its people have when its votes are counted"
    with scenarios {
  with_server(() => {
    [tama, wiki] = seat(set_up(), ["tama", "wiki"]) else panic("two seats")
    carry([tama, wiki], about("reject", applicant("ana")))
    second = applicant_as("second", "Ana")
    _ = offer(second, "Tūhoro father")
    leftover = move(tama, either_way("Anna", "Hana"))
    decision = if each(true, false) { about("clear", second) } else { on_link("uphold", second, 1) }
    var agenda: List<Text> = [decision, either_way("Ana", "Anna")]
    agenda.swap(each(0..2), 1)
    for action in agenda { carry([tama, wiki], action) }

    expect vote(wiki, leftover).text_at("stage") == "lapsed"
  })
}

test "a leftover motion doesn't join two people whom the committee has since voted to keep apart"
    with scenarios {
  with_server(() => {
    committee = seat(set_up(), ["tama", "wiki", "pita"])
    leftover = move(committee[0], same_person("Hēmi", "Hemi"))
    defeat(committee, either_way("Hemi", "Hēmi"))
    expect vote(committee[2], leftover).text_at("stage") == "lapsed"
    expect joined_people(committee[0]).is_empty()
  })
}
