// These tests run the real server on a simulated network, disk and clock.
import server/scenarios { TestClient, kill, start }
import ./scenes/helpers {
  about, affiliations, applicant, applicant_as, apply_as, approve, carry, conflict_code,
  cousins_at_odds, earlier_than, either_way, id_of, join_hemi, joined_people, link_status, listed,
  move, name_at, named_in_motions, offer, offered, on_link, policy, same_person, seat, second_elder,
  set_up, set_up_cousins, sign_up, status, testify, vote, vouch, vouched, with_macron,
  withdraw_and_rename, without_macron, witnesses,
}

pub fn with_server(scene: fn()) {
  settings = ["REGISTRAR_NAME=registrar", "REGISTRAR_PASSWORD=registrar password"]
  scenarios.run(main, settings: settings, scene)
}

test "two accounts can't be vouched for as the same person" with scenarios {
  with_server(() => {
    rangi = set_up().rangi
    impostor = sign_up("bo")
    _ = impostor.put("/application", `{"name":"Ana"}`)
    expect vouch(rangi, offered(applicant("ana"), "Tūhoro father")).status() == 204
    expect vouch(rangi, offered(impostor, "Tūhoro father")).text_at("error") == "duplicate"
  })
}

test "a member is removed only by a majority of the committee, which can take them back"
    with scenarios {
  with_server(() => {
    iwi = set_up()
    (committee, ana) = (seat(iwi, ["tama", "wiki", "pita"]), applicant("ana"))
    approve(iwi.rangi, offered(ana, "Tūhoro father"))
    for outsider in [iwi.registrar, iwi.rangi, ana] {
      expect move(outsider, about("remove", ana)).status() == 403
    }

    removal = move(committee[0], about("remove", ana))
    expect vote(committee[0], removal).text_at("stage") == "open"
    expect vote(iwi.rangi, removal).status() == 403
    expect status(ana) == "member" and not ana.get("/application").contains("hui")

    expect vote(committee[1], removal).text_at("stage") == "carried"
    expect status(ana) == "removed" and affiliations(ana).is_empty()
    expect ana.get("/application").text_at("reason") == "as agreed at the hui"
    expect offer(ana, "Tūhoro father").text_at("error") == "closed"
    expect vote(committee[2], removal, false).text_at("error") == "decided"
    expect committee[0].get("/applications?status=removed").text_at("items.0.person.name") == "ana"

    _ = vote(committee[1], move(committee[0], about("reopen", ana)))
    expect affiliations(ana) == ["kereru"]
  })
}

test "a motion to reject lapses if the applicant is recognized first" with scenarios {
  with_server(() => {
    iwi = set_up()
    (committee, ana) = (seat(iwi, ["tama", "wiki"]), applicant("ana"))
    expect move(committee[0], about("remove", ana)).text_at("error") == "wrong_status"
    rejection = move(committee[0], about("reject", ana))
    approve(iwi.rangi, offered(ana, "Tūhoro father"))
    expect vote(committee[1], rejection).text_at("stage") == "lapsed" and status(ana) == "member"
    expect committee[0].get("/motions?stage=lapsed").text_at("items.0.person.name") == "ana"
  })
}

test "a leftover motion doesn't remove a member whom the committee has since taken back"
    with scenarios {
  with_server(() => {
    iwi = set_up()
    [tama, wiki, pita] = seat(iwi, ["tama", "wiki", "pita"]) else panic("three seats")
    ana = applicant("ana")
    approve(iwi.rangi, offered(ana, "Tūhoro father"))
    leftover = move(tama, about("remove", ana))
    _ = vote(pita, move(wiki, about("remove", ana)))
    _ = vote(pita, move(tama, about("reopen", ana)))
    expect vote(wiki, leftover).text_at("stage") == "lapsed" and status(ana) == "member"

    _ = vote(pita, move(wiki, about("remove", ana)))
    expect status(ana) == "removed"
  })
}

test "a rejected applicant isn't recognized, or reopened as someone else's double" with scenarios {
  with_server(() => {
    iwi = set_up()
    (tama, impostor) = (seat(iwi, ["tama"])[0], sign_up("bo"))
    _ = impostor.put("/application", `{"name":"Ana"}`)
    line = offered(impostor, "Tūhoro father")
    _ = vouch(iwi.rangi, line)
    expect move(tama, about("reject", impostor)).text_at("stage") == "carried"
    expect iwi.rangi.get(line).status() == 404 and tama.get(line).status() == 200

    ana = applicant("ana")
    _ = move(tama, about("clear", ana))
    approve(iwi.rangi, offered(ana, "Tūhoro father"))
    expect status(impostor) == "rejected"
    expect move(tama, about("reopen", impostor)).text_at("error") == "duplicate"
  })
}

test "neither the applicant nor a former member has a vote" with scenarios {
  with_server(() => {
    iwi = set_up()
    [tama, wiki, pita, hera] = seat(iwi, ["tama", "wiki", "pita", "hera"]) else panic("four seats")
    _ = tama.put("/application", `{"name":"Tama"}`)
    rejection = move(wiki, about("reject", tama))
    expect vote(tama, rejection, false).text_at("error") == "own_application"

    _ = iwi.registrar.delete("/committee/wiki")
    expect vote(pita, rejection).text_at("stage") == "open"
    expect vote(hera, rejection).text_at("stage") == "carried"
  })
}

test "the committee sees conflicting accounts side by side, and its ruling removes nobody"
    with scenarios {
  with_server(() => {
    iwi = set_up()
    (tama, ana, bo) = (seat(iwi, ["tama"])[0], applicant("ana"), applicant("bo"))
    first = offered(ana, "Tūhoro father, Mere mother, Kahu father")
    approve(iwi.rangi, first)
    second = offered(bo, "Tūhoro father, Huia mother, Kahu father")
    _ = testify(iwi.rangi, second, 2, "confirm", "as Huia told me")
    approve(iwi.rangi, second)
    expect status(bo) == "pending" and iwi.rangi.get("/disputes").status() == 403

    disputes = tama.get("/disputes")
    expect disputes.int_at("items.size") == 1
    expect disputes.text_at("items.0.accounts.0.link.parent.name") == "Mere"
    expect disputes.text_at("items.0.accounts.0.status") == "confirmed"
    expect disputes.text_at("items.0.accounts.1.link.parent.name") == "Huia"
    expect disputes.text_at("items.0.accounts.1.testimony.0.note") == "as Huia told me"

    expect move(tama, on_link("uphold", bo, 9)).status() == 404
    expect move(tama, on_link("uphold", bo, 2)).text_at("link.parent.name") == "Huia"
    expect status(bo) == "member" and status(ana) == "member"
    expect tama.get(first).text_at("links.1.status") == "set_aside"
    expect testify(iwi.rangi, second, 2, "dispute").text_at("status") == "upheld"
    expect tama.get("/disputes").int_at("items.size") == 0
  })
}

test "setting aside a stranger's link leaves the family's own with the elders" with scenarios {
  with_server(() => {
    iwi = set_up()
    (tama, ana, bo) = (seat(iwi, ["tama"])[0], applicant("ana"), applicant("bo"))
    line = offered(ana, "Tūhoro father, Mere mother, Kahu father")
    _ = vouch(iwi.rangi, line)
    _ = offer(bo, "Tūhoro father, Huia mother, Kahu father")
    expect move(tama, on_link("set_aside", bo, 2)).text_at("stage") == "carried"
    expect tama.get("/disputes").int_at("items.size") == 0

    approve(iwi.rangi, line)
    expect status(ana) == "member"
  })
}

test "not even the committee can make someone their own ancestor" with scenarios {
  with_server(() => {
    iwi = set_up()
    (tama, ana, bo) = (seat(iwi, ["tama"])[0], applicant("ana"), applicant("bo"))
    approve(iwi.rangi, offered(ana, "Tūhoro father, Mere mother, Kahu father"))
    backward = offered(bo, "Hinewai whangai, Kahu father, Tūhoro father", "tui")
    approve(iwi.moana, backward)
    expect iwi.moana.get(backward).text_at("links.1.status") == "disputed"
    expect status(bo) == "pending"
    expect move(tama, on_link("uphold", bo, 2)).text_at("error") == "own_ancestor"

    against = tama.get("/disputes")
    expect against.int_at("items.0.accounts.0.links_against.size") == 2
    expect against.text_at("items.0.accounts.0.links_against.1.parent.name") == "Mere"
    _ = move(tama, on_link("set_aside", ana, 2))
    expect move(tama, on_link("uphold", bo, 2)).text_at("stage") == "carried"
  })
}

test "an elder can't settle a loop by disputing one side of it, and confirming the other"
    with scenarios {
  with_server(() => {
    iwi = set_up()
    (tama, ana, bo) = (seat(iwi, ["tama"])[0], applicant("ana"), applicant("bo"))
    first = offered(ana, "Tūhoro father, Mere mother, Huia mother")
    approve(iwi.rangi, first)
    _ = testify(iwi.rangi, first, 2, "dispute")
    approve(iwi.rangi, offered(bo, "Tūhoro father, Huia mother, Mere mother"))
    expect status(bo) == "pending"

    // The committee sees each account beside the other, and may uphold either.
    against = listed(tama.get("/disputes"), "accounts", (_, account) => {
      parents = account.at("links_against").items().map(link => name_at(link, "parent"))
      "{name_at(account.at("link"), "parent")}:{parents.join(",")}"
    })

    expect against == ["Huia:Mere", "Mere:Huia", "Tūhoro:", "Tūhoro:"]
    upholds_bo = each(true, false)
    ruling = move(tama, on_link("uphold", if upholds_bo { bo } else { ana }, 2))
    expect ruling.text_at("stage") == "carried" and (status(bo) == "member") == upholds_bo
  })
}

test "a whāngai waits for the iwi's policy, and a later policy removes nobody" with scenarios {
  with_server(() => {
    iwi = set_up()
    (tama, ana, bo) = (seat(iwi, ["tama"])[0], applicant("ana"), applicant("bo"))
    approve(iwi.rangi, offered(ana, "Tūhoro father, Mere whangai"))
    expect status(ana) == "pending" and ana.get("/policy").status() == 404
    expect tama.get("/referrals").json_at("items.0.links")
      == `[{"line":1,"link":2,"obstacle":"no_policy"}]`
    expect tama.get("/referrals").json_at("items.0.earlier") == "[]"

    _ = move(tama, policy("counts"))
    expect status(ana) == "member" and bo.get("/policy").text_at("wording") == "our tikanga"

    _ = move(tama, policy("does_not_count"))
    approve(iwi.rangi, offered(bo, "Tūhoro father, Mere whangai"))
    expect status(ana) == "member" and status(bo) == "pending"
    expect tama.get("/referrals").text_at("items.0.links.0.obstacle") == "against_policy"
    expect move(tama, on_link("accept_whangai", bo, 2)).text_at("error") == "policy"
  })
}

test "a whāngai that's accepted case by case counts for the descendants too" with scenarios {
  with_server(() => {
    iwi = set_up()
    (tama, ana, bo) = (seat(iwi, ["tama"])[0], applicant("ana"), applicant("bo"))
    _ = move(tama, policy("case_by_case"))
    approve(iwi.rangi, offered(ana, "Tūhoro father, Mere whangai"))
    expect tama.get("/referrals").text_at("items.0.links.0.obstacle") == "not_accepted"
    expect move(tama, on_link("accept_whangai", ana, 1)).text_at("error") == "not_whangai"

    _ = move(tama, on_link("accept_whangai", ana, 2))
    approve(iwi.rangi, offered(bo, "Tūhoro father, Mere whangai, Ana mother"))
    expect status(ana) == "member" and status(bo) == "member"
    expect tama.get("/referrals").int_at("items.size") == 0
  })
}

test "a whāngai is accepted only for the link that the motion names" with scenarios {
  with_server(() => {
    iwi = set_up()
    (tama, ana, hone) = (seat(iwi, ["tama"])[0], applicant("ana"), applicant("hone"))
    _ = move(tama, policy("case_by_case"))
    approve(iwi.rangi, offered(ana, "Tūhoro father, Mere whangai, Huia whangai"))
    approve(iwi.rangi, offered(hone, "Tūhoro father, Mere whangai, Huia mother"))
    expect move(tama, on_link("accept_whangai", ana, 3)).text_at("stage") == "carried"
    expect status(ana) == "pending" and status(hone) == "pending"

    _ = move(tama, on_link("accept_whangai", ana, 2))
    expect status(ana) == "member" and status(hone) == "member"
  })
}

test "one of two can't decide alone by naming a link in the other's line" with scenarios {
  with_server(() => {
    iwi = set_up()
    [tama, pita] = seat(iwi, ["tama", "pita"]) else panic("two seats")
    apply_as(pita, "Pita")
    _ = offer(pita, "Tūhoro father, Mere mother")
    line = offered(applicant("ana"), "Tūhoro father, Mere mother")
    expect move(tama, on_link("set_aside", pita, 1)).text_at("stage") == "defeated"
    expect tama.get(line).text_at("links.0.status") == "unreviewed"

    [wiki, hera] = seat(iwi, ["wiki", "hera"]) else panic("two more seats")
    anew = move(tama, on_link("set_aside", pita, 1))
    expect vote(wiki, anew).text_at("stage") == "open"
    expect vote(hera, anew).text_at("stage") == "carried"
    expect tama.get(line).text_at("links.0.status") == "set_aside"
    expect tama.get("/motions?stage=defeated").int_at("items.size") == 1
  })
}

test "a vote in favour counts as against once its voter may no longer vote" with scenarios {
  with_server(() => {
    (committee, ana) = (seat(set_up(), ["tama", "wiki", "pita"]), applicant("ana"))
    _ = offer(ana, "Tūhoro father, Mere mother")
    ruling = move(committee[0], on_link("uphold", ana, 1))
    apply_as(committee[0], "Mere")
    expect vote(committee[1], ruling).text_at("stage") == "open"
    expect vote(committee[2], ruling, false).text_at("stage") == "defeated"
  })
}

test "a leftover motion doesn't undo a later ruling, through whichever line" with scenarios {
  with_server(() => {
    [tama, wiki, pita] = seat(set_up(), ["tama", "wiki", "pita"]) else panic("three seats")
    (ana, hone) = (applicant("ana"), applicant("hone"))
    line = offered(ana, "Tūhoro father, Mere mother")
    _ = offer(hone, "Tūhoro father, Mere mother")
    leftover = move(tama, on_link("set_aside", ana, 1))
    _ = vote(wiki, move(tama, on_link("uphold", hone, 1)))

    kill()
    start([])
    expect vote(pita, leftover).text_at("stage") == "lapsed"
    expect tama.get(line).text_at("links.0.status") == "upheld"
    expect vote(pita, move(tama, on_link("set_aside", ana, 1))).text_at("stage") == "carried"
  })
}

test "a leftover motion doesn't undo a later policy" with scenarios {
  with_server(() => {
    [tama, wiki, pita] = seat(set_up(), ["tama", "wiki", "pita"]) else panic("three seats")
    leftover = move(tama, policy("does_not_count"))
    _ = vote(wiki, move(tama, policy("counts")))
    expect vote(pita, leftover).text_at("stage") == "lapsed"
    expect tama.get("/policy").text_at("whangai") == "counts"
  })
}

test "a motion to uphold a mother lapses if her rival is upheld, but not if she's set aside"
    with scenarios {
  with_server(() => {
    [tama, wiki, pita] = seat(set_up(), ["tama", "wiki", "pita"]) else panic("three seats")
    (ana, hone) = (applicant("ana"), applicant("hone"))
    _ = offer(ana, "Tūhoro father, Mere mother, Kahu father")
    _ = offer(hone, "Tūhoro father, Huia mother, Kahu father")
    older = move(tama, on_link("uphold", ana, 2))
    (ruling, stage) = each(("uphold", "lapsed"), ("set_aside", "carried"))
    _ = vote(wiki, move(tama, on_link(ruling, hone, 2)))
    expect vote(pita, older).text_at("stage") == stage
  })
}

test "a removed member doesn't come back on a second account without the committee" with scenarios {
  with_server(() => {
    iwi = set_up()
    (kiri, tama, ana) = (second_elder(iwi), seat(iwi, ["tama"])[0], applicant("ana"))
    approve(iwi.rangi, offered(ana, "Tūhoro father, Mere mother"))
    second = applicant_as("second", "Ana")
    line = offered(second, "Tūhoro father, Mere mother")
    (as_double, as_newcomer) = (vouch(kiri, line), second.get("/application"))

    _ = move(tama, about("remove", ana))
    refusal = vouch(kiri, line)
    expect refusal.status() == 409 and refusal.text_at("error") == "duplicate"
    expect refusal.body == as_double.body
    expect status(second) == "pending" and second.get("/application").body == as_newcomer.body
    expect earlier_than(second, tama) == [id_of(ana)]
    expect tama.get("/referrals").json_at("items.0.links") == "[]"

    expect move(tama, about("clear", second)).text_at("stage") == "carried"
    expect tama.get("/referrals").int_at("items.size") == 0
    expect second.get("/application").body == as_newcomer.body
    expect vouch(kiri, line).status() == 204
    expect status(second) == "member" and status(ana) == "removed"
  })
}

test "a clearance is for one account, and lasts until that person is next rejected" with scenarios {
  with_server(() => {
    iwi = set_up()
    tama = seat(iwi, ["tama"])[0]
    [first, second, third] =
      ["first", "second", "third"].map(it => applicant_as(it, "Ana")) else panic("three accounts")
    lines = [first, second, third].map(it => offered(it, "Tūhoro father"))
    expect move(tama, about("clear", second)).status() == 409

    _ = move(tama, about("reject", first))
    expect move(tama, about("clear", second)).text_at("stage") == "carried"
    expect vouch(iwi.rangi, lines[2]).status() == 409

    _ = move(tama, about("reject", third))
    expect vouch(iwi.rangi, lines[1]).status() == 409
    expect earlier_than(second, tama) == [id_of(first), id_of(third)]

    _ = move(tama, about("clear", second))
    kill()
    start([])
    expect vouch(iwi.rangi, lines[1]).status() == 204
  })
}

test "an impostor's rejection doesn't hold someone who has a vouched line" with scenarios {
  with_server(() => {
    iwi = set_up()
    (tama, ana) = (seat(iwi, ["tama"])[0], applicant("ana"))
    first = offered(ana, "Tūhoro father, Mere mother")
    _ = vouch(iwi.rangi, first)
    expect move(tama, about("reject", applicant_as("bo", "Ana"))).text_at("stage") == "carried"
    expect earlier_than(ana, tama) is none and move(tama, about("clear", ana)).status() == 409

    second = offered(ana, "Tūhoro father, Kahu father")
    expect vouch(iwi.rangi, second).status() == 204 and status(ana) == "pending"
    approve(iwi.rangi, if each(true, false) { first } else { second })
    expect status(ana) == "member"
  })
}

test "a leftover motion doesn't reopen someone who has since been removed on another account"
    with scenarios {
  with_server(() => {
    iwi = set_up()
    [tama, wiki, _] = seat(iwi, ["tama", "wiki", "pita"]) else panic("three seats")
    (ana, second) = (applicant("ana"), applicant_as("second", "Ana"))
    approve(iwi.rangi, offered(ana, "Tūhoro father, Mere mother"))
    _ = vote(wiki, move(tama, about("remove", ana)))
    leftover = move(tama, about("reopen", ana))

    _ = vote(wiki, move(tama, about("clear", second)))
    approve(iwi.rangi, offered(second, "Tūhoro father, Mere mother"))
    _ = vote(wiki, move(tama, about("remove", second)))
    expect vote(wiki, leftover).text_at("stage") == "lapsed"
    expect status(ana) == "removed" and status(second) == "removed"
    expect vote(wiki, move(tama, about("reopen", ana))).text_at("stage") == "carried"
  })
}

test "a motion to reject keeps its name, and lapses if the application names another person"
    with scenarios {
  with_server(() => {
    iwi = set_up()
    [tama, wiki, _] = seat(iwi, ["tama", "wiki", "pita"]) else panic("three seats")
    (moana, ana) = (applicant_as("first", "Moana"), applicant("Ana"))
    _ = offer(moana, "Tūhoro father, Pita father")
    line = offered(ana, "Tūhoro father, Mere mother")
    rejection = move(tama, about("reject", moana))
    (name, stage) = each(("Ana", "lapsed"), ("Moana/1990", "lapsed"), ("MOANA", "carried"))
    withdraw_and_rename(moana, name)
    expect named_in_motions(tama, "open") == ["Moana"]

    decided = vote(wiki, rejection)
    expect decided.text_at("stage") == stage and decided.json_at("person") == `{"name":"Moana"}`
    expect status(moana) == if stage == "carried" { "rejected" } else { "pending" }
    expect status(ana) == "pending" and vouch(iwi.rangi, line).status() == 204
  })
}

test "decided motions name whom they did, whatever their applicants are called later"
    with scenarios {
  with_server(() => {
    [tama, wiki, _] = seat(set_up(), ["tama", "wiki", "pita"]) else panic("three seats")
    (first, second) = (applicant_as("first", "Ana"), applicant_as("second", "Ana"))
    for client in [first, second] { _ = offer(client, "Tūhoro father, Mere mother") }
    _ = vote(wiki, move(tama, about("reject", first)))
    _ = vote(wiki, move(tama, about("clear", second)))
    withdraw_and_rename(second, "Hone")
    _ = vote(wiki, move(tama, about("reopen", first)))
    withdraw_and_rename(first, "Pita")

    kill()
    start([])
    expect named_in_motions(tama, "carried") == ["Ana", "Ana", "Ana"]
  })
}

test "a join lets cousins reuse each other's links, and each elder reads only their own hapū's word"
    with scenarios {
  with_server(() => {
    iwi = set_up_cousins()
    (tama, hone) = (seat(iwi, ["tama"])[0], applicant("hone"))
    (line, action) = (cousins_at_odds(iwi, hone), join_hemi())
    expect move(iwi.rangi, action).status() == 403
    motion = move(tama, action)
    expect motion.text_at("stage") == "carried" and motion.json_at("action") == action
    expect status(hone) == "member"

    kill()
    start([])
    for list in ["/disputes", "/referrals"] { expect tama.get(list).int_at("items.size") == 0 }
    expect hone.get("/application").text_at("lines.0.ancestors.1.name") == "Hemi"
    expect tama.get(line).json_at("links.0.child") == `{"name":"Hemi"}`
    expect witnesses(tama, line, 1) == ["rangi", "moana"]
    expect witnesses(iwi.moana, line, 1) == ["moana"]

    _ = vouched(iwi.rangi, applicant("pita"), without_macron)
    expect iwi.rangi.get("/hapu/kereru/queue").json_at("items.0.lines.0.links_to_review") == "[3]"

    carry(tama, either_way("Hemi", "James"))
    expect joined_people(tama) == ["Hemi Hēmi/1880 James"]
    expect iwi.rangi.get("/people").status() == 403
    expect conflict_code(move(tama, same_person("James", "Hēmi/1880"))) == "already_same"
    expect conflict_code(move(tama, same_person("Pō", "PŌ"))) == "already_same"
  })
}

test "links that a join makes one share a status, which goes by what was said of either"
    with scenarios {
  with_server(() => {
    iwi = set_up_cousins()
    (tama, ana, hone) = (seat(iwi, ["tama"])[0], applicant("ana"), applicant("hone"))
    lines = [vouched(iwi.rangi, ana, with_macron), vouched(iwi.rangi, hone, without_macron)]
    for line in lines { expect link_status(tama, line, 2) == "disputed" }

    (act, expected) = each(
      ("", "unreviewed"),
      ("dispute", "disputed"),
      ("set_aside", "disputed"),
      ("uphold", "upheld"),
    )

    if act == "dispute" { _ = testify(iwi.rangi, lines[1], 2, act) }
    if act == "set_aside" { carry(tama, on_link(act, hone, 2)) }
    if act == "uphold" { carry(tama, on_link(act, ana, 2)) }
    carry(tama, join_hemi())
    for line in lines { expect link_status(tama, line, 2) == expected }

    _ = testify(iwi.rangi, lines[0], 2, "confirm")
    for line in lines {
      expect link_status(tama, line, 2) == if act == "" { "confirmed" } else { expected }
    }
  })
}

test "a join that gives someone two fathers sends them to the committee, and removes nobody"
    with scenarios {
  with_server(() => {
    iwi = set_up_cousins()
    (tama, ana, hone) = (seat(iwi, ["tama"])[0], applicant("ana"), applicant("hone"))
    first = offered(ana, "Tūhoro father, Pō father, Hēmi/1880 father")
    second = offered(hone, "Tūhoro father, Kahu father, Hemi father")
    for line in [first, second] { approve(iwi.rangi, line) }
    expected = each("disputed", "upheld")
    if expected == "upheld" { carry(tama, on_link("uphold", ana, 2)) }

    carry(tama, join_hemi())
    expect link_status(tama, first, 2) == expected and link_status(tama, second, 2) == "disputed"
    disputes = tama.get("/disputes")
    fathers = listed(disputes, "accounts", (_, account) => name_at(account.at("link"), "parent"))
    expect disputes.int_at("items.size") == 1 and fathers == ["Kahu", "Pō"]
    expect affiliations(ana) == ["kereru"] and affiliations(hone) == ["kereru"]
  })
}

test "a whāngai that's accepted under one name counts under the other, even a founder's"
    with scenarios {
  with_server(() => {
    iwi = set_up()
    (tama, ana, hone) = (seat(iwi, ["tama"])[0], applicant("ana"), applicant("hone"))
    carry(tama, policy("case_by_case"))
    approve(iwi.rangi, offered(ana, "Tūhoro whangai, Hēmi/1880 father"))
    approve(iwi.moana, offered(hone, "Hinewai whangai, Hemi father", "tui"))
    var actions: List<Text> = [
      on_link("accept_whangai", ana, 1),
      join_hemi(),
      either_way("Tūhoro", "Hinewai"),
    ]
    actions.swap(each(0..3), 2)
    for action in actions {
      expect status(hone) == "pending"
      carry(tama, action)
    }

    expect status(hone) == "member"
    expect offer(hone, "Hinewai mother").text_at("error") == "not_a_founder"
  })
}

test "no join makes anyone their own ancestor, and nor does a line that's offered after it"
    with scenarios {
  with_server(() => {
    iwi = set_up_cousins()
    (tama, hone, pita) = (seat(iwi, ["tama"])[0], applicant("hone"), applicant("pita"))
    _ = vouched(iwi.rangi, applicant("ana"), with_macron)
    _ = vouched(iwi.rangi, hone, "Tūhoro father, Mere mother, Hemi father")
    action = join_hemi()
    expect conflict_code(move(tama, action)) == "own_ancestor"
    carry(tama, on_link("set_aside", hone, 2))
    carry(tama, action)

    expect offer(pita, "Tūhoro father, Hēmi/1880 father, Hemi father").status() == 201
    line = "/applications/{id_of(pita)}/lines/1"
    expect conflict_code(vouch(iwi.rangi, line)) == "own_ancestor"
    expect conflict_code(move(tama, on_link("uphold", pita, 2))) == "own_ancestor"
    expect testify(iwi.rangi, line, 2, "confirm").text_at("status") == "disputed"
    expect tama.get("/disputes").status() == 200
  })
}

test "two people in a member's line aren't joined, and a line with both is never recognized again"
    with scenarios {
  with_server(() => {
    iwi = set_up()
    (tama, ana) = (seat(iwi, ["tama"])[0], applicant("ana"))
    line = offered(ana, without_macron)
    approve(iwi.rangi, line)
    carry(tama, on_link("set_aside", ana, 2))
    carry(tama, same_person("James", each("Tūhoro", "Hemi")))
    action = either_way("James", each("Mere", "Ana"))
    expect conflict_code(move(tama, action)) == "own_ancestor"

    for next in [about("remove", ana), action, about("reopen", ana)] { carry(tama, next) }
    rulings = [1, 2, 3].map(link => move(tama, on_link("uphold", ana, link)).status())
    expect rulings.sorted() == [201, 201, 409]
    expect vouch(iwi.rangi, line).status() == 204 and status(ana) == "pending"
  })
}

test "two people may be joined who are in different lines of one member" with scenarios {
  with_server(() => {
    iwi = set_up()
    (tama, ana) = (seat(iwi, ["tama"])[0], applicant("ana"))
    for line in [with_macron, "Tūhoro father, Hemi father, Kahu father"] {
      approve(iwi.rangi, offered(ana, line))
    }

    _ = offer(ana, "Tūhoro father, Hēmi/1880 father, Hemi father")
    carry(tama, join_hemi())
  })
}

test "doubles and holds go by the person, under any of their names" with scenarios {
  with_server(() => {
    iwi = set_up_cousins()
    (tama, ana, anna) = (seat(iwi, ["tama"])[0], applicant("ana"), applicant("anna"))
    for it in [ana, anna] {
      approve(iwi.rangi, offered(it, "Tūhoro father, Mere mother"))
    }

    action = either_way("Ana", "Anna")
    expect conflict_code(move(tama, action)) == "duplicate"

    carry(tama, about("remove", anna))
    carry(tama, action)
    expect status(ana) == "member"
    expect conflict_code(move(tama, about("reopen", anna))) == "duplicate"

    carry(tama, about("remove", ana))
    third = applicant_as("third", "Ana")
    line = offered(third, "Tūhoro father, Mere mother")
    expect conflict_code(vouch(iwi.rangi, line)) == "duplicate"
    expect earlier_than(third, tama) == [id_of(ana), id_of(anna)]

    for next in [about("clear", third), about("reopen", anna)] { carry(tama, next) }
    expect earlier_than(third, tama) is none
      and conflict_code(vouch(iwi.rangi, line)) == "duplicate"
    expect third.put("/application", `{"name":"Anna"}`).text_at("error") == "name_in_use"
  })
}

test "a parent and child who are both members get own_ancestor, and not duplicate" with scenarios {
  with_server(() => {
    iwi = set_up()
    approve(iwi.rangi, offered(applicant("ana"), "Tūhoro father, Mere mother"))
    approve(iwi.rangi, offered(applicant("mere"), "Tūhoro father"))
    expect conflict_code(move(seat(iwi, ["tama"])[0], either_way("Ana", "Mere"))) == "own_ancestor"
  })
}

test "a join ends a clearance, and a new one is for the person under either name" with scenarios {
  with_server(() => {
    iwi = set_up()
    (tama, ana, second) = (seat(iwi, ["tama"])[0], applicant("ana"), applicant_as("second", "Ana"))
    for action in [about("reject", ana), about("clear", second), either_way("Ana", "Anna")] {
      carry(tama, action)
    }

    expect conflict_code(vouch(iwi.rangi, offered(second, "Tūhoro father"))) == "duplicate"
    carry(tama, about("clear", second))
    _ = second.post("/application/lines/1/withdrawal", "")
    apply_as(second, "Anna")
    _ = vouched(iwi.rangi, second, "Tūhoro father")
  })
}

test "a join makes an older motion on that person's link lapse, and another join goes on"
    with scenarios {
  with_server(() => {
    iwi = set_up_cousins()
    [tama, wiki, pita] = seat(iwi, ["tama", "wiki", "pita"]) else panic("three seats")
    hone = applicant("hone")
    (line, action) = (cousins_at_odds(iwi, hone), join_hemi())
    older = [
      (on_link("set_aside", hone, 2), "lapsed"),
      (same_person("Hemi", "James"), "carried"),
      (on_link("uphold", hone, 1), "lapsed"),
      (on_link("uphold", hone, 3), "carried"),
      (action, "lapsed"),
    ].map(((business, stage)) => (move(tama, business), stage))

    expect vote(wiki, move(tama, action)).text_at("stage") == "carried"
    for (motion, stage) in older { expect vote(pita, motion).text_at("stage") == stage }
    expect link_status(tama, line, 2) == "confirmed"
  })
}

test "a ruling under one name overtakes a motion under the other" with scenarios {
  with_server(() => {
    [tama, wiki] = seat(set_up(), ["tama", "wiki"]) else panic("two seats")
    (ana, hone) = (applicant("ana"), applicant("hone"))
    _ = (offer(ana, with_macron), offer(hone, without_macron))
    _ = vote(wiki, move(tama, join_hemi()))
    link = each(1, 2)
    leftover = move(tama, on_link("set_aside", hone, link))
    expect vote(wiki, move(tama, on_link("set_aside", ana, link))).text_at("stage") == "carried"
    expect vote(wiki, leftover).text_at("stage") == "lapsed"
  })
}

test "a join makes older motions to clear, reopen or accept that person lapse, but not to reject"
    with scenarios {
  with_server(() => {
    [tama, wiki] = seat(set_up(), ["tama", "wiki"]) else panic("two seats")
    (ana, second) = (applicant("ana"), applicant_as("second", "Ana"))
    _ = offer(second, "Tūhoro whangai")
    for action in [policy("case_by_case"), about("reject", ana)] {
      _ = vote(wiki, move(tama, action))
    }

    agenda = [about("clear", second), about("reopen", ana), on_link("accept_whangai", second, 1)]
    (older, rejection) = (agenda.map(it => move(tama, it)), move(tama, about("reject", second)))

    (joined, stage) = each(("Ana", "lapsed"), ("Hana", "carried"))
    _ = vote(wiki, move(tama, either_way(joined, "Anna")))
    at = each(0..older.size)
    expect vote(wiki, older[at]).text_at("stage") == stage
    is_cleared = at == 0 and stage == "carried"
    expect vote(wiki, rejection).text_at("stage") == if is_cleared { "lapsed" } else { "carried" }
  })
}

test "a motion to join lapses after a ruling that names a link with either person at one end"
    with scenarios {
  with_server(() => {
    iwi = set_up()
    [tama, wiki, pita] = seat(iwi, ["tama", "wiki", "pita"]) else panic("three seats")
    _ = vouched(iwi.rangi, applicant("ana"), with_macron)
    hone = applicant("hone")
    (line, action) = (vouched(iwi.rangi, hone, without_macron), join_hemi())
    leftover = move(tama, action)
    (ruling, outcome) = each(("set_aside", "set_aside"), ("uphold", "upheld"))
    link = each(1, 2, 3)
    _ = vote(wiki, move(tama, on_link(ruling, hone, link)))

    expect vote(pita, leftover).text_at("stage") == if link == 3 { "carried" } else { "lapsed" }
    expect link_status(tama, line, link) == outcome
    if link == 3 { return }
    expect joined_people(tama).is_empty()
    expect vote(pita, move(tama, action)).text_at("stage") == "carried"
  })
}

test "a motion to join goes on after a rival is set aside, or that person's whāngai is accepted"
    with scenarios {
  with_server(() => {
    iwi = set_up()
    [tama, wiki] = seat(iwi, ["tama", "wiki"]) else panic("two seats")
    (line, hone) = (vouched(iwi.rangi, applicant("ana"), with_macron), applicant("hone"))
    _ = offer(hone, "Tūhoro whangai, Hemi father, Kahu father, Mere mother")
    older = move(tama, join_hemi())
    (ruling, stage, outcome) =
      each(("set_aside", "carried", "unreviewed"), ("uphold", "lapsed", "set_aside"))
    for action in [
      policy("case_by_case"),
      on_link("accept_whangai", hone, 1),
      on_link(ruling, hone, 3),
    ] {
      expect vote(wiki, move(tama, action)).text_at("stage") == "carried"
    }

    expect vote(wiki, older).text_at("stage") == stage
    expect link_status(tama, line, 2) == outcome
  })
}

test "a motion to join goes on after an upholding that's no rival of that person's link"
    with scenarios {
  with_server(() => {
    iwi = set_up()
    [tama, wiki] = seat(iwi, ["tama", "wiki"]) else panic("two seats")
    (ana, hone) = (applicant("ana"), applicant("hone"))
    line = vouched(iwi.rangi, ana, with_macron)
    _ = offer(hone, "Tūhoro father, Huia mother, Mere mother")
    _ = vote(wiki, move(tama, on_link("set_aside", ana, 2)))
    older = move(tama, join_hemi())
    expect vote(wiki, move(tama, on_link("uphold", hone, 2))).text_at("stage") == "carried"

    expect vote(wiki, older).text_at("stage") == "carried"
    expect link_status(tama, line, 2) == "set_aside"
  })
}

test "a motion to join lapses after a clearance as either person, whomever that account names now"
    with scenarios {
  with_server(() => {
    iwi = set_up()
    [tama, wiki, pita] = seat(iwi, ["tama", "wiki", "pita"]) else panic("three seats")
    _ = vote(wiki, move(tama, about("reject", applicant("ana"))))
    second = applicant_as("second", "Ana")
    var line = offered(second, "Tūhoro father, Mere mother")
    (leftover, unrelated) =
      (move(tama, either_way("Ana", "Anna")), move(tama, same_person("Bo", "Bob")))
    _ = vote(wiki, move(tama, about("clear", second)))
    is_renamed = each(false, true)
    if is_renamed {
      _ = second.post("/application/lines/1/withdrawal", "")
      apply_as(second, "Bo")
    }

    expect vote(pita, leftover).text_at("stage") == "lapsed"
    expect vote(pita, unrelated).text_at("stage") == "carried"
    if is_renamed {
      apply_as(second, "Ana")
      line = offered(second, "Tūhoro father, Mere mother")
    }

    expect vouch(iwi.rangi, line).status() == 204
  })
}

test "a motion to join goes by the names that its people have when its votes are counted"
    with scenarios {
  with_server(() => {
    [tama, wiki] = seat(set_up(), ["tama", "wiki"]) else panic("two seats")
    _ = vote(wiki, move(tama, about("reject", applicant("ana"))))
    second = applicant_as("second", "Ana")
    _ = offer(second, "Tūhoro father")
    leftover = move(tama, either_way("Anna", "Hana"))
    decision = if each(true, false) { about("clear", second) } else { on_link("uphold", second, 1) }
    var agenda: List<Text> = [decision, either_way("Ana", "Anna")]
    agenda.swap(each(0..2), 1)
    for action in agenda {
      expect vote(wiki, move(tama, action)).text_at("stage") == "carried"
    }

    expect vote(wiki, leftover).text_at("stage") == "lapsed"
  })
}

// Pita moves this, and the other two of the committee vote against it.
fn defeat(committee: [TestClient], action: Str) {
  [tama, wiki, pita] = committee else panic("three seats")
  motion = move(pita, action)
  _ = vote(tama, motion, false)
  expect vote(wiki, motion, false).text_at("stage") == "defeated"
}

test "a leftover motion doesn't remove a member whom the committee has since voted to keep"
    with scenarios {
  with_server(() => {
    iwi = set_up()
    committee = seat(iwi, ["tama", "wiki", "pita"])
    (ana, bo) = (applicant("ana"), applicant("bo"))
    for member in [ana, bo] {
      approve(iwi.rangi, offered(member, "Tūhoro father, Mere mother"))
    }

    leftover = move(committee[0], about("remove", ana))
    is_about_ana = each(true, false)
    defeat(committee, about("remove", if is_about_ana { ana } else { bo }))

    kill()
    start([])
    stage = vote(committee[2], leftover).text_at("stage")
    if not is_about_ana {
      expect stage == "carried" and status(ana) == "removed"
      return
    }

    expect stage == "lapsed" and status(ana) == "member"
    afresh = move(committee[0], about("remove", ana))
    expect vote(committee[2], afresh).text_at("stage") == "carried"
  })
}

test "a leftover motion doesn't join two people whom the committee has since voted to keep apart"
    with scenarios {
  with_server(() => {
    committee = seat(set_up(), ["tama", "wiki", "pita"])
    leftover = move(committee[0], same_person("Hēmi", "Hemi"))
    defeat(committee, either_way("Hemi", "Hēmi"))
    expect vote(committee[2], leftover).text_at("stage") == "lapsed"
    expect joined_people(committee[0]).is_empty()
  })
}

test "a leftover motion doesn't reject or reopen someone who has since been cleared"
    with scenarios {
  with_server(() => {
    iwi = set_up()
    [tama, wiki, pita] = seat(iwi, ["tama", "wiki", "pita"]) else panic("three seats")
    (first, second) = (applicant_as("first", "Ana"), applicant_as("second", "Ana"))
    lines = [first, second].map(it => offered(it, "Tūhoro father, Mere mother"))
    _ = vote(wiki, move(tama, about("reject", first)))
    older = [move(tama, about("reopen", first)), move(tama, about("reject", second))]
    _ = vote(wiki, move(tama, about("clear", second)))

    for motion in older { expect vote(pita, motion).text_at("stage") == "lapsed" }
    expect status(first) == "rejected" and vouch(iwi.rangi, lines[1]).status() == 204
  })
}

test "a leftover join doesn't bring back a link that has since lost to its rival" with scenarios {
  with_server(() => {
    iwi = set_up()
    [tama, wiki, pita] = seat(iwi, ["tama", "wiki", "pita"]) else panic("three seats")
    ana = applicant("ana")
    _ = vouched(iwi.rangi, ana, "Tūhoro father, Hēmi father, Mere mother")
    line = vouched(iwi.rangi, applicant("hone"), "Tūhoro father, Pita father, Mere mother")
    (leftover, unrelated) =
      (move(tama, either_way("Pita", "Peter")), move(tama, same_person("Huia", "Hūia")))
    _ = vote(wiki, move(tama, on_link("uphold", ana, 2)))
    _ = vouched(
      iwi.rangi,
      applicant_as("third", "Moana"),
      "Tūhoro father, Peter father, Mere mother",
    )

    expect vote(pita, leftover).text_at("stage") == "lapsed"
    expect link_status(tama, line, 2) == "set_aside"
    expect vote(pita, unrelated).text_at("stage") == "carried"
  })
}

test "/people has each name once, as a carried motion first wrote it" with scenarios {
  with_server(() => {
    [tama, wiki] = seat(set_up(), ["tama", "wiki"]) else panic("two seats")
    last = move(tama, either_way("HEMI", "JIM"))
    expect joined_people(tama).is_empty()

    for action in [join_hemi(), either_way("James", "Jim"), same_person("Pō", "Po")] {
      _ = vote(wiki, move(tama, action))
    }

    expect joined_people(tama) == ["Hemi Hēmi/1880", "James Jim", "Po Pō"]
    _ = vote(wiki, last)
    expect joined_people(tama) == ["Hemi Hēmi/1880 James Jim", "Po Pō"]
  })
}
