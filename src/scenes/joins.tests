// Joining two names as one person.
import server/scenarios { kill, start }
import ../main { with_server }
import ./helpers {
  about, affiliations, applicant, approve, carry, conflict_code, cousins_at_odds, either_way, id_of,
  join_hemi, joined_people, link_status, listed, move, name_at, offer, offered, on_link, policy,
  same_person, seat, set_up, set_up_with_shared_founder, status, testify, vote, vouch, vouched,
  with_macron, without_macron, witnesses,
}

test "a join lets cousins reuse each other's links, and each elder reads only their own hapū's word"
    with scenarios {
  with_server(() => {
    iwi = set_up_with_shared_founder()
    (tama, hone) = (seat(iwi, ["tama"])[0], applicant("hone"))
    (line, action) = (cousins_at_odds(iwi, hone), join_hemi())
    expect move(iwi.rangi, action).status() == 403
    motion = move(tama, action)
    expect motion.text_at("stage") == "carried" and motion.json_at("action") == action
    expect status(hone) == "member"

    kill()
    start([])
    for list in ["/disputes", "/referrals"] { expect tama.get(list).int_at("items.size") == 0 }
    expect hone.get("/application").text_at("lines.0.ancestors.1.name") == "Hemi"
    expect tama.get(line).json_at("links.0.child") == `{"name":"Hemi"}`
    expect witnesses(tama, line, 1) == ["rangi", "moana"]
    expect witnesses(iwi.moana, line, 1) == ["moana"]

    _ = vouched(iwi.rangi, applicant("pita"), without_macron)
    expect iwi.rangi.get("/hapu/kereru/queue").json_at("items.0.lines.0.links_to_review") == "[3]"

    carry([tama], either_way("Hemi", "James"))
    expect joined_people(tama) == ["Hemi Hēmi/1880 James"]
    expect iwi.rangi.get("/people").status() == 403
    expect conflict_code(move(tama, same_person("James", "Hēmi/1880"))) == "already_same"
    expect conflict_code(move(tama, same_person("Pō", "PŌ"))) == "already_same"
  })
}

test "/people has each name once, as a carried motion first wrote it" with scenarios {
  with_server(() => {
    [tama, wiki] = seat(set_up(), ["tama", "wiki"]) else panic("two seats")
    last = move(tama, either_way("HEMI", "JIM"))
    expect joined_people(tama).is_empty()

    for action in [join_hemi(), either_way("James", "Jim"), same_person("Pō", "Po")] {
      carry([tama, wiki], action)
    }

    expect joined_people(tama) == ["Hemi Hēmi/1880", "James Jim", "Po Pō"]
    _ = vote(wiki, last)
    expect joined_people(tama) == ["Hemi Hēmi/1880 James Jim", "Po Pō"]
  })
}

test "links that a join makes one share a status, which goes by what was said of either"
    with scenarios {
  with_server(() => {
    iwi = set_up_with_shared_founder()
    (tama, ana, hone) = (seat(iwi, ["tama"])[0], applicant("ana"), applicant("hone"))
    lines = [vouched(iwi.rangi, ana, with_macron), vouched(iwi.rangi, hone, without_macron)]
    for line in lines { expect link_status(tama, line, 2) == "disputed" }

    (act, expected) = each(
      ("", "unreviewed"),
      ("dispute", "disputed"),
      ("set_aside", "disputed"),
      ("uphold", "upheld"),
    )

    if act == "dispute" { _ = testify(iwi.rangi, lines[1], 2, act) }
    if act == "set_aside" { carry([tama], on_link(act, hone, 2)) }
    if act == "uphold" { carry([tama], on_link(act, ana, 2)) }
    carry([tama], join_hemi())
    for line in lines { expect link_status(tama, line, 2) == expected }

    _ = testify(iwi.rangi, lines[0], 2, "confirm")
    for line in lines {
      expect link_status(tama, line, 2) == if act == "" { "confirmed" } else { expected }
    }
  })
}

test "a join that gives someone two fathers sends them to the committee, and removes nobody"
    with scenarios {
  with_server(() => {
    iwi = set_up_with_shared_founder()
    (tama, ana, hone) = (seat(iwi, ["tama"])[0], applicant("ana"), applicant("hone"))
    first = offered(ana, "Tūhoro father, Pō father, Hēmi/1880 father")
    second = offered(hone, "Tūhoro father, Kahu father, Hemi father")
    for line in [first, second] { approve(iwi.rangi, line) }
    expected = each("disputed", "upheld")
    if expected == "upheld" { carry([tama], on_link("uphold", ana, 2)) }

    carry([tama], join_hemi())
    expect link_status(tama, first, 2) == expected and link_status(tama, second, 2) == "disputed"
    disputes = tama.get("/disputes")
    fathers = listed(disputes, "accounts", (_, account) => name_at(account.at("link"), "parent"))
    expect disputes.int_at("items.size") == 1 and fathers == ["Kahu", "Pō"]
    expect affiliations(ana) == ["kereru"] and affiliations(hone) == ["kereru"]
  })
}

test "a whāngai that's accepted under one name counts under the other, even a founder's"
    with scenarios {
  with_server(() => {
    iwi = set_up()
    (tama, ana, hone) = (seat(iwi, ["tama"])[0], applicant("ana"), applicant("hone"))
    carry([tama], policy("case_by_case"))
    approve(iwi.rangi, offered(ana, "Tūhoro whangai, Hēmi/1880 father"))
    approve(iwi.moana, offered(hone, "Hinewai whangai, Hemi father", "tui"))
    var actions: List<Text> = [
      on_link("accept_whangai", ana, 1),
      join_hemi(),
      either_way("Tūhoro", "Hinewai"),
    ]
    actions.swap(each(0..3), 2)
    for action in actions {
      expect status(hone) == "pending"
      carry([tama], action)
    }

    expect status(hone) == "member"
    expect offer(hone, "Hinewai mother").text_at("error") == "not_a_founder"
  })
}

test "no join makes anyone their own ancestor, and nor does a line that's offered after it"
    with scenarios {
  with_server(() => {
    iwi = set_up_with_shared_founder()
    (tama, hone, pita) = (seat(iwi, ["tama"])[0], applicant("hone"), applicant("pita"))
    _ = vouched(iwi.rangi, applicant("ana"), with_macron)
    _ = vouched(iwi.rangi, hone, "Tūhoro father, Mere mother, Hemi father")
    action = join_hemi()
    expect conflict_code(move(tama, action)) == "own_ancestor"
    carry([tama], on_link("set_aside", hone, 2))
    carry([tama], action)

    expect offer(pita, "Tūhoro father, Hēmi/1880 father, Hemi father").status() == 201
    line = "/applications/{id_of(pita)}/lines/1"
    expect conflict_code(vouch(iwi.rangi, line)) == "own_ancestor"
    expect conflict_code(move(tama, on_link("uphold", pita, 2))) == "own_ancestor"
    expect testify(iwi.rangi, line, 2, "confirm").text_at("status") == "disputed"
    expect tama.get("/disputes").status() == 200
  })
}

test "two people in a member's line aren't joined, and a line with both is never recognized again"
    with scenarios {
  with_server(() => {
    iwi = set_up()
    (tama, ana) = (seat(iwi, ["tama"])[0], applicant("ana"))
    line = offered(ana, without_macron)
    approve(iwi.rangi, line)
    carry([tama], on_link("set_aside", ana, 2))
    carry([tama], same_person("James", each("Tūhoro", "Hemi")))
    action = either_way("James", each("Mere", "Ana"))
    expect conflict_code(move(tama, action)) == "own_ancestor"

    for next in [about("remove", ana), action, about("reopen", ana)] { carry([tama], next) }
    rulings = [1, 2, 3].map(link => move(tama, on_link("uphold", ana, link)).status())
    expect rulings.sorted() == [201, 201, 409]
    expect vouch(iwi.rangi, line).status() == 204 and status(ana) == "pending"
  })
}

test "two people may be joined who are in different lines of one member" with scenarios {
  with_server(() => {
    iwi = set_up()
    (tama, ana) = (seat(iwi, ["tama"])[0], applicant("ana"))
    for line in [with_macron, "Tūhoro father, Hemi father, Kahu father"] {
      approve(iwi.rangi, offered(ana, line))
    }

    _ = offer(ana, "Tūhoro father, Hēmi/1880 father, Hemi father")
    carry([tama], join_hemi())
  })
}

test "a parent and child who are both members get own_ancestor, and not duplicate" with scenarios {
  with_server(() => {
    iwi = set_up()
    approve(iwi.rangi, offered(applicant("ana"), "Tūhoro father, Mere mother"))
    approve(iwi.rangi, offered(applicant("mere"), "Tūhoro father"))
    expect conflict_code(move(seat(iwi, ["tama"])[0], either_way("Ana", "Mere"))) == "own_ancestor"
  })
}
