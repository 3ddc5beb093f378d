// How the committee votes, and what rejecting, removing and reopening do.
import server/scenarios { kill, start }
import ../main { with_server }
import ./helpers {
  about, affiliations, applicant, applicant_as, apply_as, approve, carry, move, named_in_motions,
  offer, offered, on_link, seat, set_up, sign_up, status, vote, vouch, withdraw_and_rename,
}

test "a member is removed only by a majority of the committee, which can take them back"
    with scenarios {
  with_server(() => {
    iwi = set_up()
    (committee, ana) = (seat(iwi, ["tama", "wiki", "pita"]), applicant("ana"))
    approve(iwi.rangi, offered(ana, "Tūhoro father"))
    for outsider in [iwi.registrar, iwi.rangi, ana] {
      expect move(outsider, about("remove", ana)).status() == 403
    }

    removal = move(committee[0], about("remove", ana))
    expect vote(committee[0], removal).text_at("stage") == "open"
    expect vote(iwi.rangi, removal).status() == 403
    expect status(ana) == "member" and not ana.get("/application").contains("hui")

    expect vote(committee[1], removal).text_at("stage") == "carried"
    expect status(ana) == "removed" and affiliations(ana).is_empty()
    expect ana.get("/application").text_at("reason") == "as agreed at the hui"
    expect offer(ana, "Tūhoro father").text_at("error") == "closed"
    expect vote(committee[2], removal, false).text_at("error") == "decided"
    expect committee[0].get("/applications?status=removed").text_at("items.0.person.name") == "ana"

    carry(committee[..2], about("reopen", ana))
    expect affiliations(ana) == ["kereru"]
  })
}

test "a rejected applicant isn't recognized, or reopened as someone else's double" with scenarios {
  with_server(() => {
    iwi = set_up()
    (tama, impostor) = (seat(iwi, ["tama"])[0], sign_up("bo"))
    apply_as(impostor, "Ana")
    line = offered(impostor, "Tūhoro father")
    _ = vouch(iwi.rangi, line)
    carry([tama], about("reject", impostor))
    expect iwi.rangi.get(line).status() == 404 and tama.get(line).status() == 200

    ana = applicant("ana")
    carry([tama], about("clear", ana))
    approve(iwi.rangi, offered(ana, "Tūhoro father"))
    expect status(impostor) == "rejected"
    expect move(tama, about("reopen", impostor)).text_at("error") == "duplicate"
  })
}

test "neither the applicant nor a former member has a vote" with scenarios {
  with_server(() => {
    iwi = set_up()
    [tama, wiki, pita, hera] = seat(iwi, ["tama", "wiki", "pita", "hera"]) else panic("four seats")
    apply_as(tama, "Tama")
    rejection = move(wiki, about("reject", tama))
    expect vote(tama, rejection, false).text_at("error") == "own_application"

    _ = iwi.registrar.delete("/committee/wiki")
    expect vote(pita, rejection).text_at("stage") == "open"
    expect vote(hera, rejection).text_at("stage") == "carried"
  })
}

test "one of two can't decide alone by naming a link in the other's line" with scenarios {
  with_server(() => {
    iwi = set_up()
    [tama, pita] = seat(iwi, ["tama", "pita"]) else panic("two seats")
    apply_as(pita, "Pita")
    _ = offer(pita, "Tūhoro father, Mere mother")
    line = offered(applicant("ana"), "Tūhoro father, Mere mother")
    expect move(tama, on_link("set_aside", pita, 1)).text_at("stage") == "defeated"
    expect tama.get(line).text_at("links.0.status") == "unreviewed"

    [wiki, hera] = seat(iwi, ["wiki", "hera"]) else panic("two more seats")
    anew = move(tama, on_link("set_aside", pita, 1))
    expect vote(wiki, anew).text_at("stage") == "open"
    expect vote(hera, anew).text_at("stage") == "carried"
    expect tama.get(line).text_at("links.0.status") == "set_aside"
    expect tama.get("/motions?stage=defeated").int_at("items.size") == 1
  })
}

test "a vote in favour counts as against once its voter may no longer vote" with scenarios {
  with_server(() => {
    (committee, ana) = (seat(set_up(), ["tama", "wiki", "pita"]), applicant("ana"))
    _ = offer(ana, "Tūhoro father, Mere mother")
    ruling = move(committee[0], on_link("uphold", ana, 1))
    apply_as(committee[0], "Mere")
    expect vote(committee[1], ruling).text_at("stage") == "open"
    expect vote(committee[2], ruling, false).text_at("stage") == "defeated"
  })
}

test "decided motions name whom they did, whatever their applicants are called later"
    with scenarios {
  with_server(() => {
    [tama, wiki, _] = seat(set_up(), ["tama", "wiki", "pita"]) else panic("three seats")
    (first, second) = (applicant_as("first", "Ana"), applicant_as("second", "Ana"))
    for client in [first, second] { _ = offer(client, "Tūhoro father, Mere mother") }
    carry([tama, wiki], about("reject", first))
    carry([tama, wiki], about("clear", second))
    withdraw_and_rename(second, "Hone")
    carry([tama, wiki], about("reopen", first))
    withdraw_and_rename(first, "Pita")

    kill()
    start([])
    expect named_in_motions(tama, "carried") == ["Ana", "Ana", "Ana"]
  })
}
