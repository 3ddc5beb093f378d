// Second accounts as one person, which are doubles or are held.
import server/scenarios { kill, start }
import ../main { with_server }
import ./helpers {
  about, applicant, applicant_as, apply_as, approve, carry, conflict_code, earlier_than, either_way,
  id_of, move, offered, seat, second_elder, set_up, set_up_with_shared_founder, sign_up, status,
  vouch, vouched,
}

test "two accounts can't be vouched for as the same person" with scenarios {
  with_server(() => {
    rangi = set_up().rangi
    impostor = sign_up("bo")
    apply_as(impostor, "Ana")
    expect vouch(rangi, offered(applicant("ana"), "Tūhoro father")).status() == 204
    expect vouch(rangi, offered(impostor, "Tūhoro father")).text_at("error") == "duplicate"
  })
}

test "a removed member doesn't come back on a second account without the committee" with scenarios {
  with_server(() => {
    iwi = set_up()
    (kiri, tama, ana) = (second_elder(iwi), seat(iwi, ["tama"])[0], applicant("ana"))
    approve(iwi.rangi, offered(ana, "Tūhoro father, Mere mother"))
    second = applicant_as("second", "Ana")
    line = offered(second, "Tūhoro father, Mere mother")
    (as_double, as_newcomer) = (vouch(kiri, line), second.get("/application"))

    carry([tama], about("remove", ana))
    refusal = vouch(kiri, line)
    expect refusal.status() == 409 and refusal.text_at("error") == "duplicate"
    expect refusal.body == as_double.body
    expect status(second) == "pending" and second.get("/application").body == as_newcomer.body
    expect earlier_than(second, tama) == [id_of(ana)]
    expect tama.get("/referrals").json_at("items.0.links") == "[]"

    carry([tama], about("clear", second))
    expect tama.get("/referrals").int_at("items.size") == 0
    expect second.get("/application").body == as_newcomer.body
    expect vouch(kiri, line).status() == 204
    expect status(second) == "member" and status(ana) == "removed"
  })
}

test "a clearance is for one account, and lasts until that person is next rejected" with scenarios {
  with_server(() => {
    iwi = set_up()
    tama = seat(iwi, ["tama"])[0]
    [first, second, third] =
      ["first", "second", "third"].map(it => applicant_as(it, "Ana")) else panic("three accounts")
    lines = [first, second, third].map(it => offered(it, "Tūhoro father"))
    expect move(tama, about("clear", second)).status() == 409

    carry([tama], about("reject", first))
    carry([tama], about("clear", second))
    expect vouch(iwi.rangi, lines[2]).status() == 409

    carry([tama], about("reject", third))
    expect vouch(iwi.rangi, lines[1]).status() == 409
    expect earlier_than(second, tama) == [id_of(first), id_of(third)]

    carry([tama], about("clear", second))
    kill()
    start([])
    expect vouch(iwi.rangi, lines[1]).status() == 204
  })
}

test "an impostor's rejection doesn't hold someone who has a vouched line" with scenarios {
  with_server(() => {
    iwi = set_up()
    (tama, ana) = (seat(iwi, ["tama"])[0], applicant("ana"))
    first = offered(ana, "Tūhoro father, Mere mother")
    _ = vouch(iwi.rangi, first)
    carry([tama], about("reject", applicant_as("bo", "Ana")))
    expect earlier_than(ana, tama) is none and move(tama, about("clear", ana)).status() == 409

    second = offered(ana, "Tūhoro father, Kahu father")
    expect vouch(iwi.rangi, second).status() == 204 and status(ana) == "pending"
    approve(iwi.rangi, if each(true, false) { first } else { second })
    expect status(ana) == "member"
  })
}

test "doubles and holds go by the person, under any of their names" with scenarios {
  with_server(() => {
    iwi = set_up_with_shared_founder()
    (tama, ana, anna) = (seat(iwi, ["tama"])[0], applicant("ana"), applicant("anna"))
    for it in [ana, anna] {
      approve(iwi.rangi, offered(it, "Tūhoro father, Mere mother"))
    }

    action = either_way("Ana", "Anna")
    expect conflict_code(move(tama, action)) == "duplicate"

    carry([tama], about("remove", anna))
    carry([tama], action)
    expect status(ana) == "member"
    expect conflict_code(move(tama, about("reopen", anna))) == "duplicate"

    carry([tama], about("remove", ana))
    third = applicant_as("third", "Ana")
    line = offered(third, "Tūhoro father, Mere mother")
    expect conflict_code(vouch(iwi.rangi, line)) == "duplicate"
    expect earlier_than(third, tama) == [id_of(ana), id_of(anna)]

    for next in [about("clear", third), about("reopen", anna)] { carry([tama], next) }
    expect earlier_than(third, tama) is none
      and conflict_code(vouch(iwi.rangi, line)) == "duplicate"
    expect third.put("/application", `{"name":"Anna"}`).text_at("error") == "name_in_use"
  })
}

test "a join ends a clearance, and a new one is for the person under either name" with scenarios {
  with_server(() => {
    iwi = set_up()
    (tama, ana, second) = (seat(iwi, ["tama"])[0], applicant("ana"), applicant_as("second", "Ana"))
    for action in [about("reject", ana), about("clear", second), either_way("Ana", "Anna")] {
      carry([tama], action)
    }

    expect conflict_code(vouch(iwi.rangi, offered(second, "Tūhoro father"))) == "duplicate"
    carry([tama], about("clear", second))
    _ = second.post("/application/lines/1/withdrawal", "")
    apply_as(second, "Anna")
    _ = vouched(iwi.rangi, second, "Tūhoro father")
  })
}
