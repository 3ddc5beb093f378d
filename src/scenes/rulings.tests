// The committee's rulings on links.
import json
import server/scenarios
import ../main { with_server }
import ./helpers {
  about, applicant, applicant_as, approve, carry, expect_no_empty_item, id_of, listed, move,
  name_at, offer, offered, on_link, policy, seat, set_up, status, testify, vouch,
}

// Conflicts and loops

test "the committee sees conflicting accounts side by side, and its ruling removes nobody"
    with scenarios {
  with_server(() => {
    iwi = set_up()
    (tama, ana, bo) = (seat(iwi, ["tama"])[0], applicant("ana"), applicant("bo"))
    first = offered(ana, "Tūhoro father, Mere mother, Kahu father")
    approve(iwi.rangi, first)
    second = offered(bo, "Tūhoro father, Huia mother, Kahu father")
    _ = testify(iwi.rangi, second, 2, "confirm", "as Huia told me")
    approve(iwi.rangi, second)
    expect status(bo) == "pending" and iwi.rangi.get("/disputes").status() == 403

    disputes = tama.get("/disputes")
    expect disputes.int_at("items.size") == 1
    expect disputes.text_at("items.0.accounts.0.link.parent.name") == "Mere"
    expect disputes.text_at("items.0.accounts.0.status") == "confirmed"
    expect disputes.text_at("items.0.accounts.1.link.parent.name") == "Huia"
    expect disputes.text_at("items.0.accounts.1.testimony.0.note") == "as Huia told me"

    expect move(tama, on_link("uphold", bo, 9)).status() == 404
    expect move(tama, on_link("uphold", bo, 2)).text_at("link.parent.name") == "Huia"
    expect status(bo) == "member" and status(ana) == "member"
    expect tama.get(first).text_at("links.1.status") == "set_aside"
    expect testify(iwi.rangi, second, 2, "dispute").text_at("status") == "upheld"
    expect tama.get("/disputes").int_at("items.size") == 0
  })
}

test "an account keeps the evidence of the line that it was first recorded through" with scenarios {
  with_server(() => {
    iwi = set_up()
    [tama, wiki, _] = seat(iwi, ["tama", "wiki", "pita"]) else panic("three seats")
    (ana, hone, moana) = (applicant("Ana"), applicant("Hone"), applicant_as("third", "Moana"))
    for line in [
      offered(ana, "Tūhoro father, Hēmi father, Mere mother", evidence: "the family Bible"),
      offered(hone, "Tūhoro father, Hēmi father, Mere mother", evidence: "a land record"),
      offered(moana, "Tūhoro father, Pita father, Mere mother", evidence: "a waiata"),
    ] {
      expect vouch(iwi.rangi, line).status() == 204
    }

    disputes = tama.get("/disputes")
    expect disputes.int_at("items.size") == 1 and disputes.int_at("items.0.accounts.size") == 2
    for at, (client, evidence) in [(ana, "the family Bible"), (moana, "a waiata")] {
      account = "items.0.accounts.{at}"
      expect disputes.text_at("{account}.status") == "disputed"
      expect disputes.text_at("{account}.evidence") == evidence
      expect disputes.json_at("{account}.link.offered_in")
        == json.object().put("applicant", id_of(client)).put("line", 1).put("link", 2).finish()
    }

    carry([tama, wiki], about("reject", ana))
    expect tama.get("/disputes").body == disputes.body
  })
}

test "setting aside a stranger's link leaves the family's own with the elders" with scenarios {
  with_server(() => {
    iwi = set_up()
    (tama, ana, bo) = (seat(iwi, ["tama"])[0], applicant("ana"), applicant("bo"))
    line = offered(ana, "Tūhoro father, Mere mother, Kahu father")
    _ = vouch(iwi.rangi, line)
    _ = offer(bo, "Tūhoro father, Huia mother, Kahu father")
    carry([tama], on_link("set_aside", bo, 2))
    expect tama.get("/disputes").int_at("items.size") == 0

    approve(iwi.rangi, line)
    expect status(ana) == "member"
  })
}

test "not even the committee can make someone their own ancestor" with scenarios {
  with_server(() => {
    iwi = set_up()
    (tama, ana, bo) = (seat(iwi, ["tama"])[0], applicant("ana"), applicant("bo"))
    approve(iwi.rangi, offered(ana, "Tūhoro father, Mere mother, Kahu father"))
    backward = offered(bo, "Hinewai whangai, Kahu father, Tūhoro father", "tui")
    approve(iwi.moana, backward)
    expect iwi.moana.get(backward).text_at("links.1.status") == "disputed"
    expect status(bo) == "pending"
    expect move(tama, on_link("uphold", bo, 2)).text_at("error") == "own_ancestor"

    against = tama.get("/disputes")
    expect against.int_at("items.0.accounts.0.links_against.size") == 2
    expect against.text_at("items.0.accounts.0.links_against.1.parent.name") == "Mere"
    carry([tama], on_link("set_aside", ana, 2))
    carry([tama], on_link("uphold", bo, 2))
  })
}

test "an elder can't settle a loop by disputing one side of it, and confirming the other"
    with scenarios {
  with_server(() => {
    iwi = set_up()
    (tama, ana, bo) = (seat(iwi, ["tama"])[0], applicant("ana"), applicant("bo"))
    first = offered(ana, "Tūhoro father, Mere mother, Huia mother")
    approve(iwi.rangi, first)
    _ = testify(iwi.rangi, first, 2, "dispute")
    approve(iwi.rangi, offered(bo, "Tūhoro father, Huia mother, Mere mother"))
    expect status(bo) == "pending"

    // The committee sees each account beside the other, and may uphold either.
    disputes = tama.get("/disputes")
    expect_no_empty_item(disputes, "accounts")
    against = listed(disputes, "accounts", (_, account) => {
      parents = account.at("links_against").items().map(link => name_at(link, "parent"))
      "{name_at(account.at("link"), "parent")}:{parents.join(",")}"
    })

    expect against == ["Huia:Mere", "Mere:Huia", "Tūhoro:", "Tūhoro:"]
    upholds_bo = each(true, false)
    ruling = move(tama, on_link("uphold", if upholds_bo { bo } else { ana }, 2))
    expect ruling.text_at("stage") == "carried" and (status(bo) == "member") == upholds_bo
  })
}

// Whāngai

test "a whāngai waits for the iwi's policy, and a later policy removes nobody" with scenarios {
  with_server(() => {
    iwi = set_up()
    (tama, ana, bo) = (seat(iwi, ["tama"])[0], applicant("ana"), applicant("bo"))
    approve(iwi.rangi, offered(ana, "Tūhoro father, Mere whangai"))
    expect status(ana) == "pending" and ana.get("/policy").status() == 404
    expect tama.get("/referrals").json_at("items.0.links")
      == `[{"line":1,"link":2,"obstacle":"no_policy"}]`
    expect tama.get("/referrals").json_at("items.0.earlier") == "[]"

    carry([tama], policy("counts"))
    expect status(ana) == "member" and bo.get("/policy").text_at("wording") == "our tikanga"

    carry([tama], policy("does_not_count"))
    approve(iwi.rangi, offered(bo, "Tūhoro father, Mere whangai"))
    expect status(ana) == "member" and status(bo) == "pending"
    expect tama.get("/referrals").text_at("items.0.links.0.obstacle") == "against_policy"
    expect move(tama, on_link("accept_whangai", bo, 2)).text_at("error") == "policy"
  })
}

test "a whāngai that's accepted case by case counts for the descendants too" with scenarios {
  with_server(() => {
    iwi = set_up()
    (tama, ana, bo) = (seat(iwi, ["tama"])[0], applicant("ana"), applicant("bo"))
    carry([tama], policy("case_by_case"))
    approve(iwi.rangi, offered(ana, "Tūhoro father, Mere whangai"))
    expect tama.get("/referrals").text_at("items.0.links.0.obstacle") == "not_accepted"
    expect move(tama, on_link("accept_whangai", ana, 1)).text_at("error") == "not_whangai"

    carry([tama], on_link("accept_whangai", ana, 2))
    approve(iwi.rangi, offered(bo, "Tūhoro father, Mere whangai, Ana mother"))
    expect status(ana) == "member" and status(bo) == "member"
    expect tama.get("/referrals").int_at("items.size") == 0
  })
}

test "a whāngai is accepted only for the link that the motion names" with scenarios {
  with_server(() => {
    iwi = set_up()
    (tama, ana, hone) = (seat(iwi, ["tama"])[0], applicant("ana"), applicant("hone"))
    carry([tama], policy("case_by_case"))
    approve(iwi.rangi, offered(ana, "Tūhoro father, Mere whangai, Huia whangai"))
    approve(iwi.rangi, offered(hone, "Tūhoro father, Mere whangai, Huia mother"))
    carry([tama], on_link("accept_whangai", ana, 3))
    expect status(ana) == "pending" and status(hone) == "pending"

    carry([tama], on_link("accept_whangai", ana, 2))
    expect status(ana) == "member" and status(hone) == "member"
  })
}
