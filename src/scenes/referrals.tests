// Links that no elder may testify on. Other referrals are tested along with their causes.
import server/scenarios
import ../main { with_server }
import ./helpers {
  applicant, apply_as, carry, earlier_than, either_way, expect_each_is_for_links_or_a_hold, listed,
  offered, on_link, seat, second_elder, set_up, status, testify, vouch, vouched,
}

test "a link that no sitting elder may testify on is referred" with scenarios {
  with_server(() => {
    iwi = set_up()
    (rangi, tama, hone) = (iwi.rangi, seat(iwi, ["tama"])[0], applicant("Hone"))
    apply_as(rangi, "Rangi")
    line = offered(hone, "Tūhoro father, Rangi father")
    expect tama.get("/referrals").int_at("items.size") == 0

    expect vouch(rangi, line).status() == 204
    referred = tama.get("/referrals")
    expect referred.int_at("items.size") == 1 and earlier_than(hone, tama) == []
    expect referred.json_at("items.0.links") == `[{"line":1,"link":1,"obstacle":"no_elder"}]`

    kiri = second_elder(iwi)
    expect tama.get("/referrals").int_at("items.size") == 0
    expect kiri.get("/hapu/kereru/queue").json_at("items.0.lines.0.links_to_review") == "[1,2]"
    _ = iwi.registrar.delete("/hapu/kereru/elders/kiri")
    expect tama.get("/referrals").body == referred.body

    _ = testify(rangi, line, 2, "confirm")
    carry([tama], on_link("uphold", hone, 1))
    expect status(hone) == "member" and tama.get("/referrals").int_at("items.size") == 0
  })
}

test "a line is referred once its only elder turns out to be its applicant, or a link's child"
    with scenarios {
  with_server(() => {
    iwi = set_up()
    tama = seat(iwi, ["tama"])[0]
    apply_as(iwi.rangi, "Rangi")
    _ = vouched(iwi.rangi, applicant("Hone"), "Tūhoro father, Raniera father")
    expect tama.get("/referrals").int_at("items.size") == 0

    (name, links) = each(("Raniera", "1"), ("Hone", "1 2"))
    carry([tama], either_way("Rangi", name))
    referrals = tama.get("/referrals")
    expect_each_is_for_links_or_a_hold(referrals)
    expect listed(referrals, "links", (_, it) => "{it.at("link").int()}").join(" ") == links
  })
}
