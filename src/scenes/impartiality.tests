// Nobody judges their own application or descent.
import server/scenarios
import ../main { with_server }
import ./helpers {
  Iwi, about, applicant, applicant_as, apply_as, carry, either_way, join_hemi, move, offer, offered,
  on_link, same_person, seat, second_elder, set_up, set_up_with_shared_founder, status, testify,
  vote, vouch, vouched,
}

test "an elder doesn't review their own line, even from the committee" with scenarios {
  with_server(() => {
    Iwi { registrar, rangi, .. } = set_up()
    apply_as(rangi, "Rangi")
    own = offered(rangi, "Tūhoro father")
    expect rangi.get("/hapu/kereru/queue").int_at("items.size") == 0
    expect vouch(rangi, own).status() == 404

    _ = registrar.put("/committee/rangi", "")
    expect vouch(rangi, own).status() == 403 and testify(rangi, own, 1, "confirm").status() == 403
  })
}

test "an elder doesn't judge the link to his own father in his son's line" with scenarios {
  with_server(() => {
    iwi = set_up()
    (rangi, kiri, hone) = (iwi.rangi, second_elder(iwi), applicant("hone"))
    apply_as(rangi, "Rangi")
    expect vouch(kiri, offered(rangi, "Tūhoro father")).status() == 204
    line = offered(hone, "Tūhoro father, Rangi father")
    for finding in ["confirm", "dispute"] {
      expect testify(rangi, line, 1, finding).status() == 403
    }

    expect rangi.get(line).text_at("links.0.status") == "unreviewed"
    expect rangi.get(line).int_at("links.0.testimony.size") == 0
    expect rangi.get("/hapu/kereru/queue").json_at("items.0.lines.0.links_to_review") == "[2]"

    expect vouch(rangi, line).status() == 204 and testify(rangi, line, 2, "confirm").status() == 200
    expect status(rangi) == "pending" and status(hone) == "pending"
    expect rangi.get("/hapu/kereru/queue").int_at("items.size") == 0

    _ = testify(kiri, line, 1, "confirm")
    expect status(rangi) == "member" and status(hone) == "member"
  })
}

test "nobody judges another account in their own name, whatever their own application's status"
    with scenarios {
  with_server(() => {
    iwi = set_up()
    (rangi, kiri, committee) = (iwi.rangi, second_elder(iwi), seat(iwi, ["tama", "wiki"]))
    _ = iwi.registrar.put("/committee/rangi", "")
    apply_as(rangi, "Rangi")
    if each(false, true) {
      carry(committee[..2], about("reject", rangi))
      expect status(rangi) == "rejected"
    }

    double = applicant_as("double", "Rangi")
    line = offered(double, "Tūhoro father")
    expect vouch(rangi, line).status() == 403 and testify(rangi, line, 1, "confirm").status() == 403
    expect vote(rangi, move(committee[0], about("reject", double))).status() == 403
    expect kiri.get("/hapu/kereru/queue").int_at("items.size") == 1
    expect rangi.get("/hapu/kereru/queue").int_at("items.size") == 0

    hone = applicant("hone")
    _ = offer(hone, "Tūhoro father, Rangi father")
    expect move(rangi, on_link("uphold", hone, 1)).status() == 403
    expect move(rangi, on_link("uphold", hone, 2)).text_at("stage") == "open"

    // He still reads the line as an elder.
    _ = iwi.registrar.delete("/committee/rangi")
    expect rangi.get(line).status() == 200 and vouch(rangi, line).status() == 403
  })
}

test "nobody votes on joining themselves or their parent, or judges their own link by another name"
    with scenarios {
  with_server(() => {
    iwi = set_up_with_shared_founder()
    [tama, wiki, pita] = seat(iwi, ["tama", "wiki", "pita"]) else panic("three seats")
    apply_as(tama, "Tama")
    (own, action) = (offered(tama, "Tūhoro father, Hemi father"), join_hemi())
    early = move(tama, action)
    _ = vouch(iwi.rangi, own)
    expect vote(wiki, early).text_at("stage") == "open"
    expect move(tama, action).status() == 403
    expect move(tama, either_way("Tama", "Tamati")).status() == 403

    motion = move(wiki, action)
    expect vote(tama, motion).status() == 403 and vote(pita, motion).text_at("stage") == "carried"
    expect move(tama, same_person("Hēmi/1880", "James")).status() == 403

    apply_as(iwi.rangi, "Rangi")
    line = vouched(iwi.rangi, applicant("hone"), "Tūhoro father, Te Rangi father")
    carry([tama, wiki], either_way("Rangi", "Te Rangi"))
    expect testify(iwi.rangi, line, 1, "confirm").status() == 403
    double = applicant_as("double", "Te Rangi")
    expect vouch(iwi.rangi, offered(double, "Tūhoro father")).status() == 403
  })
}
