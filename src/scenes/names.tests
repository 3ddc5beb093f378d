// Which names are taken, and which are the same person.
import json
import unicode
import server/scenarios
import ../main { with_server }
import ./helpers {
  about, applicant, applicant_as, approve, carry, conflict_code, kereru, line_body, log_in, offer,
  offered, person_fields, put_name, same_person, seat, set_up, sign_up, testify, vouch,
}

test "extra spaces make a double, who isn't referred, but a missing space makes another person"
    with scenarios {
  with_server(() => {
    iwi = set_up()
    (tama, line) = (seat(iwi, ["tama", "wiki", "pita"])[0], "Tūhoro father, Mere mother")
    approve(iwi.rangi, offered(applicant_as("first", "Te Rangi"), line))
    spaced = offered(applicant_as("second", "te  rangi"), line)
    unspaced = offered(applicant_as("third", "TeRangi"), line)
    expect conflict_code(vouch(iwi.rangi, spaced)) == "duplicate"
    expect tama.get("/referrals").int_at("items.size") == 0
    expect vouch(iwi.rangi, unspaced).status() == 204
  })
}

test "an invisible character hides no loop, conflict or double" with scenarios {
  with_server(() => {
    rangi = set_up().rangi
    (ana, impostor) = (applicant("ana"), sign_up("bo"))
    approve(rangi, offered(ana, "Tūhoro father, Mere mother, Kahu father"))
    _ = impostor.put("/application", json.object().put("name", "ana\u{200b}").finish())
    rival = offered(impostor, "Tūhoro father, Huia mother, Ka\u{ad}hu father")
    expect testify(rangi, rival, 2, "confirm").text_at("status") == "disputed"
    expect vouch(rangi, rival).text_at("error") == "duplicate"
    expect offer(ana, "Tūhoro father, Mere mother, Tūhoro\u{2060} father").text_at("error")
      == "own_ancestor"
  })
}

test "a new name has something that can be seen, and no blank that would make another person"
    with scenarios {
  with_server(() => {
    _ = set_up()
    hone = sign_up("hone")
    for name in ["\u{200b}", "\u{3164}", "\u{2800}", "Ana\u{2800}", "Ana\u{fff9}"] {
      expect put_name(hone, name).status() == 400
    }

    for name in ["Te Ao-mārama O’Neil (2)", "李明", "Hone"] {
      expect put_name(hone, name).status() == 200
    }

    expect offer(hone, "Tūhoro father, Hone\u{2800} father").status() == 400
  })
}

test "a removed member doesn't come back by adding a character that can't be seen" with scenarios {
  with_server(() => {
    iwi = set_up()
    (tama, ana, second) = (seat(iwi, ["tama"])[0], applicant("Ana"), sign_up("second"))
    approve(iwi.rangi, offered(ana, "Tūhoro father, Mere mother"))
    carry([tama], about("remove", ana))
    for name in ["Ana\u{2800}", "Ana\u{fff9}"] { expect put_name(second, name).status() == 400 }
    expect put_name(second, "Ana\u{200b}").status() == 200
    expect conflict_code(vouch(iwi.rangi, offered(second, "Tūhoro father, Mere mother")))
      == "duplicate"
  })
}

test "a founder's name, and the names in a join, may have what a new name may not" with scenarios {
  with_server(() => {
    iwi = set_up()
    founders = kereru.replace("[", "[{person_fields("Pō\u{2800}").finish()},")
    expect iwi.registrar.put("/hapu/kereru", founders).status() == 200
    expect offer(applicant("ana"), "Pō\u{2800} mother, Mere mother").status() == 201
    carry(seat(iwi, ["tama"]), same_person("Hine\u{2800}", "Hine"))
  })
}

// The ends of several of this category's ranges, from its first to its last.
fn samples(category: unicode.Category) -> List<Char> {
  ends = unicode.category_ranges(category.label) else []
  picks =
    List.filled_by(min(ends.size, 12), at => ends[at * (ends.size - 1) / (min(ends.size, 12) - 1)])
  picks.filter_map(code => Char.of(u32(code)))
}

test "of every kind of character, a new name may have just those that are written or ignored"
    with scenarios {
  category = each(unicode.Category.all)
  with_server(() => {
    _ = log_in("registrar").put("/hapu/kereru", kereru)
    (ana, hone) = (sign_up("ana"), applicant("hone"))
    for c in samples(category) {
      kind = category.label[0]
      is_ignored = c.is_space() or unicode.is_default_ignorable(c)
      is_written = not is_ignored and ("LMNP".has(kind) or (kind == 'S' and Int(c) < 128))
      may_add = is_written or (is_ignored and not c.is_unsafe_to_print())
      for (name, is_taken) in [("{c}", is_written), ("A{c}na", may_add)] {
        person = json.object().put("name", name).finish()
        expect ana.put("/application", person).status() == if is_taken { 200 } else { 400 }

        line =
          line_body("Tūhoro father, NAME mother, Kahu father").replace(`"NAME"`, json.quote(name))
        expect hone.post("/application/lines", line).status() == if is_taken { 201 } else { 400 }
      }
    }
  })
}
