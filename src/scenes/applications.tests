// What an applicant may offer.
import server/scenarios
import ../descent { Relation }
import ../main { with_server }
import ./helpers {
  applicant, apply_as, kereru, log_in, offer, person_fields, put_name, set_up, sign_up,
}

test "an applicant offers a line, and withdraws it to correct their name" with scenarios {
  with_server(() => {
    _ = log_in("registrar").put("/hapu/kereru", kereru)
    ana = applicant("ana")
    expect offer(ana, "Tūhoro father, Mere mother").int_at("line") == 1
    expect ana.get("/application").text_at("lines.0.ancestors.1.name") == "Mere"
    expect sign_up("bo").get("/application").status() == 404

    corrected = `{"name":"Ana Parata","born":1990}`
    expect ana.put("/application", corrected).text_at("error") == "name_in_use"
    expect ana.post("/application/lines/2/withdrawal", "").status() == 404
    expect ana.post("/application/lines/1/withdrawal", "").status() == 204
    reply = ana.put("/application", corrected)
    expect reply.int_at("applicant.born") == 1990 and reply.text_at("lines.0.state") == "withdrawn"
  })
}

test "the reply to PUT /application isn't stored under its idempotency key" with scenarios {
  with_server(() => {
    _ = log_in("registrar").put("/hapu/kereru", kereru)
    ana = sign_up("ana")
    keyed = ana.with_header("idempotency-key", "once")
    expect keyed.put("/application", `{"name":"Ana"}`).int_at("lines.size") == 0
    _ = offer(ana, "Tūhoro father")
    expect keyed.put("/application", `{"name":"Ana"}`).int_at("lines.size") == 1
  })
}

test "a line starts from its hapū's founder, and has nobody twice" with scenarios {
  with_server(() => {
    _ = log_in("registrar").put("/hapu/kereru", kereru)
    ana = applicant("ana")
    expect offer(ana, "Tūhoro father", "nowhere").text_at("field") == "hapu"
    expect offer(ana, "Mere mother").text_at("error") == "not_a_founder"
    expect offer(ana, "Tūhoro father, Ana mother").text_at("error") == "own_ancestor"
    expect offer(ana, "Tūhoro uncle").status() == 400
    expect ana.post("/application/lines", `{"hapu":"kereru","ancestors":[]}`).status() == 400
    expect ana.get("/application").int_at("lines.size") == 0
  })
}

test "nobody in a new line is born before their ancestor, or in the same year" with scenarios {
  with_server(() => {
    _ = log_in("registrar").put("/hapu/kereru", kereru)
    ana = sign_up("ana")
    apply_as(ana, "Ana/1990")
    for line in [
      "Tūhoro father, Mere/2020 mother",
      "Tūhoro father, Mere/1990 mother",
      "Tūhoro father, Hēmi/1960 father, Mere/1950 mother",
      "Tūhoro father, Hēmi/1995 father, Mere mother",
    ] {
      refusal = offer(ana, line)
      expect refusal.status() == 400 and refusal.text_at("error") == "born_out_of_order"
    }

    expect offer(ana, "Mere/2020 mother").text_at("error") == "not_a_founder"
    expect offer(ana, "Tūhoro father, Ana/1990 mother").text_at("error") == "own_ancestor"
    accepted = offer(ana, "Tūhoro father, Hēmi/1930 father, Mere mother")
    expect accepted.status() == 201 and accepted.int_at("line") == 1
  })
}

// There are few years, so that they often tie.
type Birth = Int where 1900 <= it <= 1905
type Parents = List<(Birth?, Relation)> where 1 <= it.size <= 5

fn born_in(name: Str, year: Birth?) -> Text {
  if year is some(it) { "{name}/{it}" } else { name }
}

test "a line is taken just when everyone with a year is younger than each ancestor who has one" (
  parents: Parents,
  own: Birth?,
) with scenarios {
  with_server(() => {
    people = List.filled_by(parents.size, at => born_in("Tupuna {at}", parents[at].0))
    hapu = kereru.replace(`{"name":"Tūhoro"}`, person_fields(people[0]).finish())
    _ = log_in("registrar").put("/hapu/kereru", hapu)
    ana = sign_up("ana")
    apply_as(ana, born_in("Ana", own))
    line = List.filled_by(parents.size, at => "{people[at]} {parents[at].1}").join(", ")

    years = parents.map(it => it.0) + [own]
    is_possible = every at, year in years {
      years[..at].all(elder => year is not some(born) or elder is not some(before) or before < born)
    }

    reply = offer(ana, line)
    expect reply.status() == if is_possible { 201 } else { 400 }
    expect is_possible or reply.text_at("error") == "born_out_of_order"
  })
}

test "an application has at most 40 lines" with scenarios {
  with_server(() => {
    _ = log_in("registrar").put("/hapu/kereru", kereru)
    ana = applicant("ana")
    for _ in 0..40 { expect offer(ana, "Tūhoro father").status() == 201 }
    expect offer(ana, "Tūhoro father").text_at("error") == "too_many_lines"
  })
}

fn line_of(size: Int) -> Text {
  List.filled_by(size, at => if at == 0 { "Tūhoro father" } else { "Tupuna {at} father" }).join(",")
}

test "a name has at most 160 bytes, and a line 64 ancestors and 4,000 bytes of evidence"
    with scenarios {
  with_server(() => {
    _ = set_up()
    (ana, name, evidence) = (sign_up("ana"), "ā".repeat(80), "ā".repeat(2_000))
    expect put_name(ana, "{name}a").status() == 400 and put_name(ana, name).status() == 200
    expect offer(ana, line_of(65)).status() == 400
    expect offer(ana, line_of(64), evidence: "{evidence}a").status() == 400
    accepted = offer(ana, line_of(64), evidence: evidence)
    expect accepted.status() == 201 and accepted.int_at("line") == 1
  })
}
