// Searches that try every route, for one that gives a secret away or breaks a rule.
import json
import server/access_test { Customer }
import server/request_search
import server/scenarios { TestClient, anonymous, as_user }
import server/two_worlds
import ../main { with_server }
import ./helpers {
  Iwi, about, applicant, applicant_as, apply_as, approve, carry, id_of, log_in, message, move,
  offer, offered, on_link, policy, same_person, seat, set_up, sign_up, take_back, testify, vote,
  vouch,
}

// Returns a client who has changed their password, which shows a search how to call that route.
fn renewed(name: Str) -> TestClient {
  password = "{name} password"
  same = json.object().put("password", password).put("new_password", password).finish()
  as_user(name).with_login(log_in(name).post("/password", same))
}

// The iwi, with Tama and Wiki as its committee, is shared by the next tests' customers.
fn with_iwi(scene: fn()) {
  with_server(() => {
    _ = seat(set_up(), ["tama", "wiki"])
    scene()
  })
}

// A customer is an applicant, whose application has been through each kind of review.
fn set_up_customer(name: Str) -> Customer {
  _ = sign_up(name)
  owner = renewed(name)
  apply_as(owner, "{name}/1990")

  (registrar, spare) = (log_in("registrar"), sign_up("{name}-elder"))
  _ = registrar.put("/hapu/ruru", `{"name":"Ngāti Ruru","founders":[{"name":"Pō","born":1800}]}`)
  _ = registrar.put("/hapu/kereru/elders/{name}-elder", "")
  (rangi, tama, wiki) = (log_in("rangi"), log_in("tama"), log_in("wiki"))
  line = offered(owner, "Tūhoro father, {name} senior whangai")
  dated = `{"hapu":"ruru","ancestors":[{"name":"Pō","born":1800,"relation":"mother"}]}`
  _ = owner.post("/application/lines", dated)
  _ = owner.post("/application/lines/2/withdrawal", "")
  _ = take_back(rangi, line)
  _ = vouch(rangi, line)
  _ = testify(rangi, line, 2, "dispute", "about {name}")
  for _ in 0..2 {
    _ = rangi.post("{line}/requests", message("Who raised {name}?"))
  }

  _ = owner.post("/application/lines/1/requests/1/answer", message("{name} senior"))
  carry([tama, wiki], on_link("uphold", owner, 1))
  carry([tama, wiki], policy("case_by_case"))
  for kind in ["set_aside", "accept_whangai"] { _ = move(tama, on_link(kind, owner, 2)) }
  carry([tama, wiki], about("reject", owner))
  carry([tama, wiki], about("reopen", owner))
  _ = move(tama, about("reject", owner))
  approve(rangi, offered(owner, "Tūhoro father"))
  _ = move(tama, about("remove", owner))
  _ = offer(owner, "Tūhoro father, {name} junior mother")
  doubles = ["first", "second"].map(it => applicant_as("{name}-{it}", "{name} double"))
  carry([tama, wiki], about("reject", doubles[0]))
  _ = move(tama, about("clear", doubles[1]))
  carry([tama, wiki], same_person("{name} junior", "{name} the younger/1960"))
  _ = move(tama, same_person("{name} the elder/1930", "{name} the first"))
  for list in ["queue", "members"] { _ = rangi.get("/hapu/kereru/{list}") }

  Customer {
    people: [owner],
    staff: [tama, rangi, registrar],
    staff_only: [
      "/applications/*", "/motions/*", "/hapu/:hapu/*", "/committee/*", "/disputes", "/referrals",
      "/offices", "/people",
    ],
    leavers: [(spare, registrar.new_request("DELETE", "/hapu/kereru/elders/{name}-elder", ""))],
  }
}

test "each route keeps applicants apart" with scenarios {
  set_time_limit(5m)

  // With this route, the test would have the registrar put the dismissed elder on the committee,
  // who then rightly sees everything. The scene on appointments tests who may call it.
  access_test.run(with_iwi, set_up_customer, [:untested("PUT /committee/:name")])
}

test "no sequence of requests breaks a rule" (seed: request_search.Seed) with scenarios {
  set_time_limit(120s)
  request_search.run(with_iwi, seed, set_up_customer)
}

// The registrar is an outsider to every family, but could become an insider by these two routes.
// README.md says that they have to be trusted not to.
const appointments: [Str] = ["PUT /hapu/:hapu/elders/:name", "PUT /committee/:name"]

// Bo offers a guess at Ana's family, and then every outsider tries every route.
test "no outsider can tell that a link has been confirmed" with scenarios {
  set_time_limit(5m)
  two_worlds.run(with_server, except: appointments, worlds => {
    Iwi { registrar, rangi, moana } = set_up()
    line = offered(applicant("ana"), "Tūhoro father, Mere mother")
    bo = applicant("bo")
    _ = worlds.secretly(owner: rangi, outsiders: [bo, moana, registrar, anonymous()], () => {
      testify(rangi, line, 1, "confirm", "from the family Bible")
    })

    _ = offer(bo, "Tūhoro father, Mere mother")
    worlds.also_get([line, "/hapu/kereru/queue"])
  })
}

test "no outsider can tell that more information was requested" with scenarios {
  set_time_limit(120s)
  two_worlds.run(with_server, except: appointments, worlds => {
    rangi = set_up().rangi
    (ana, _) = (applicant("ana"), applicant("bo"))
    line = offered(ana, "Tūhoro father, Mere mother")
    other = offered(ana, "Hinewai mother, Kahu father", "tui")
    outsiders = [renewed("bo"), renewed("moana"), renewed("registrar")]
    _ = worlds.secretly(owner: rangi, outsiders: outsiders, () => {
      rangi.post("{line}/requests", message("Where was Mere born?"))
    })

    worlds.also_get([line, other, "/hapu/tui/queue"])
  })
}

test "no elder can tell that the committee has made a request" with scenarios {
  set_time_limit(5m)
  two_worlds.run(with_server, except: appointments, worlds => {
    (tama, rangi) = (seat(set_up(), ["tama"])[0], renewed("rangi"))
    line = offered(applicant("ana"), "Tūhoro father, Mere mother")
    _ = worlds.secretly(owner: tama, outsiders: [rangi], () => {
      tama.post("{line}/requests", message("Is there a will?"))
    })

    _ = rangi.post("{line}/requests", message("Where was Mere born?"))
    motion = move(tama, policy("counts"))
    expect vote(rangi, motion).status() == 403
    worlds.also_get([line, "/hapu/kereru/queue"])
  })
}

// Ana has a line with Moana's hapū already, and Bo goes on to offer the same ancestors as she did.
test "no outsider can tell that a line has been offered" with scenarios {
  set_time_limit(5m)
  two_worlds.run(with_server, except: appointments, worlds => {
    rangi = set_up().rangi
    (ana, _) = (applicant("ana"), applicant("bo"))
    other = offered(ana, "Hinewai mother, Kahu father", "tui")
    line = "/applications/{id_of(ana)}/lines/2"
    (bo, moana) = (renewed("bo"), renewed("moana"))
    _ = worlds.secretly(owner: ana, outsiders: [bo, moana, renewed("registrar")], () => {
      reply = offer(ana, "Tūhoro father, Mere mother")
      expect vouch(rangi, line).status() == 204
      reply
    })

    _ = offer(bo, "Tūhoro father, Mere mother")
    _ = vouch(moana, other)
    worlds.also_get([line, other, "/hapu/tui/queue", "/hapu/kereru/queue"])
  })
}

// Not even Ana is told, or she could learn what another family has said.
test "no applicant, or elder of another hapū, can tell that a link is disputed" with scenarios {
  set_time_limit(5m)
  two_worlds.run(with_server, except: appointments, worlds => {
    rangi = set_up().rangi
    line = offered(applicant("ana"), "Tūhoro father, Mere mother")
    rival = offered(applicant("bo"), "Tūhoro whangai, Mere mother")
    _ = vouch(rangi, line)
    outsiders = [renewed("ana"), renewed("moana")]
    _ = worlds.secretly(owner: rangi, outsiders: outsiders, () => vouch(rangi, rival))
    worlds.also_get([line, rival, "/disputes", "/referrals"])
  })
}

test "nobody outside the committee can tell that a motion is open" with scenarios {
  set_time_limit(5m)
  two_worlds.run(with_server, except: appointments, worlds => {
    (tama, ana) = (seat(set_up(), ["tama", "wiki"])[0], applicant("ana"))
    line = offered(ana, "Tūhoro father, Mere mother")
    rejection = about("reject", ana)
    outsiders = [renewed("ana"), renewed("rangi")]
    motion = worlds.secretly(owner: tama, outsiders: outsiders, () => move(tama, rejection))
    for outsider in outsiders { _ = vote(outsider, motion, false) }
    worlds.also_get([line, "/hapu/kereru/queue", "/motions?stage=open"])
  })
}

test "an applicant can't tell that they're held" with scenarios {
  set_time_limit(5m)
  two_worlds.run(with_server, except: appointments, worlds => {
    tama = seat(set_up(), ["tama"])[0]
    line = offered(applicant("ana"), "Tūhoro father, Mere mother")
    (ana, rejection) = (renewed("ana"), about("reject", applicant_as("bo", "Ana")))
    motion = worlds.secretly(owner: tama, outsiders: [ana], () => move(tama, rejection))
    _ = vote(ana, motion)
    _ = move(ana, about("clear", ana))
    worlds.also_get([line, "/referrals", "/hapu/kereru/queue"])
  })
}

// Ana tries both names in a line, and as her own.
test "an applicant can't tell that two names have been joined" with scenarios {
  set_time_limit(5m)
  two_worlds.run(with_server, except: appointments, worlds => {
    tama = seat(set_up(), ["tama"])[0]
    line = offered(applicant("ana"), "Tūhoro father, Mere mother")
    (ana, action) = (renewed("ana"), same_person("Anna", "Ana"))
    motion = worlds.secretly(owner: tama, outsiders: [ana], () => move(tama, action))
    expect offer(ana, "Tūhoro father, Anna mother").status() == 201
    expect ana.put("/application", `{"name":"Anna"}`).text_at("error") == "name_in_use"
    _ = (vote(ana, motion), move(ana, action))
    worlds.also_get([line, "/people"])
  })
}
