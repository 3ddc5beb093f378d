// Accounts, hapū and appointments.
import server/scenarios { anonymous, as_user, kill, start }
import ../main { with_server }
import ./helpers { kereru, log_in, sign_up }

test "logging out ends just that session, and the health check needs none" with scenarios {
  with_server(() => {
    (first, second) = (sign_up("ana"), log_in("ana"))
    expect first.post("/logout", "").status() == 204
    expect first.get("/me").status() == 401 and second.get("/me").status() == 200
    expect anonymous().get("/healthz").status() == 200
  })
}

test "a new password ends the old sessions" with scenarios {
  with_server(() => {
    ana = sign_up("ana")
    reply = ana.post("/password", `{"password":"ana password","new_password":"a better one"}`)
    expect ana.get("/hapu").status() == 401
    expect as_user("ana").with_login(reply).get("/hapu").status() == 200
  })
}

test "the registrar records a hapū, which outlasts a crash" with scenarios {
  with_server(() => {
    ana = sign_up("ana")
    expect ana.put("/hapu/kereru", kereru).status() == 403
    expect log_in("registrar").put("/hapu/kereru", kereru).status() == 200

    kill()
    start([])
    expect ana.get("/hapu").text_at("hapu.0.founders.0.name") == "Tūhoro"
    expect anonymous().get("/hapu").status() == 401
  })
}

test "a founder can be added, but not dropped" with scenarios {
  with_server(() => {
    registrar = log_in("registrar")
    expect registrar.put("/hapu/kereru", kereru).status() == 200
    both = kereru.replace("[", `[{"name":"Hinewai"},`)
    expect registrar.put("/hapu/kereru", both).int_at("founders.size") == 2
    expect registrar.put("/hapu/kereru", kereru).text_at("error") == "founder_dropped"
  })
}

test "the registrar appoints and dismisses elders and the committee" with scenarios {
  with_server(() => {
    (registrar, rangi) = (log_in("registrar"), sign_up("rangi"))
    expect registrar.put("/hapu/kereru/elders/rangi", "").status() == 404
    expect registrar.put("/hapu/kereru", kereru).status() == 200
    expect registrar.put("/committee/nobody", "").status() == 404

    seats = ["/hapu/kereru/elders/rangi", "/committee/rangi"]
    for seat in seats {
      expect rangi.put(seat, "").status() == 403 and registrar.put(seat, "").status() == 204
    }

    expect rangi.get("/me").contains(`"is_on_committee":true,"elder_of":["kereru"]`)
    expect registrar.get("/offices").body
      == `{"committee":["rangi"],"elders":[{"name":"rangi","hapu":"kereru"}]}`

    for seat in seats {
      expect rangi.delete(seat).status() == 403 and registrar.delete(seat).status() == 204
      expect registrar.delete(seat).status() == 404
    }

    expect rangi.get("/me").contains(`"is_on_committee":false,"elder_of":[]`)
  })
}

test "someone who logs in by an email address can be appointed and dismissed" with scenarios {
  with_server(() => {
    (registrar, hemi) = (log_in("registrar"), sign_up("hemi@example.com"))
    _ = registrar.put("/hapu/kereru", kereru)
    seats = ["/hapu/kereru/elders/hemi@example.com", "/committee/hemi@example.com"]
    for seat in seats { expect registrar.put(seat, "").status() == 204 }
    expect hemi.get("/me").contains(`"is_on_committee":true,"elder_of":["kereru"]`)

    for seat in seats { expect registrar.delete(seat).status() == 204 }
    expect hemi.get("/me").contains(`"is_on_committee":false,"elder_of":[]`)
  })
}
