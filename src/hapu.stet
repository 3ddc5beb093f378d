// The routes for the iwi's hapū (subtribes).
import error
import json { Json }
import server/http { Request, Response, SignedIn, Staff }
import server/verbs { Verbs }
import ./people { Name }
import ./state { database, Founders, Hapu, HapuId }

pub fn add_routes(edit router: http.Router<Text>) {
  router.read("GET /hapu", list)
  router.write("PUT /hapu/:hapu", record)
}

data HapuView is Json { id: Text, name: Text, founders: Founders }
data HapuList is Json { hapu: List<HapuView> }

fn view(id: Str, hapu: Hapu) -> HapuView {
  HapuView { id, name: hapu.name, founders: hapu.founders }
}

fn list(_: SignedIn<Text>, request: Request) -> HapuList {
  database.read(request, state => HapuList {
    hapu: state.hapu.all().to_list().map(((id, hapu)) => view(id, hapu)),
  })
}

data HapuForm is Json { name: Name, founders: Founders }

// A founder can't be dropped, since members and applicants have lines that start from them.
fn record(registrar: Staff<Text>, request: Request, hapu: HapuId, form: HapuForm) -> Response {
  database.write(request, registrar, (state, _) => {
    new = Hapu { name: form.name, founders: form.founders }
    if state.hapu.get(hapu) is some(was) and not was.founders.all(it => new.has_founder(it)) {
      fail error.conflict("a founder can be added, but not dropped", code: "founder_dropped")
    }

    state.hapu.put(hapu, new)
    http.json_of(200, view(hapu, new))
  })
}
