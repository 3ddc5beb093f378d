// The routes by which the registrar appoints elders and the committee.
import error
import json { Json }
import server/http { Request, Response, SignedIn, Staff }
import server/saved_state { Tx }
import server/verbs { Verbs }
import ./access
import ./state { database, HapuId, Seat }

pub fn add_routes(edit router: http.Router<Text>) {
  router.read("GET /me", show_own)
  router.read("GET /offices", list)
  router.write("PUT /hapu/:hapu/elders/:name", appoint_elder)
  router.write("DELETE /hapu/:hapu/elders/:name", dismiss_elder)
  router.write("PUT /committee/:name", appoint_to_committee)
  router.write("DELETE /committee/:name", dismiss_from_committee)
}

data OwnOffices is Json { id: Text, is_on_committee: Bool, elder_of: List<Text> }

fn show_own(caller: SignedIn<Text>, request: Request) -> OwnOffices {
  database.read(request, state => {
    viewer = access.viewer_for(state, caller)
    OwnOffices { id: viewer.id, is_on_committee: viewer.is_on_committee, elder_of: viewer.elder_of }
  })
}

data Elder is Json { name: Text, hapu: Text }
data Offices is Json { committee: List<Text>, elders: List<Elder> }

fn list(_: Staff<Text>, request: Request) -> Offices {
  database.read(request, state => Offices {
    committee: state.committee.all().values().map(seat => seat.name),
    elders: state.elders.all()
      .to_list()
      .map(((key, seat)) => Elder { name: seat.name, hapu: key.1 }),
  })
}

// Returns the id of the account that logs in as `name`, and a seat for it. This service confirms no
// email addresses, so `by_name` would never find an account that's named by one.
fn seat_for(tx: Tx, name: Str) -> (Text, Seat) {
  member = error.found(tx.members.any_by_name(name))
  (member.id, Seat { name: member.name })
}

fn appoint_elder(registrar: Staff<Text>, request: Request, hapu: HapuId, name: Str) -> Response {
  database.write(request, registrar, (state, tx) => {
    _ = error.found(state.hapu.get(hapu))
    (id, seat) = seat_for(tx, name)
    state.elders.put((id, hapu), seat)
    http.empty(204)
  })
}

fn dismiss_elder(registrar: Staff<Text>, request: Request, hapu: HapuId, name: Str) -> Response {
  database.write(request, registrar, (state, tx) => {
    (id, _) = seat_for(tx, name)
    _ = error.found(state.elders.get((id, hapu)))
    state.elders.remove((id, hapu))
    tx.withhold_stored_responses(id)
    http.empty(204)
  })
}

fn appoint_to_committee(registrar: Staff<Text>, request: Request, name: Str) -> Response {
  database.write(request, registrar, (state, tx) => {
    (id, seat) = seat_for(tx, name)
    state.committee.put(id, seat)
    http.empty(204)
  })
}

fn dismiss_from_committee(registrar: Staff<Text>, request: Request, name: Str) -> Response {
  database.write(request, registrar, (state, tx) => {
    (id, _) = seat_for(tx, name)
    _ = error.found(state.committee.get(id))
    state.committee.remove(id)
    tx.withhold_stored_responses(id)
    http.empty(204)
  })
}
