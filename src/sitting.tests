// Takes a committee through motions on a bare State, for the tests that need no server.
import server/saved_state
import ./access { Secret }
import ./actions
import ./application { Application }
import ./decisions
import ./motion { Action, Motion, Reason, Stage }
import ./people { Person }
import ./state { Seat, State }

pub const epoch = Moment.epoch()

pub fn with_committee(names: [Str]) -> State {
  var state = State {}
  for name in names { state.committee.put(name, Seat { name }) }
  state
}

pub fn apply(edit state: State, account: Str, person: Str) {
  state.applications.put(account, Application { person, name: Secret(Person { name: "Someone" }) })
}

pub fn motion_to(action: Action, now: Moment = epoch) -> Motion {
  Motion { action, reason: Secret(Reason { text: "why" }), moved_at: now }
}

fn viewer(state: State, account: Str) -> access.Viewer {
  access.writer_for(state, saved_state.fake_tx(account, epoch))
}

pub fn move(edit state: State, id: Str, action: Action, now: Moment = epoch, mover: Str = "tama") {
  actions.check_action(state, action)
  decisions.propose(edit state, id, motion_to(action, now), viewer(state, mover), now)
}

// Returns the stage that the vote leaves the motion at.
pub fn vote(edit state: State, id: Str, voter: Str, in_favour: Bool, now: Moment = epoch) -> Stage {
  decisions.vote(edit state, id, viewer(state, voter), in_favour, now)
  state.motion(id).stage
}

// Wiki's vote gives a motion of Tama's its majority, in a committee of two or three.
pub fn second(edit state: State, id: Str, now: Moment = epoch) -> Stage {
  vote(edit state, id, "wiki", true, now)
}

pub fn carry(edit state: State, action: Action) {
  id = "carried {state.motions.size()}"
  move(edit state, id, action)
  expect second(edit state, id) == :carried
}
