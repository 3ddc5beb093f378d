import ./access { Secret }
import ./motion { About, Reason }
import ./people { Person }
import ./state { Seat }

const epoch = Moment.epoch()

type Voter = tama | wiki | pita

// A vote is on the motion at this position, which wraps around.
type Step = move(Voter) | vote_on(Voter, u8)

// Ana is waiting, and the committee is every Voter.
fn sitting() -> State {
  var state = State {}
  for voter in Voter.all { state.committee.put(voter.name, Seat { name: voter.name }) }
  state.applications.put("ana", Application { person: "ana", name: Secret(Person { name: "Ana" }) })
  state
}

// Moves to reject Ana, or to reopen her application if it's closed.
fn move_to_reverse(edit state: State, id: Str, mover: Voter) {
  about = About { applicant: "ana" }
  is_active = state.application("ana").standing is :active
  action: Action = if is_active { :reject(about) } else { :reopen(about) }
  motion = Motion { action, reason: Secret(Reason { text: "why" }), moved_at: epoch }
  propose(edit state, id, motion, mover.name, epoch)
}

test "a standing changes just when a majority has backed a motion made since it last changed" (
  steps: List<Step>,
) {
  // `backers` has only the motions that were made since then.
  var state = sitting(), moved = 0, backers = Map<Int, Set<Text>>()
  for step in steps {
    was = copy state.application("ana").standing
    match step {
      :move(voter) => {
        move_to_reverse(edit state, "{moved}", voter)
        backers.get_or_insert(moved, Set()).add(voter.name)
        moved += 1
      }
      :vote_on(voter, position) => {
        if moved == 0 { continue }
        at = Int(position) % moved
        if state.motion("{at}").stage is not :open { continue }
        vote(edit state, "{at}", voter.name, true, epoch)
        if edit backers.get(at) is some(names) { names.add(voter.name) }
      }
    }

    is_decided = backers.any((_, names) => names.size >= 2)
    expect (state.application("ana").standing != was) == is_decided
    if is_decided { backers = Map() }
  }
}
