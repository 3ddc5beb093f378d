// A motion before the committee, and how its votes are counted.
import json { Json }
import server/store
import ./access { Secret }
import ./application { Number }
import ./descent { Wording }
import ./parentage { Source }
import ./people { Person, PersonId }
import ./policy { Policy }

pub data About { applicant: Text }

// A link, by a line that offers it. A ruling on it holds for every line that has it.
pub data LinkAt { applicant: Text, line: Number, link: Number }

pub fn LinkAt.source(self) -> Source {
  Source { applicant: @applicant, line: @line - 1, link: @link - 1 }
}

// Two names for one person, as a motion writes them.
pub data TwoNames { person: Person, same_as: Person }
pub TwoNames is Json

// The same as it's saved, so that only the committee can read the names.
pub data Join { person: PersonId, same_as: PersonId, written: Secret<TwoNames> }

pub fn TwoNames.to_join(self) -> Join {
  Join { person: @person.id(), same_as: @same_as.id(), written: Secret(self) }
}

// Rejection is for an applicant, and removal for a member. Reopening undoes either. Clearing lifts
// a hold.
pub type ActionWith<Names> =
  | reject(About)
  | remove(About)
  | reopen(About)
  | clear(About)
  | uphold(LinkAt)
  | set_aside(LinkAt)
  | accept_whangai(LinkAt)
  | adopt_policy(Policy)
  | same_person(Names)

pub ActionWith<Names: Json> is Json { tag = :member("type") }

pub type Action = ActionWith<Join>

pub fn ActionWith.map_names<Names, New>(self, change: fn(Names) -> New) -> ActionWith<New> {
  match self {
    :reject(about) => :reject(about)
    :remove(about) => :remove(about)
    :reopen(about) => :reopen(about)
    :clear(about) => :clear(about)
    :uphold(at) => :uphold(at)
    :set_aside(at) => :set_aside(at)
    :accept_whangai(at) => :accept_whangai(at)
    :adopt_policy(policy) => :adopt_policy(policy)
    :same_person(names) => :same_person(change(names))
  }
}

// The applicant whose application the action is about, who therefore has no vote on it.
pub fn ActionWith.applicant(self) -> Text? {
  match self {
    :reject(about) | :remove(about) | :reopen(about) | :clear(about) => about.applicant
    :uphold(at) | :set_aside(at) | :accept_whangai(at) => at.applicant
    :adopt_policy(_) | :same_person(_) => none
  }
}

pub fn ActionWith.link(self) -> LinkAt? {
  match self {
    :reject(_) | :remove(_) | :reopen(_) | :clear(_) | :adopt_policy(_) | :same_person(_) => none
    :uphold(at) | :set_aside(at) | :accept_whangai(at) => at
  }
}

pub data Reason { text: Wording }

// A motion lapses if it has the votes, but its action can no longer be taken, or a later decision
// has overtaken it.
pub type Stage = open | carried | defeated | lapsed

// `votes` is by account, and true is in favour.
//
// `person` is who the applicant was when it was moved, and `name` is how their application wrote
// that. Earlier releases saved no `name`, and a `person` only for a motion to clear.
//
// Times can tie or go back, so motions are numbered from 1 as they're moved, and `decided_after` is
// how many were on record when this one was decided. Earlier releases saved neither, so
// `follows` is read for a motion with no number, and is no longer written. It's the motion that had
// last changed the applicant's standing when this one was moved.
pub data Motion {
  action: Action,
  reason: Secret<Reason>,
  moved_at: Moment,
  number: Int? = none,
  follows: Text? = none,
  person: PersonId? = none,
  name: Secret<Person>? = none,
  votes: Map<Text, Bool> = Map(),
  stage: Stage = :open,
  decided_at: Moment? = none,
  decided_after: Int = 0,
}

// `seats` is the size of the whole committee, and `voters` are those on it who may vote now. The
// rest count as against, however they have voted. A tie is a defeat.
pub fn tally(votes: Map<Text, Bool>, voters: [Text], seats: Size) -> Stage {
  claim (result is :carried) == (2 * voters.count(voter => votes.get(voter) == true) > seats)

  in_favour = voters.count(voter => votes.get(voter) == true)
  undecided = voters.count(voter => not votes.has(voter))
  if 2 * in_favour > seats { return :carried }
  if 2 * (in_favour + undecided) > seats { :open } else { :defeated }
}

// Motions in the order that they were decided, by `decided_after` and `decided_at`.
pub type InOrder = store.Index<(Int, Moment)>

pub data MotionIndexes { stage: store.Index<Text>, carried: InOrder, defeated: InOrder }

pub MotionIndexes is store.Indexes<Text, Motion> {
  fn add_keys(edit self, _id: Text, motion: Motion) {
    @stage.add(motion.stage.name)
    time = motion.decided_at else return
    if motion.stage is :carried { @carried.add((motion.decided_after, time)) }
    if motion.stage is :defeated { @defeated.add((motion.decided_after, time)) }
  }
}
