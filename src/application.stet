// An application, with the lines that it offers. It has no names that can be read without a Viewer.
import server/store
import ./access { Secret }
import ./descent { Link }
import ./people { Person, PersonId }

pub type LineState = open | withdrawn | recognized(Moment)

pub table state_name(state: LineState) -> Str {
  :open          => "open"
  :withdrawn     => "withdrawn"
  :recognized(_) => "recognized"
}

pub type Links = List<Link> where it.size >= 1

// A line is never deleted, so its position in the application identifies it.
// `vouched_by` names the elder who has said that the applicant is the person at its end.
pub data Line { hapu: Text, links: Links, vouched_by: Text? = none, state: LineState = :open }
  where state is not :recognized(_) or vouched_by is not none

pub fn Line.is_vouched(self) -> Bool { @vouched_by is not none }

// Everyone in the line, from the founder down to the applicant.
pub fn Line.people(self) -> List<PersonId> {
  [copy @links[0].parent] + @links.map(link => link.child)
}

// Only the committee changes this.
pub type Standing = active | rejected | removed

// `decided_by` is the motion that last changed its standing.
pub data Application {
  person: PersonId,
  name: Secret<Person>,
  lines: List<Line> = [],
  standing: Standing = :active,
  decided_by: Text? = none,
}

// Callers count lines, and the links in a line, from 1.
pub type Number = Int where 1 <= it <= 1_000_000

// Whether one of its lines is still being put forward.
pub fn Application.stands_by(self, line: Line) -> Bool {
  @standing is :active and line.state is not :withdrawn
}

pub fn Application.has_vouched_line(self) -> Bool {
  @lines.any(line => @stands_by(line) and line.is_vouched())
}

pub fn Application.has_recognized_line_to(self, hapu: Str) -> Bool {
  @lines.any(line => line.hapu == hapu and line.state is :recognized(_))
}

pub type Status = pending | member | rejected | removed

pub fn Application.status(self) -> Status {
  match @standing {
    :active => if @lines.any(line => line.state is :recognized(_)) { :member } else { :pending }
    :rejected => :rejected
    :removed => :removed
  }
}

// Everyone in `open` or `waiting` has this one key, and so they come in the order of their ids.
pub const anyone = ""

pub data Indexes {
  status: store.Index<Text>,
  open: store.Index<Text>,     // `anyone`, if it has an open line
  open_in: store.Index<Text>,  // each hapū that it has an open line for
  member_of: store.Index<Text>,
  member_by: store.Index<Text>,  // everyone in a member's recognized lines
  waits_on: store.Index<Text>,   // everyone in an open line that's vouched for
  waiting: store.Index<Text>,    // `anyone`, if it has such a line
  known_as: store.Index<Text>,   // who the applicant is, once an elder has vouched for them
  closed_as: store.Index<Text>,  // who they are, while they're rejected or removed
}

spec fn Indexes.finds_if_waiting(self, application: Application, line: Line) -> Bool {
  if application.standing is :active and line.state is :open and line.vouched_by is not none {
    @waiting.has(anyone)
      and every link in line.links { @waits_on.has(link.child) and @waits_on.has(link.parent) }
  } else {
    true
  }
}

pub Indexes is store.Indexes<Text, Application> {
  fn add_keys(edit self, _id: Text, application: Application) {
    // Waiting applicants are judged by these indexes, and the rule that none is overlooked reads
    // them too.
    claim every line in application.lines { @finds_if_waiting(application, line) }
    claim if application.standing is not :active { @closed_as.has(application.person) }

    @status.add(application.status().name)
    if application.standing is not :active { @closed_as.add(application.person) }
    if application.has_vouched_line() { @known_as.add_unique(application.person) }

    lines = application.lines
    for at, line in lines {
      invariant every done in 0..at { @finds_if_waiting(application, lines[done]) }

      if not application.stands_by(line) { continue }
      if line.state is :recognized(_) {
        @member_of.add(line.hapu)
        for person in line.people() { @member_by.add(person) }
      }

      if line.state is not :open { continue }
      @open.add(anyone)
      @open_in.add(line.hapu)
      if line.is_vouched() {
        @waiting.add(anyone)
        for next, link in line.links {
          invariant @waiting.has(anyone) and every done in 0..next {
            @waits_on.has(line.links[done].child) and @waits_on.has(line.links[done].parent)
          }

          @waits_on.add(link.child)
          @waits_on.add(link.parent)
        }
      }
    }
  }
}
