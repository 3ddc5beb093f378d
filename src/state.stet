// The stored data, and the rules that every change to it has to pass.
import error
import server/saved_state { Tx }
import server/store
import ./access { Secret }
import ./application { Application, Indexes }
import ./decisions
import ./descent { Link, Telling }
import ./holds { Hold }
import ./inquiry { Inquiry }
import ./joins { Joins }
import ./motion { LinkAt, Motion, MotionIndexes }
import ./people { Name, Person, PersonId }
import ./policy { Acceptance, Adopted }
import ./recognition { Sweep, SweepIndexes }
import ./rules
import ./testimony { Testimony }
import ./whakapapa { Whakapapa }

// The registrar's role in server/members. Every other account has role 0.
pub const registrar_role = 1

// A short code that the registrar chooses, such as "ngati-kereru".
pub type HapuId = Text
  where 1 <= it.size <= 64,
    it.bytes.all(b => b is 'a'..='z' | '0'..='9' | '-'), "must have only a to z, 0 to 9 and hyphens"

pub type Founders = List<Person> where 1 <= it.size <= 200

// A subtribe, and the ancestors that its lines of descent start from. Any account may see these.
pub data Hapu { name: Name, founders: Founders }

pub fn Hapu.has_founder(self, person: Person) -> Bool {
  id = person.id()
  @founders.any(founder => founder.id() == id)
}

// An elder's or a committee member's appointment. `name` is the one that they log in with.
pub data Seat { name: Text }

pub type State {
  pub hapu: store.Table<Text, Hapu> = store.Table(),
  pub elders: store.Table<(Text, Text), Seat> = store.Table(),  // by account and hapū
  pub committee: store.Table<Text, Seat> = store.Table(),       // by account
  // by account
  pub applications: store.Table<Text, Application, store.InMemory, Indexes> = store.Table(),
  pub tellings: store.Table<(Text, Int), Secret<Telling>> = store.Table(),  // by account and line
  // by account, line and position
  pub inquiries: store.Table<(Text, Int, Int), Inquiry> = store.Table(),
  pub whakapapa: Whakapapa = Whakapapa(),
  pub testimony: Testimony = Testimony(),
  pub motions: store.Table<Text, Motion, store.InMemory, MotionIndexes> = store.Table(),
  pub last_carried: Text? = none,  // The rules look here for the motion behind a ruling.
  pub adopted: Adopted? = none,
  // The motion that accepted each whāngai as descent, by child and parent.
  pub accepted: store.Table<(Text, Text), Acceptance> = store.Table(),
  pub holds: store.Table<PersonId, Hold> = store.Table(),
  pub sweeps: store.Table<Text, Sweep, store.InMemory, SweepIndexes> = store.Table(),
}

pub State is store.Tables

// These three are for keys that were themselves saved. Their rows are never deleted.
pub fn State.application(self, applicant: Str) -> Application {
  @applications.get(applicant) else panic("a saved applicant has an application")
}

pub fn State.motion(self, id: Str) -> Motion { @motions.get(id) else panic("a motion is kept") }

pub fn State.telling(self, applicant: Str, at: Int) -> Secret<Telling> {
  @tellings.get((applicant, at)) else panic("a line is saved with its telling")
}

pub fn State.joins(self) -> read Joins { @whakapapa.joins }

// The person whom an account's application names now, whatever its status.
pub fn State.own_person(self, account: Str) -> PersonId? {
  claim result == access.applying_as(self, account)

  @applications.read(account, application => @joins().person(application.person))
}

// The same for an account that's known to have applied.
pub fn State.applicant_person(self, applicant: Str) -> PersonId {
  @joins().person(@application(applicant).person)
}

// The applicants that an index finds under any of this person's names, in order.
pub fn State.applicants(
  self,
  index: pure fn(Indexes) -> store.Index<Text>,
  person: Str,
) -> List<Text> {
  claim every name: Text {
    every id: Text {
      @whakapapa.joins.person_of(name) != @whakapapa.joins.person_of(person)
        or @applications.rows_with(index, name).get(id) is none
        or result.has(id)
    }
  }

  names = @joins().names_of(person)
  var found = List<Text>()
  for at, name in names {
    invariant every done in 0..at {
      every id: Text {
        @applications.rows_with(index, names[done]).get(id) is none or found.has(id)
      }
    }

    found += @applications.all_with_key(index, name).keys()
  }

  found.sorted()
}

// Whether this application has a vouched line standing, and so has another as the same person.
pub fn State.has_double(self, applicant: Str, application: Application) -> Bool {
  application.has_vouched_line()
    and @applicants(it => it.known_as, application.person).any(other => other != applicant)
}

pub fn double_refusal() -> error.Error {
  error.conflict("another account has been vouched for as this person", code: "duplicate")
}

// The link as its line wrote it, whatever has been joined.
pub fn State.written_link(self, at: LinkAt) -> Link? {
  try @applications.read(at.applicant, application => {
    line = try application.lines.get(at.line - 1)
    some(copy (try line.links.get(at.link - 1)))
  })
}

// This is `written_link` for the claims.
pub spec fn State.link_at(self, at: LinkAt) -> Link? {
  application = try @applications.row(at.applicant)
  line = try application.lines.get(at.line - 1)
  line.links.get(at.link - 1)
}

pub proof fn new_state_has_no_loop() { claim State {}.whakapapa.has_no_loop() }

pub proof fn new_state_overlooks_nobody(id: Text) {
  claim not recognition.is_overlooked(State {}, id)
}

pub const database = saved_state.Database<State>.new()

pub State is saved_state.Stored {
  keeps_members = true

  // Every rule is checked on every change, and a change that breaks one gets 500 and isn't saved. A
  // `keeps_rule` is also proved, so no route can break it. A `guard_rule` is just as binding, but
  // has no proof yet, so only the tests show that the routes keep it.
  //
  // The order doesn't affect what's saved. It decides which rule is named when a change breaks
  // several, which is the first, and state.tests expects that one.
  fn rules(before: State, after: State, edit tx: Tx) {
    // A new table won't compile until it's listed here. Give it a rule too, if it needs one.
    State {
      hapu: _,
      elders: _,
      committee: _,
      applications: _,
      tellings: _,
      inquiries: _,
      whakapapa: _,
      testimony: _,
      motions: _,
      last_carried: _,
      adopted: _,
      accepted: _,
      holds: _,
      sweeps: _,
    } = after

    user = tx.user_id

    // Membership
    kept_membership =
      tx.keeps_rule("only a motion rejects or removes", rules.only_motions_remove(before, after))
    proved require kept_membership

    kept_confirmed =
      tx.keeps_rule("only a confirmed line counts", rules.only_confirmed_lines_count(before, after))
    proved require kept_confirmed

    tx.guard_rule("a confirmed line is recognized", rules.nobody_is_overlooked(before, after))

    // Offices and motions
    tx.guard_rule(
      "only the registrar records a hapū or an appointment",
      rules.only_registrar_appoints(before, after, tx.role),
    )

    kept_majority =
      tx.keeps_rule("only a majority carries a motion", rules.only_majorities_carry(before, after))
    proved require kept_majority

    tx.guard_rule("a vote is a committee member's own", rules.votes_are_own(before, after, user))

    kept_person =
      tx.keeps_rule("a motion keeps its person", rules.motions_keep_their_person(before, after))
    proved require kept_person

    tx.guard_rule("only a motion sets the policy", rules.only_motions_set_policy(before, after))

    kept_acceptances =
      tx.keeps_rule("only its motion accepts a whāngai", rules.only_motions_accept(before, after))
    proved require kept_acceptances

    // Applications
    tx.guard_rule(
      "only the applicant tells their line, and it's kept as told",
      rules.tellings_are_kept(before, after, user),
    )
    tx.guard_rule(
      "only the applicant withdraws or renames",
      rules.applications_are_own(before, after, user),
    )
    tx.guard_rule("a line has nobody twice", rules.lines_have_no_loop(before, after))

    // Vouches
    tx.guard_rule("only an elder vouches", rules.only_elders_vouch(before, after, user))

    kept_vouches =
      tx.keeps_rule("a vouch is its elder's own", rules.vouches_are_own(before, after, user))
    proved require kept_vouches

    kept_record = tx.keeps_rule(
      "taking back a vouch loses nothing",
      rules.taking_back_loses_nothing(before, after),
    )
    proved require kept_record

    // Holds and doubles
    kept_holds =
      tx.keeps_rule("nobody gets round the committee", rules.nobody_comes_back(before, after))
    proved require kept_holds

    kept_clearances =
      tx.keeps_rule("only a motion lifts a hold", rules.only_motions_clear(before, after))
    proved require kept_clearances

    tx.guard_rule("nobody is vouched for twice", rules.nobody_has_a_double(before, after))

    // Joins
    kept_joins = tx.keeps_rule("only a motion joins names", rules.only_motions_join(before, after))
    proved require kept_joins

    tx.guard_rule("a join only merges accounts", rules.joins_keep_links(before, after))

    // Links and testimony
    kept_rulings =
      tx.keeps_rule("only a motion settles a conflict", rules.only_motions_settle(before, after))
    proved require kept_rulings

    kept_confirmations = tx.keeps_rule(
      "only its elders confirm a link",
      rules.only_its_elders_confirm(before, after, user),
    )
    proved require kept_confirmations

    tx.guard_rule("every account is kept", rules.recorded_links_are_kept(before, after, user))

    kept_testimony =
      tx.keeps_rule("testimony is kept as given", rules.testimony_is_kept(before, after, user))
    proved require kept_testimony

    // Requests and privacy
    kept_requests =
      tx.keeps_rule("requests and answers are kept", rules.requests_are_kept(before, after, user))
    proved require kept_requests

    kept_labels = tx.keeps_rule(
      "a secret is labelled for its family",
      rules.secrets_are_labelled(before, after, user),
    )
    proved require kept_labels

    // These four are only proved, and never run, since each speaks of every path, link, applicant
    // or motion on record. The `if` leaves out the tests that break a rule on purpose.
    if not tx.skips_proof {
      // Nobody becomes their own ancestor by confirmed links.
      proved require rules.makes_no_loop(before, after)

      // A join confirms no link that wasn't confirmed under one of its names.
      proved require rules.joins_confirm_nothing_new(before, after)

      // A line that this change completes is recognized, or left to a sweep.
      proved require recognition.overlooks_nobody_new(before, after)

      // No motion is carried whose action has been defeated since it was moved.
      proved require decisions.carries_nothing_defeated(before, after)
    }
  }
}
