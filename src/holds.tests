import error
import ./actions
import ./motion { About, Action }
import ./sitting { apply, carry, move, second, with_committee }

type Account = first | second | third
type Identity = ana | bo

// `reverse` rejects an account, or reopens it. `vote_to_clear` gives a motion its second vote, and
// counts back among those still open.
type Step =
  | rename(Account, Identity)
  | reverse(Account)
  | move_to_clear(Account)
  | vote_to_clear(u8)

// The state is checked after each step, so a long run covers the shorter ones too.
type Steps = List<Step> where 30 <= it.size <= 60

// `rejections` is how many times that person had been rejected when the motion was moved.
data Clearing { id: Text, account: Text, person: Text, rejections: Int }

fn Clearing.is_current(self, state: State, rejected: [Text]) -> Bool {
  state.application(@account).person == @person
    and rejected.count(it => it == @person) == @rejections
}

test "an account is held unless a motion moved since its person's last rejection has cleared it" (
  steps: Steps,
) {
  var state = with_committee(["tama", "wiki"])
  for account in Account.all { apply(edit state, account.name, "ana") }

  var rejected = List<Text>(), open = List<Clearing>(), carried = List<Clearing>()
  var held = Set<Text>()
  for number, step in steps {
    match step {
      :rename(account, identity) => if state.application(account.name).standing is :active {
        apply(edit state, account.name, identity.name)
      }
      :reverse(account) => {
        (about, was) = (About { applicant: account.name }, state.application(account.name))
        carry(edit state, if was.standing is :active { :reject(about) } else { :reopen(about) })
        if was.standing is :active { rejected.push(was.person) }
      }
      :move_to_clear(account) => {
        action = Action.clear(About { applicant: account.name })
        if not held.has(account.name) {
          expect actions.check_action(state, action) fails error.Error { status: 409, .. }
          continue
        }

        id = "{number}"
        move(edit state, id, action)
        person = state.application(account.name).person
        rejections = rejected.count(it => it == person)
        open.push(Clearing { id, account: account.name, person, rejections })
      }
      :vote_to_clear(back) => {
        if open.is_empty() { continue }
        clearing = open.remove(open.size - 1 - Int(back) % open.size)
        is_current = held.has(clearing.account) and clearing.is_current(state, rejected)
        expect second(edit state, clearing.id) == if is_current { :carried } else { :lapsed }
        if is_current { carried.push(clearing) }
      }
    }

    held = Set()
    applications = state.applications.all().to_list()
    for (account, own) in applications {
      is_cleared = carried.any(it => it.account == account and it.is_current(state, rejected))
      closed = applications.filter(it => it.1.person == own.person and it.1.standing is :rejected)
      expected: List<Text> = if own.standing is :active and not is_cleared {
        closed.map(it => it.0)
      } else {
        []
      }

      expect earlier(state, account, own) == expected
      if not expected.is_empty() { held.add(account) }
    }
  }
}
