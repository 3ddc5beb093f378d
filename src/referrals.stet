// The route that shows the committee the applications that elders can do no more about.
import json { Json }
import server/http { Request, SignedIn }
import server/verbs { Verbs }
import ./access { Elder }
import ./application { anyone, Application }
import ./descent { Link }
import ./holds
import ./paging { Listing, Wanted }
import ./people { Person }
import ./recognition
import ./state { database, State }

pub fn add_routes(edit router: http.Router<Text>) { router.read("GET /referrals", list) }

type Cause = no_elder | disputed | set_aside | no_policy | not_accepted | against_policy

// Returns none if the link counts already, or if one of these elders may testify on it.
fn cause(state: State, elders: [Elder], application: Application, link: Link) -> Cause? {
  match try recognition.obstacle(state, link) {
    :unreviewed if elders.any(elder => elder.may_testify(application, link)) => none
    :unreviewed => :no_elder
    :disputed => :disputed
    :set_aside => :set_aside
    :no_policy => :no_policy
    :not_accepted => :not_accepted
    :against_policy => :against_policy
  }
}

data ReferredLink is Json { line: Int, link: Int, obstacle: Cause }

// Only the links of an open line that's vouched for are referred.
fn referred_links(
  state: State,
  elders: Map<Text, List<Elder>>,
  application: Application,
) -> List<ReferredLink> {
  var referred = List<ReferredLink>()
  for at, line in application.lines {
    if line.state is not :open or not line.is_vouched() { continue }
    sitting = elders.get(line.hapu) else []
    for index, link in line.links {
      obstacle = cause(state, sitting, application, link) else continue
      referred.push(ReferredLink { line: at + 1, link: index + 1, obstacle })
    }
  }

  referred
}

// `earlier` has the applicants whose rejection or removal holds this one.
data Referral is Json {
  applicant: Text,
  person: Person,
  links: List<ReferredLink>,
  earlier: List<Text>,
}

fn list(caller: SignedIn<Text>, request: Request, wanted: Wanted) -> Listing<Referral> {
  database.read(request, state => {
    viewer = access.viewer_for(state, caller)
    viewer.require_committee()
    elders = access.elders_by_hapu(state)
    rows = state.applications.all_with_key(it => it.open, anyone)
    page = rows.page(wanted.from, wanted.limit, (applicant, application) => {
      links = referred_links(state, elders, application)
      earlier = holds.earlier(state, applicant, application)
      if links.is_empty() and earlier.is_empty() { return none }
      Referral { applicant, person: viewer.open(application.name), links, earlier }
    })

    Listing(page)
  })
}
