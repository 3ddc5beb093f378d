// The route that shows the committee conflicting accounts side by side.
import json { Json }
import server/http { Request, SignedIn }
import server/verbs { Verbs }
import ./access { Viewer }
import ./descent { Link, Relation }
import ./motion { LinkAt }
import ./paging { Listing, Wanted }
import ./parentage { RecordedLink, Parentage, Source, Status }
import ./people { Person, PersonId }
import ./state { database, State }
import ./testimony { Statement }

pub fn add_routes(edit router: http.Router<Text>) { router.read("GET /disputes", list) }

// `offered_in` is how a motion refers to the link.
pub data NamedLink { parent: Person, relation: Relation, child: Person, offered_in: LinkAt }
pub NamedLink is Json

pub fn named_link(state: State, viewer: Viewer, source: Source) -> NamedLink {
  telling = viewer.open(state.telling(source.applicant, source.line))
  people = telling.people()
  NamedLink {
    parent: people[source.link],
    relation: telling.ancestors[source.link].relation,
    child: people[source.link + 1],
    offered_in: LinkAt {
      applicant: source.applicant,
      line: source.line + 1,
      link: source.link + 1,
    },
  }
}

// `links_against` are recorded links that aren't set aside, by which the parent descends from the
// child.
data RecordedView {
  link: NamedLink,
  status: Status,
  evidence: Text,
  testimony: List<Statement>,
  links_against: List<NamedLink>,
}

fn recorded_view(state: State, viewer: Viewer, link: Link, recorded: RecordedLink) -> RecordedView {
  source = recorded.source
  RecordedView {
    link: named_link(state, viewer, source),
    status: recorded.status,
    evidence: viewer.open(state.telling(source.applicant, source.line)).evidence,
    testimony: state.testimony.about(state.joins(), link, viewer),
    links_against: state.whakapapa.links_against(link, :not_set_aside).map(against => {
      rival = state.whakapapa.recorded(against) else panic("a search finds only recorded links")
      named_link(state, viewer, rival.source)
    }),
  }
}

// All that has been said of one person's parents.
data Dispute is Json { accounts: List<RecordedView> }

fn dispute(state: State, viewer: Viewer, child: PersonId, parentage: Parentage) -> Dispute {
  Dispute {
    accounts: parentage.links.map((parent, recorded) => {
      recorded_view(state, viewer, parent.link_to(child), recorded)
    }),
  }
}

fn list(caller: SignedIn<Text>, request: Request, wanted: Wanted) -> Listing<Dispute> {
  database.read(request, state => {
    viewer = access.viewer_for(state, caller)
    viewer.require_committee()
    rows = state.whakapapa.children.all_by(it => it.in_dispute)
    page = rows.page(wanted.from, wanted.limit, (child, row) => dispute(state, viewer, child, row))
    Listing(page)
  })
}
