// What the scenes share: setting up an iwi, making requests, and reading the replies.
import json
import server/scenarios { Reply, TestClient, anonymous, as_user }
import ../people { Person }

// Accounts and offices

pub fn sign_up(name: Str) -> TestClient {
  as_user(name).with_login(anonymous().post("/join", "name={name}&password={name}+password", :form))
}

pub fn log_in(name: Str) -> TestClient {
  as_user(name)
    .with_login(anonymous().post("/login", "name={name}&password={name}+password", :form))
}

pub fn id_of(client: TestClient) -> Text { client.get("/me").text_at("id") }

pub const kereru = `{"name":"Ngāti Kererū","founders":[{"name":"Tūhoro"}]}`

// Tūhoro founded Kererū, whose elder is Rangi. Hinewai founded Tūī, whose elder is Moana.
pub data Iwi { registrar: TestClient, rangi: TestClient, moana: TestClient }

pub fn set_up() -> Iwi {
  iwi = Iwi { registrar: log_in("registrar"), rangi: sign_up("rangi"), moana: sign_up("moana") }
  tui = `{"name":"Ngāti Tūī","founders":[{"name":"Hinewai"}]}`
  expect iwi.registrar.put("/hapu/kereru", kereru).status() == 200
  expect iwi.registrar.put("/hapu/tui", tui).status() == 200
  expect iwi.registrar.put("/hapu/kereru/elders/rangi", "").status() == 204
  expect iwi.registrar.put("/hapu/tui/elders/moana", "").status() == 204
  iwi
}

// The same, but with Tūhoro as a founder of Tūī too, so that one line can be offered to either.
pub fn set_up_with_shared_founder() -> Iwi {
  iwi = set_up()
  tui = `{"name":"Ngāti Tūī","founders":[{"name":"Hinewai"},{"name":"Tūhoro"}]}`
  expect iwi.registrar.put("/hapu/tui", tui).status() == 200
  iwi
}

// Makes Kiri an elder of Kererū, beside Rangi.
pub fn second_elder(iwi: Iwi) -> TestClient {
  kiri = sign_up("kiri")
  expect iwi.registrar.put("/hapu/kereru/elders/kiri", "").status() == 204
  kiri
}

pub fn seat(iwi: Iwi, names: [Str]) -> List<TestClient> {
  names.map(name => {
    client = sign_up(name)
    expect iwi.registrar.put("/committee/{name}", "").status() == 204
    client
  })
}

// Applying

// A person is written as in "Hemi", or with a year as in "Hēmi/1880".
pub fn person_fields(person: Str) -> json.Writer {
  (name, born) = person.cut('/')
  fields = json.object().put("name", name)
  if born?.to_int() is some(year) { fields.put("born", year) } else { fields }
}

// The body that offers a line, which is written as in "Tūhoro father, Mere mother".
pub fn line_body(line: Str, hapu: Str = "kereru", evidence: Str = "") -> Text {
  ancestors = line.split(',').map(ancestor => {
    (name, relation) = ancestor.trim().cut_last(' ')
    person_fields(name).put("relation", relation else panic("no relation")).finish()
  })

  cited = if evidence == "" { "" } else { ",\"evidence\":{json.quote(evidence)}" }
  "\{\"hapu\":\"{hapu}\",\"ancestors\":[{ancestors.join(",")}]{cited}}"
}

pub fn put_name(client: TestClient, person: Str) -> Reply {
  client.put("/application", person_fields(person).finish())
}

pub fn apply_as(client: TestClient, person: Str) { expect put_name(client, person).status() == 200 }

pub fn applicant_as(account: Str, person: Str) -> TestClient {
  client = sign_up(account)
  apply_as(client, person)
  client
}

// Signs up, and applies under the same name.
pub fn applicant(name: Str) -> TestClient { applicant_as(name, name) }

pub fn offer(client: TestClient, line: Str, hapu: Str = "kereru", evidence: Str = "") -> Reply {
  client.post("/application/lines", line_body(line, hapu, evidence))
}

// Offers a line, and returns the path that its reviewers use.
pub fn offered(client: TestClient, line: Str, hapu: Str = "kereru", evidence: Str = "") -> Text {
  "/applications/{id_of(client)}/lines/{offer(client, line, hapu, evidence).int_at("line")}"
}

pub fn withdraw_and_rename(client: TestClient, person: Str) {
  expect client.post("/application/lines/1/withdrawal", "").status() == 204
  apply_as(client, person)
}

// Reviewing

pub fn vouch(elder: TestClient, line: Str) -> Reply { elder.post("{line}/vouch", "") }

pub fn testify(elder: TestClient, line: Str, link: Int, finding: Str, note: Str = "") -> Reply {
  body = json.object().put("finding", finding).put("note", note).finish()
  elder.post("{line}/links/{link}/testimony", body)
}

pub fn take_back(elder: TestClient, line: Str) -> Reply { elder.delete("{line}/vouch") }

pub fn vouched(elder: TestClient, client: TestClient, line: Str, hapu: Str = "kereru") -> Text {
  path = offered(client, line, hapu)
  expect vouch(elder, path).status() == 204
  path
}

// Confirms each link that's waiting for the elders, and vouches for the applicant.
pub fn approve(elder: TestClient, line: Str) {
  review = elder.get(line)
  for at in 0..review.int_at("links.size") {
    if review.text_at("links.{at}.status") == "unreviewed" {
      expect testify(elder, line, at + 1, "confirm").status() == 200
    }
  }

  expect vouch(elder, line).status() == 204
}

pub fn message(text: Str) -> Text { json.object().put("text", text).finish() }

// Motions

pub fn about(kind: Str, client: TestClient) -> Text {
  json.object().put("type", kind).put("applicant", id_of(client)).finish()
}

pub fn on_link(kind: Str, client: TestClient, link: Int, line: Int = 1) -> Text {
  action = json.object().put("type", kind).put("applicant", id_of(client))
  action.put("line", line).put("link", link).finish()
}

pub fn policy(rule: Str) -> Text {
  json.object()
    .put("type", "adopt_policy")
    .put("whangai", rule)
    .put("wording", "our tikanga")
    .finish()
}

pub fn same_person(person: Str, same_as: Str) -> Text {
  action = json.object().put("type", "same_person").object("person", person_fields(person))
  action.object("same_as", person_fields(same_as)).finish()
}

// Which name comes first should make no difference, so a test runs both ways.
pub fn either_way(one: Str, other: Str) -> Text {
  if each(true, false) { same_person(one, other) } else { same_person(other, one) }
}

pub fn move(mover: TestClient, action: Str) -> Reply {
  mover.post("/motions", "\{\"action\":{action},\"reason\":\"as agreed at the hui\"}")
}

pub fn vote(voter: TestClient, motion: Reply, in_favour: Bool = true) -> Reply {
  voter.post("/motions/{motion.text_at("id")}/votes", "\{\"in_favour\":{in_favour}}")
}

// The first backer moves this, and the rest vote for it. The last of them has to carry it.
pub fn carry(backers: [TestClient], action: Str) {
  var motion = move(backers[0], action)
  for backer in backers[1..] { motion = vote(backer, motion) }
  expect motion.text_at("stage") == "carried"
}

// Reading replies

pub fn conflict_code(reply: Reply) -> Text {
  expect reply.status() == 409
  reply.text_at("error")
}

pub fn status(client: TestClient) -> Text { client.get("/application").text_at("status") }

pub fn affiliations(client: TestClient) -> List<Text> {
  reply = client.get("/application")
  List.filled_by(reply.int_at("affiliations.size"), at => reply.text_at("affiliations.{at}.hapu"))
}

pub fn link_status(reader: TestClient, line: Str, link: Int) -> Text {
  reader.get(line).text_at("links.{link - 1}.status")
}

pub fn witnesses(reader: TestClient, line: Str, link: Int) -> List<Text> {
  (reply, testimony) = (reader.get(line), "links.{link - 1}.testimony")
  List.filled_by(reply.int_at("{testimony}.size"), at => reply.text_at("{testimony}.{at}.elder"))
}

pub fn voucher(reader: TestClient, line: Str) -> Text? {
  json.parse(reader.get(line).body).at("vouched_by").opt_text()
}

// The ids in `earlier` for this applicant, or none if they aren't referred.
pub fn earlier_than(client: TestClient, committee_member: TestClient) -> List<Text>? {
  (id, page) = (id_of(client), json.parse(committee_member.get("/referrals").body))
  for item in page.at("items").items() {
    if item.at("applicant").text() == id { return item.at("earlier").decode<List<Text>>() }
  }

  none
}

// The `person` of each motion at this stage, oldest first.
pub fn named_in_motions(reader: TestClient, stage: Str) -> List<Text> {
  page = json.parse(reader.get("/motions?stage={stage}&limit=100").body)
  page.at("items").items().filter_map(item => item.at("person").at("name").opt_text())
}

// Each joined person's names, as in "Hemi Hēmi/1880", in sorted order. It reads one to a page.
pub fn joined_people(reader: TestClient) -> List<Text> {
  var found = List<Text>(), from = ""
  loop {
    page = json.parse(reader.get("/people?limit=1&from={from}").body)
    for item in page.at("items").items() {
      names = item.at("names").decode<List<Person>>().map(it => {
        if it.born is some(year) { "{it.name}/{year}" } else { "{it.name}" }
      })

      found.push(names.sorted().join(" "))
    }

    from = page.at("next").opt_text() else return found.sorted()
  }
}

pub fn name_at(node: json.Node, field: Str) -> Text { node.at(field).at("name").text() }

// Returns a sentence for each entry under `field` in each of a list's items, in sorted order.
pub fn listed(
  reply: Reply,
  field: Str,
  sentence: fn(json.Node, json.Node) -> Text fails json.Error,
) -> List<Text> {
  var sentences = List<Text>()
  page = json.parse(reply.body)
  for item in page.at("items").items() {
    for entry in item.at(field).items() { sentences.push(sentence(item, entry)) }
  }

  sentences.sorted()
}

// `listed` would pass over an item with nothing under `field`.
pub fn expect_no_empty_item(reply: Reply, field: Str) {
  for at in 0..reply.int_at("items.size") { expect reply.int_at("items.{at}.{field}.size") > 0 }
}

// A held application has no vouched line, so no referral is for both.
pub fn expect_each_is_for_links_or_a_hold(referrals: Reply) {
  for at in 0..referrals.int_at("items.size") {
    is_held = referrals.int_at("items.{at}.earlier.size") > 0
    expect (referrals.int_at("items.{at}.links.size") == 0) == is_held
  }
}

// Cousins who spell one ancestor in two ways

pub const with_macron = "Tūhoro father, Hēmi/1880 father, Mere mother"
pub const without_macron = "Tūhoro father, Hemi father, Mere mother"

pub fn join_hemi() -> Text { either_way("Hēmi/1880", "Hemi") }

// Ana is a member by Hēmi. Returns Hone's line by Hemi, which waits on just its disputed link 2.
pub fn cousins_at_odds(iwi: Iwi, hone: TestClient) -> Text {
  approve(iwi.rangi, offered(applicant("ana"), with_macron))
  line = vouched(iwi.moana, hone, without_macron, "tui")
  for link in [1, 3] {
    expect testify(iwi.moana, line, link, "confirm").status() == 200
  }

  expect link_status(iwi.moana, line, 2) == "disputed" and status(hone) == "pending"
  line
}
