fn links_of(names: [Name], applicant: Person) -> List<Link>? {
  ancestors = names.map(name => Ancestor { name, relation: :mother })
  Telling { ancestors, applicant }.links(applicant.id())
}

fn id(name: Name) -> PersonId { Person { name }.id() }

test "a line's links run from the founder down to the applicant" {
  links = links_of(["Hinewai", "Mere"], Person { name: "Ana" }) else panic("no links")
  expect links.map(link => (link.parent, link.child))
    == [(id("Hinewai"), id("Mere")), (id("Mere"), id("Ana"))]
}

test "nobody appears twice in a line, however their name is typed" {
  expect links_of(["Hinewai", "Mere", "HINEWAI"], Person { name: "Ana" }) is none
  expect links_of(["Hinewai", "Mere"], Person { name: " mere" }) is none
}

test "a child can be named after an ancestor" {
  expect links_of(["Hinewai", "Mere"], Person { name: "Hinewai", born: 1990 }) is not none
}
