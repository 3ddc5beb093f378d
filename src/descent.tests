fn telling(names: [Name], applicant: Person) -> Telling {
  Telling { ancestors: names.map(name => Ancestor { name, relation: :mother }), applicant }
}

fn id(name: Name) -> PersonId { Person { name }.id() }

test "a line's links run from the founder down to the applicant" {
  links = telling(["Hinewai", "Mere"], Person { name: "Ana" }).links() else panic("no links")
  expect links.map(link => (link.parent, link.child))
    == [(id("Hinewai"), id("Mere")), (id("Mere"), id("Ana"))]
}

test "nobody appears twice in a line, however their name is typed" {
  expect telling(["Hinewai", "Mere", "HINEWAI"], Person { name: "Ana" }).links() is none
  expect telling(["Hinewai", "Mere"], Person { name: " mere" }).links() is none
}

test "a child can be named after an ancestor" {
  expect telling(["Hinewai", "Mere"], Person { name: "Hinewai", born: 1990 }).links() is not none
}
