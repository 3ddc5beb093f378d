type Spelling = a | b | c | d | e

test "a join takes in every name that's joined to either, and each keeps its first motion" (
  pairs: List<(Spelling, Spelling)>,
) {
  var joins = Joins(), first_motions = Map<Text, Text>()
  var groups: List<List<Text>> = Spelling.all.map(it => ["{it.name}"])
  for number, (one, other) in pairs {
    both = groups.filter(group => group.has(one.name) or group.has(other.name))
    if both.size == 1 { continue }
    groups.retain(group => not both.has(group))
    groups.push((both[0] + both[1]).sorted())
    for it in [one, other] { _ = first_motions.get_or_insert(it.name, "{number}") }
    joins.join(one.name, other.name, "{number}")

    for group in groups {
      for name in group {
        expect joins.names_of(name) == group and group.has(joins.person(name))
      }
    }

    for name, motion in first_motions { expect joins.names.get(name)?.motion == motion }
    expect joins.names.all_by(it => it.people).count() == groups.count(group => group.size > 1)
  }
}
