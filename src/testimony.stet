// What elders have said of a link. Each statement is kept, including those that disagree.
import json { Json }
import server/store
import ./access { Secret, Viewer }
import ./descent { Link, Remark }
import ./joins { Joins }

pub type Finding = confirm | dispute

// `elder` is the name that they log in with.
pub data Statement { elder: Text, finding: Finding, note: Remark, at: Moment }
pub Statement is Json

// By child, parent, relation and id. Other modules can only add to it.
pub type Testimony {
  pub readonly statements: store.Table<(Text, Text, Text, Text), Secret<Statement>> = store.Table(),
}

pub Testimony is store.Tables { may edit }

pub fn Testimony.new() -> Testimony { Testimony {} }

pub fn Testimony.add(edit self, link: Link, id: Str, hapu: Text, statement: Statement) {
  key = (link.child, link.parent, link.relation.name, id)
  @statements.insert(key, Secret(statement, hapu: hapu))
}

// Returns the statements that the viewer may read, under any of the link's names, oldest first. An
// elder gets only those that were made for their own hapū.
pub fn Testimony.about(self, joins: Joins, link: Link, viewer: Viewer) -> List<Statement> {
  var found = List<(Text, Statement)>()
  for child in joins.names_of(link.child) {
    for row in @statements.all().under(child) {
      (_, parent, relation, id) = row.key()
      if relation != link.relation.name or not joins.are_one(parent, link.parent) { continue }
      if viewer.read(row.value()) is some(statement) { found.push((id, statement)) }
    }
  }

  found.sort_by(it => it.0[..])
  found.map(it => it.1)
}
