// What elders have said of a link. Each statement is kept, including those that disagree.
import json { Json }
import server/store
import ./access { Secret, Viewer }
import ./descent { Link, Remark }

pub type Finding = confirm | dispute

// `elder` is the name that they log in with.
pub data Statement { elder: Text, finding: Finding, note: Remark, at: Moment }
pub Statement is Json

// By child, parent, relation and id. Other modules can only add to it.
pub type Testimony {
  pub readonly statements: store.Table<(Text, Text, Text, Text), Secret<Statement>> = store.Table(),
}

pub Testimony is store.Tables { may edit }

pub fn Testimony.new() -> Testimony { Testimony {} }

pub fn Testimony.add(edit self, link: Link, id: Str, hapu: Text, statement: Statement) {
  key = (link.child, link.parent, link.relation.name, id)
  @statements.insert(key, Secret(statement, hapu: hapu))
}

// Returns the statements that the viewer may read, oldest first. An elder gets only those that were
// made for their own hapū.
pub fn Testimony.about(self, link: Link, viewer: Viewer) -> List<Statement> {
  rows = @statements.all().under((link.child, link.parent, link.relation.name))
  rows.values().filter_map(statement => viewer.read(statement))
}
