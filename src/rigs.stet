// A rig is all of a shot's attachments, as they stood at one revision.
import json { Json }
import sql { Row }
import server/row_ids
import ./frames { Frame, Frames }
import ./meaning { is_named, is_sound }
import ./names { Name }

// The child follows the parent over these frames, as a cup follows a hand.
pub data Attachment is Json, Row {
  id: Int,
  child: Name,
  parent: Name,
  frames: Frames,
  author_id: Int,
}

// No attachment's row is ever deleted, so a repeated request may always be shown its names.
pub Attachment is row_ids.Searchable {
  skip child
  skip parent
}

pub type Rig {
  pub readonly attachments: List<Attachment>,
  by_child: Map<Name, List<Attachment>>,
  by_parent: Map<Name, List<Attachment>>,
  shared_names: Map<Name, Frozen<Name>>,
}
  claim every name, shared in @shared_names { shared.value == name }
  claim every link in @attachments { @by_child.get(link.child) is some(group) and group.has(link) }
  claim every child, group in @by_child {
    every link in group { link.child == child and @attachments.has(link) }
  }
  claim every link in @attachments {
    @by_parent.get(link.parent) is some(group) and group.has(link)
  }
  claim every parent, group in @by_parent {
    every link in group { link.parent == parent and @attachments.has(link) }
  }

pub fn Rig.new(take attachments: List<Attachment>) -> Rig {
  claim result.attachments == old attachments

  by_child = attachments.group_by(link => link.child)
  by_parent = attachments.group_by(link => link.parent)
  shared_names = Map.of(attachments, link => (copy link.child, Frozen.of(link.child)))
  Rig { attachments, by_child, by_parent, shared_names }
}

// The same name, without another copy of its text if it's a child's.
pub fn Rig.share(self, name: Name) -> Frozen<Name> {
  claim result.value == name

  @shared_names.get(name) else Frozen.of(name)
}

pub fn Rig.with_child(self, child: Name) -> [Attachment] {
  claim every link in result { link.child == child and @attachments.has(link) }
  claim every link in @attachments {
    if link.child == child { result.has(link) }
  }

  if @by_child.get(child) is some(links) { links } else { [] }
}

pub fn Rig.with_parent(self, parent: Name) -> [Attachment] {
  claim every link in result { link.parent == parent and @attachments.has(link) }
  claim every link in @attachments {
    if link.parent == parent { result.has(link) }
  }

  if @by_parent.get(parent) is some(links) { links } else { [] }
}

// Each object that an attachment names, in order of name.
pub fn Rig.objects(self) -> List<Name> {
  claim every object: Name { result.has(object) == is_named(@attachments, object) }
  claim result.all_distinct(object => object)

  var named = Set<Name>()
  for at, link in @attachments {
    invariant every object: Name { named.has(object) == is_named(@attachments[..at], object) }

    named.add(link.child)
    named.add(link.parent)
  }

  named.keys().sorted()
}

// Stops a search that's going round a circle, which only a write straight into the database can
// leave. Each caller proves that it never gives up on a sound rig.
pub fn give_up(rig: Rig) -> never {
  proved require not is_sound(rig.attachments)

  panic("a saved rig has no circle")
}
