// Decides whether an attachment may join a rig.
import json { Json }
import ./drivers
import ./frames { Frames }
import ./rigs { Attachment, Rig }

pub type Reason = already_attached | circle

// The frames on which the new attachment can't be active together with these.
pub data Conflict is Json { frames: Frames, attachment_ids: List<Int> }

// Its conflicts are in order of frame.
pub data Refusal { reason: Reason, conflicts: List<Conflict> }

pub fn refusal(rig: Rig, new: Attachment) -> Refusal? {
  taken = double_holds(rig, new)
  if not taken.is_empty() {
    return Refusal { reason: :already_attached, conflicts: taken }
  }

  closed = circles(rig, new)
  if closed.is_empty() { none } else { Refusal { reason: :circle, conflicts: closed } }
}

fn double_holds(rig: Rig, new: Attachment) -> List<Conflict> {
  var found = List<Conflict>()
  for link in rig.with_child(new.child) {
    frames = link.frames.overlap(new.frames) else continue
    found.push(Conflict { frames, attachment_ids: [link.id] })
  }

  found.sorted_by(conflict => conflict.frames.first)
}

// The child follows nothing else on these frames, so any chain that reaches it ends there. A circle
// would close just where it's the ultimate driver of its new parent.
fn circles(rig: Rig, new: Attachment) -> List<Conflict> {
  drivers.timeline(rig, new.parent, new.frames)
    .filter(stretch => stretch.driver == new.child)
    .map(stretch => Conflict { frames: stretch.frames, attachment_ids: stretch.through })
}
