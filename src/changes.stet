// Decides what publishing, retiming or withdrawing attachments does to a shot.
import error
import json { Json }
import sql { Row }
import ./conflicts
import ./frames { Frame, Frames }
import ./meaning { has_parent, is_active, is_harmless, is_sound, recomputes }
import ./names { Name }
import ./plans { Stage, Step }
import ./refusals
import ./rigs { Attachment, Rig }

// A plan has to fit in one reply, and its length grows as the square of this. A movement's can have
// 303,000 steps, and the longest that we know how to make for an edit has 685,000.
const max_per_shot = 1_000

pub type Cause = moved | attached | retimed | withdrawn | edited
pub Cause is Json
pub Cause is Row

// What the pipeline is told no longer moves as it did: one object over some ranges, or each object
// whose parent an edit changed.
pub type Revised = one(Name, List<Frames>) | several(List<Step>)

// The revision's plan, given the rig as that leaves it.
pub fn Revised.stages(self, rig: Rig) -> List<Stage> {
  match self {
    :one(object, ranges) => plans.stages(rig, object, ranges)
    :several(changed) => plans.stages_of_several(rig, changed)
  }
}

// One revision.
pub data Change {
  cause: Cause,
  revised: Revised,
  removed: List<Attachment> = [],
  added: List<Attachment> = [],
}

// The attachments that stand once the change is saved.
pub spec fn applied(links: [Attachment], change: Change) -> [Attachment] {
  without(links, change.removed) + change.added
}

spec fn without(links: [Attachment], removed: [Attachment]) -> [Attachment] {
  links.filter(each => not removed.has(each))
}

// Whether the change leaves no circle and no double hold, in a shot that had neither.
pub spec fn keeps_sound(links: [Attachment], change: Change) -> Bool {
  not is_sound(links) or is_sound(applied(links, change))
}

// Whether the change's revision reaches just the objects and frames whose chain it alters. For
// an edit, `plans.edit_has_what_differs` shows that this follows from listing the changed parents.
pub spec fn is_told_exactly(links: [Attachment], change: Change) -> Bool {
  after = applied(links, change)
  not is_sound(links) or match change.revised {
    :one(object, ranges) => meaning.reaches_what_differs(links, after, object, ranges)
    :several(changed) => meaning.lists_changed_parents(links, after, changed)
  }
}

// Whether the change only switches its object's parent on or off, over its ranges.
spec fn is_switch(links: [Attachment], change: Change) -> Bool {
  change.revised is :one(object, ranges)
    and meaning.switches(links, applied(links, change), object, ranges)
}

proof fn switch_is_told_exactly(links: [Attachment], change: Change) {
  require keeps_sound(links, change), not is_sound(links) or is_switch(links, change)
  claim is_told_exactly(links, change)

  if is_sound(links) and change.revised is :one(object, ranges) {
    meaning.switch_reaches_what_differs(links, applied(links, change), object, ranges)
  }
}

pub fn publish(links: [Attachment], new: Attachment) -> Change {
  claim if succeeds {
    applied(links, result) == links + [new] and keeps_sound(links, result)
  }

  claim if succeeds { is_told_exactly(links, result) } by { switch_is_told_exactly(links, result) }

  // Nothing is refused that would have done no harm, while the shot has room.
  claim if is_harmless(links, new) and links.size < 1_000 { succeeds }

  check_fits(Rig(links), new)
  check_room(links.size + 1)
  Change { cause: :attached, revised: :one(new.child, [new.frames]), added: [new] }
}

// Only the frames that the attachment gains or loses are revised.
pub fn retime(links: [Attachment], link: Attachment, frames: Frames) -> Change {
  spec retimed = Attachment { ..link, frames }
  claim if succeeds { applied(links, result) == without(links, [link]) + [retimed] }
  claim if succeeds { keeps_sound(links, result) }
  claim if succeeds and links.has(link) { is_told_exactly(links, result) } by {
    switch_is_told_exactly(links, result)
  }

  claim if is_harmless(without(links, [link]), retimed) { succeeds }

  (others, new) = (links.filter(each => each != link), Attachment { ..link, frames })
  proof if is_sound(links) { meaning.removing_is_sound(links, others) }
  check_fits(Rig(others), new)
  ranges = link.frames.differences(frames)
  Change { cause: :retimed, revised: :one(link.child, ranges), removed: [link], added: [new] }
}

pub fn withdraw(links: [Attachment], link: Attachment) -> Change {
  claim applied(links, result) == without(links, [link])
  claim if is_sound(links) { keeps_sound(links, result) } by {
    meaning.removing_is_sound(links, without(links, [link]))
  }

  claim if links.has(link) { is_told_exactly(links, result) } by {
    switch_is_told_exactly(links, result)
  }

  Change { cause: :withdrawn, revised: :one(link.child, [link.frames]), removed: [link] }
}

// An edit, which is only judged on how the shot would stand after all of it. A retimed attachment
// is removed as it was, and added as it will be.
pub fn combine(links: [Attachment], removed: [Attachment], added: [Attachment]) -> Change {
  proved require every link in removed { links.has(link) }
  spec left = without(links, removed) + added
  claim succeeds == (is_sound(left) and left.size <= 1_000)
  claim if succeeds { result.removed == removed and result.added == added }
  claim if succeeds { is_told_exactly(links, result) }

  (before, after) = (Rig(links), rig_after(links, removed, added))
  proof meaning.same_links_are_as_sound(left, after.attachments)
  if conflicts.refusal_of_rig(after) is some(refusal) { fail refusals.to_error(after, refusal) }
  check_room(after.attachments.size)
  changed = plans.merged(unmatched(removed, after) + unmatched(added, before))
  prove every object: Name, frame: Frame {
    recomputes(changed, object, frame) != meaning.has_same_parent(links, left, object, frame)
  } by {
    parent_differs_if_unmatched(links, removed, added, after.attachments, object, frame)
  }

  Change { cause: :edited, revised: :several(changed), removed, added }
}

// The rig that an edit would leave, in order of id.
pub fn rig_after(links: [Attachment], removed: [Attachment], added: [Attachment]) -> Rig {
  claim is_permutation(result.attachments, without(links, removed) + added)

  Rig((links.filter(link => not removed.has(link)) + added).sorted_by(link => link.id))
}

// Whether one of the attachments gives the object a parent on the frame, and the others don't.
spec fn is_unmatched(links: [Attachment], others: [Attachment], object: Str, frame: Int) -> Bool {
  any link in links {
    link.child == object
      and is_active(link, frame)
      and not has_parent(others, object, link.parent, frame)
  }
}

// The frames of these attachments on which the rig doesn't give their children the same parents.
fn unmatched(links: [Attachment], rig: Rig) -> List<Step> {
  claim every object: Name, frame: Frame {
    recomputes(result, object, frame) == is_unmatched(links, rig.attachments, object, frame)
  }

  var found = List<Step>()
  for link in links {
    alike = rig.with_child(link.child).filter(other => other.parent == link.parent)
    matched = alike.map(other => other.frames)
    prove every frame: Frame {
      meaning.includes(matched, frame)
        == has_parent(rig.attachments, link.child, link.parent, frame)
    }

    found.append(Step { object: rig.share(link.child), frames: link.frames }.without(matched))
  }

  found
}

// Only what's removed or added can change an object's parent.
proof fn parent_differs_if_unmatched(
  links: [Attachment],
  removed: [Attachment],
  added: [Attachment],
  after: [Attachment],
  object: Name,
  frame: Frame,
) {
  spec left = without(links, removed) + added

  require every link in removed { links.has(link) }
  require is_permutation(after, left)

  claim meaning.has_same_parent(links, left, object, frame)
    != (is_unmatched(removed, after, object, frame) or is_unmatched(added, links, object, frame))

  prove every parent: Name {
    has_parent(after, object, parent, frame) == has_parent(left, object, parent, frame)
  }
}

fn check_room(standing: Int) {
  if standing > max_per_shot {
    fail error.conflict("This shot has as many attachments as it can hold.", code: "shot_full")
  }
}

fn check_fits(rig: Rig, new: Attachment) {
  claim every frame: Frame {
    if is_sound(rig.attachments) and succeeds {
      not meaning.holds_twice(rig.attachments, new, frame)
    }
  }

  claim if is_sound(rig.attachments) and succeeds { is_sound(rig.attachments + [new]) }
  claim if is_harmless(rig.attachments, new) { succeeds } by {
    meaning.harmless_has_no_conflict(rig.attachments, new)
  }

  if conflicts.refusal(rig, new) is some(refusal) { fail refusals.to_error(rig, refusal) }
}
