// Follows attachments downward, to find what has to be recomputed when an object's movement
// changes.
//
// No one order of objects will always do: a cup may follow a hand early in the shot, and the hand
// follow the cup later. So a plan orders steps, and an object may have steps in several stages.
import json { Json }
import ./frames { Frame, Frames }
import ./meaning { Distance, follows, includes, is_active, is_sound, moves_with }
import ./names { Name }
import ./rigs { Attachment, Rig }

pub data Step is Json { object: Name, frames: Frames }

// Steps that only depend on earlier stages, in order of object and then of frame.
pub type Stage = List<Step>

spec fn recomputes(steps: [Step], object: Str, frame: Int) -> Bool {
  any step in steps {
    step.object == object and step.frames.first <= frame <= step.frames.last
  }
}

// Whether the steps are exactly what the revision reaches through this many attachments.
spec fn is_stage(steps: [Step], rig: Rig, revised: Str, ranges: [Frames], distance: Int) -> Bool {
  every object: Name, frame: Frame {
    recomputes(steps, object, frame)
      == (includes(ranges, frame) and follows(rig.attachments, object, revised, frame, distance))
  }
}

// Stage n has whatever follows the revised object through n attachments, on the frames that it
// does.
pub fn stages(rig: Rig, revised: Name, ranges: [Frames]) -> List<Stage> {
  claim terminates
  claim never panics except [rigs.give_up]

  // The plan has all that the revision reaches, and nothing else.
  claim every object: Name, frame: Frame {
    (any stage in result { recomputes(stage, object, frame) })
      == (includes(ranges, frame) and moves_with(rig.attachments, object, revised, frame))
  } by {
    reaches_exactly(result, rig, revised, ranges, object, frame)
  }

  // On any frame, an object is in just one stage, which is after that of anything that drives it.
  claim every late in 0..result.size, early in 0..result.size, object: Name, leader: Name, frame: Frame {
    if is_sound(rig.attachments)
        and moves_with(rig.attachments, object, leader, frame)
        and recomputes(result[late], object, frame)
        and recomputes(result[early], leader, frame) {
      if object == leader { early == late } else { early < late }
    }
  } by {
    meaning.follower_is_further(rig.attachments, object, leader, revised, frame, late, early)
  }

  var done = List<Stage>()
  var stage = merged(ranges.map(frames => Step { object: revised, frames }))
  while not stage.is_empty() {
    decreases rig.attachments.size + 1 - done.size

    // A stage's position is its distance from the revised object, which is what orders the plan.
    invariant every at in 0..done.size { is_stage(done[at], rig, revised, ranges, at) }
    invariant is_stage(stage, rig, revised, ranges, done.size)

    if done.size > rig.attachments.size {
      proof if is_sound(rig.attachments) {
        meaning.chain_is_short(
          rig.attachments,
          stage[0].object,
          revised,
          stage[0].frames.first,
          done.size,
        )
      }

      rigs.give_up(rig)
    }

    next = merged(followers(rig, stage))
    done.push(stage)
    stage = next
  }

  done
}

// What the pipeline relies on: a change's plan has an object on a frame just if its chain differs
// there. `history.save` requires this of the change, and the rig may be loaded in any order.
pub proof fn has_what_differs(
  before: [Attachment],
  after: [Attachment],
  rig: Rig,
  revised: Name,
  ranges: [Frames],
) {
  require meaning.reaches_what_differs(before, after, revised, ranges)
  require every link in after { rig.attachments.has(link) }
  require every link in rig.attachments { after.has(link) }
  claim every object: Name, frame: Frame {
    if stages(rig, revised, ranges) returns plan {
      (any stage in plan { recomputes(stage, object, frame) })
        != meaning.has_same_chain(before, after, object, frame)
    }
  } by {
    meaning.movement_was_there(after, rig.attachments, object, revised, frame)
    meaning.movement_was_there(rig.attachments, after, object, revised, frame)
  }
}

spec fn has_parent_in(steps: [Step], links: [Attachment], object: Str, frame: Int) -> Bool {
  any link in links {
    link.child == object and is_active(link, frame) and recomputes(steps, link.parent, frame)
  }
}

// What is directly attached to these steps' objects, during these steps' frames.
fn followers(rig: Rig, steps: [Step]) -> List<Step> {
  claim every object: Name, frame: Frame {
    recomputes(result, object, frame) == has_parent_in(steps, rig.attachments, object, frame)
  }

  var found = List<Step>()
  for at, step in steps {
    invariant every object: Name, frame: Frame {
      recomputes(found, object, frame) == has_parent_in(steps[..at], rig.attachments, object, frame)
    }

    held = rig.with_parent(step.object)
    for link_at, link in held {
      invariant every object: Name, frame: Frame {
        recomputes(found, object, frame)
          == (has_parent_in(steps[..at], rig.attachments, object, frame)
            or (step.frames.has(frame) and not meaning.is_free(held[..link_at], object, frame)))
      }

      frames = link.frames.overlap(step.frames) else continue
      found.push(Step { object: link.child, frames })
    }
  }

  found
}

// Sorts the steps, and joins those of an object that overlap or touch.
fn merged(take steps: List<Step>) -> Stage {
  claim every object: Name, frame: Frame {
    recomputes(result, object, frame) == recomputes(old steps, object, frame)
  }

  steps.sort_by(step => (step.object[..], step.frames.first))
  var stage = Stage()
  for at, step in steps {
    invariant every object: Name, frame: Frame {
      recomputes(stage, object, frame) == recomputes(steps[..at], object, frame)
    }

    if edit stage.last() is some(previous)
        and previous.object == step.object
        and previous.frames.joined(step.frames) is some(both) {
      previous.frames = both
    } else {
      stage.push(step)
    }
  }

  stage
}

// Once a stage is empty, so is every later one, and so the plan may stop there.
proof fn reaches_exactly(
  plan: [Stage],
  rig: Rig,
  revised: Str,
  ranges: [Frames],
  object: Name,
  frame: Frame,
) {
  require every at in 0..plan.size { is_stage(plan[at], rig, revised, ranges, at) }
  require is_stage([], rig, revised, ranges, plan.size)
  claim (any stage in plan { recomputes(stage, object, frame) })
    == (includes(ranges, frame) and moves_with(rig.attachments, object, revised, frame))

  prove every distance: Distance {
    if includes(ranges, frame)
        and follows(rig.attachments, object, revised, frame, distance.count) {
      0 <= distance.count < plan.size
    }
  } by {
    if distance.count >= plan.size {
      meaning.chains_have_no_gaps(
        rig.attachments, object, revised, frame, plan.size, distance.count,
      )
    }
  }
}
