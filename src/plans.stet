// Follows attachments downward, to find what has to be recomputed when an object's movement
// changes.
//
// No one order of objects will always do: a cup may follow a hand early in the shot, and the hand
// follow the cup later. So a plan orders steps, and an object may have steps in several stages.
import json { Json }
import ./frames { Frame, Frames }
import ./meaning { includes, is_active, is_below, is_reached, is_sound, moves_with, recomputes }
import ./names { Name }
import ./rigs { Attachment, Rig }

// A plan may have each name a thousand times, so its steps share them.
pub data Step is Json { object: Frozen<Name>, frames: Frames }

// Steps that only depend on earlier stages, in order of object and then of frame.
pub type Stage = List<Step>

// Whether the steps are exactly what follows the tops through this many attachments.
spec fn is_stage(steps: [Step], rig: Rig, tops: [Step], distance: Int) -> Bool {
  every object: Name, frame: Frame {
    recomputes(steps, object, frame) == is_below(rig.attachments, tops, object, frame, distance)
  }
}

spec fn has(plan: [Stage], object: Str, frame: Int) -> Bool {
  any stage in plan { recomputes(stage, object, frame) }
}

// Whether on any frame, an object is in just one stage, which is after that of anything that drives
// it.
spec fn is_in_order(plan: [Stage], links: [Attachment]) -> Bool {
  every late in 0..plan.size, early in 0..plan.size, object: Name, leader: Name, frame: Frame {
    if moves_with(links, object, leader, frame)
        and recomputes(plan[late], object, frame)
        and recomputes(plan[early], leader, frame) {
      if object == leader { early == late } else { early < late }
    }
  }
}

// The plan for one revised object.
pub fn stages(rig: Rig, revised: Name, ranges: [Frames]) -> List<Stage> {
  claim terminates
  claim never panics except [rigs.give_up]

  // The plan has all that the revision reaches, and nothing else.
  claim every object: Name, frame: Frame {
    has(result, object, frame)
      == (includes(ranges, frame) and moves_with(rig.attachments, object, revised, frame))
  }

  claim if is_sound(rig.attachments) { is_in_order(result, rig.attachments) }

  stages_below(rig, ranges.map(frames => Step { object: rig.share(revised), frames }))
}

// The plan for an edit, which changed the parents of these steps' objects. One that now follows
// another of them has to wait for it.
pub fn stages_of_edit(rig: Rig, changed: [Step]) -> List<Stage> {
  claim terminates
  claim never panics except [rigs.give_up]
  claim every object: Name, frame: Frame {
    if is_sound(rig.attachments) {
      has(result, object, frame) == is_reached(rig.attachments, changed, object, frame)
    }
  }

  claim if is_sound(rig.attachments) { is_in_order(result, rig.attachments) }

  stages_below(rig, topmost(rig, changed))
}

// Stage n has whatever follows one of the tops through n attachments, on the frames that it does.
fn stages_below(rig: Rig, tops: [Step]) -> List<Stage> {
  var done = List<Stage>()
  var stage = merged(tops)
  while not stage.is_empty() {
    decreases rig.attachments.size + 1 - done.size

    // A stage's position is its distance from a top, which is what orders the plan.
    invariant every at in 0..done.size { is_stage(done[at], rig, tops, at) }
    invariant is_stage(stage, rig, tops, done.size)

    if done.size > rig.attachments.size { rigs.give_up(rig) }

    next = merged(followers(rig, stage))
    done.push(stage)
    stage = next
  }

  done
}

// The parts of the steps on which their objects follow none of the others.
fn topmost(rig: Rig, changed: [Step]) -> List<Step> {
  objects = Set.of(changed.map(step => step.object.value))
  var covered = List<Step>(), level = copy changed, depth = 0
  while not level.is_empty() {
    if depth > rig.attachments.size { rigs.give_up(rig) }

    below = merged(followers(rig, level))
    covered.append(below.filter(step => objects.has(step.object.value)))

    // What's under a changed object is found from there, so that nothing is visited twice.
    level = without(below, changed)
    depth += 1
  }

  without(changed, covered)
}

// What the pipeline relies on: a change's plan has an object on a frame just if its chain differs
// there. `history.save` requires this of the change, and the rig may be loaded in any order.
pub proof fn has_what_differs(
  before: [Attachment],
  after: [Attachment],
  rig: Rig,
  revised: Name,
  ranges: [Frames],
) {
  require meaning.reaches_what_differs(before, after, revised, ranges)
  require every link in after { rig.attachments.has(link) }
  require every link in rig.attachments { after.has(link) }
  claim every object: Name, frame: Frame {
    if stages(rig, revised, ranges) returns plan {
      has(plan, object, frame) != meaning.has_same_chain(before, after, object, frame)
    }
  } by {
    meaning.movement_was_there(after, rig.attachments, object, revised, frame)
    meaning.movement_was_there(rig.attachments, after, object, revised, frame)
  }
}

spec fn has_parent_in(steps: [Step], links: [Attachment], object: Str, frame: Int) -> Bool {
  any link in links {
    link.child == object and is_active(link, frame) and recomputes(steps, link.parent, frame)
  }
}

// What is directly attached to these steps' objects, during these steps' frames.
fn followers(rig: Rig, steps: [Step]) -> List<Step> {
  claim every object: Name, frame: Frame {
    recomputes(result, object, frame) == has_parent_in(steps, rig.attachments, object, frame)
  }

  var found = List<Step>()
  for at, step in steps {
    invariant every object: Name, frame: Frame {
      recomputes(found, object, frame) == has_parent_in(steps[..at], rig.attachments, object, frame)
    }

    held = rig.with_parent(step.object.value)
    for link_at, link in held {
      invariant every object: Name, frame: Frame {
        recomputes(found, object, frame)
          == (has_parent_in(steps[..at], rig.attachments, object, frame)
            or (step.frames.has(frame) and not meaning.is_free(held[..link_at], object, frame)))
      }

      frames = link.frames.overlap(step.frames) else continue
      found.push(Step { object: rig.share(link.child), frames })
    }
  }

  found
}

// Sorts the steps, and joins those of an object that overlap or touch.
pub fn merged(take steps: List<Step>) -> Stage {
  claim every object: Name, frame: Frame {
    recomputes(result, object, frame) == recomputes(old steps, object, frame)
  }

  steps.sort_by(step => (step.object.value[..], step.frames.first))
  var stage = Stage()
  for at, step in steps {
    invariant every object: Name, frame: Frame {
      recomputes(stage, object, frame) == recomputes(steps[..at], object, frame)
    }

    if edit stage.last() is some(previous)
        and previous.object == step.object
        and previous.frames.joined(step.frames) is some(both) {
      previous.frames = both
    } else {
      stage.push(step)
    }
  }

  stage
}

// The parts of the steps that aren't among the cuts.
fn without(steps: [Step], cuts: [Step]) -> List<Step> {
  by_object = cuts.group_by(cut => cut.object.value)
  steps.flat_map(step => {
    own = by_object.get(step.object.value) else return [step]
    step.frames.without(own.map(cut => cut.frames)).map(frames => Step { ..step, frames })
  })
}
