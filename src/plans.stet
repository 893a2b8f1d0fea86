// Follows attachments downward, to find what has to be recomputed when an object's movement
// changes.
//
// No one order of objects will always do: a cup may follow a hand early in the shot, and the hand
// follow the cup later. So a plan orders steps, and an object may have steps in several stages.
import json { Json }
import ./frames { Frame, Frames }
import ./meaning {
  Distance, are_apart, is_nearest, is_under, includes, is_active, is_below, is_reached, is_sound,
  moves_with, recomputes,
}
import ./names { Name }
import ./rigs { Attachment, Rig }

// A plan may have each name a thousand times, so its steps share them.
pub data Step is Json { object: Frozen<Name>, frames: Frames }

// Steps that only depend on earlier stages, in order of object and then of frame.
pub type Stage = List<Step>

// Whether the steps are exactly what follows the tops through this many attachments.
spec fn is_stage(steps: [Step], rig: Rig, tops: [Step], distance: Int) -> Bool {
  every object: Name, frame: Frame {
    recomputes(steps, object, frame) == is_below(rig.attachments, tops, object, frame, distance)
  }
}

pub spec fn has(plan: [Stage], object: Str, frame: Int) -> Bool {
  any stage in plan { recomputes(stage, object, frame) }
}

// Whether on any frame, an object is in just one stage, which is after that of anything that drives
// it.
pub spec fn is_in_order(plan: [Stage], links: [Attachment]) -> Bool {
  every late in 0..plan.size, early in 0..plan.size, object: Name, leader: Name, frame: Frame {
    if moves_with(links, object, leader, frame)
        and recomputes(plan[late], object, frame)
        and recomputes(plan[early], leader, frame) {
      if object == leader { early == late } else { early < late }
    }
  }
}

// Whether no stage is empty, and all work after the first stage has a parent in the one before it.
pub spec fn has_no_slack(plan: [Stage], links: [Attachment]) -> Bool {
  (every stage in plan { stage.size > 0 })
    and every at in 1..plan.size, object: Name, frame: Frame {
      if recomputes(plan[at], object, frame) { has_parent_in(plan[at - 1], links, object, frame) }
    }
}

// Whether the steps are in order of object and then of frame, and no two of an object's overlap or
// touch.
pub spec fn is_tidy(steps: [Step]) -> Bool {
  every late in 0..steps.size, early in 0..late {
    steps[early].object.value < steps[late].object.value
      or (steps[early].object.value == steps[late].object.value
        and steps[early].frames.last + 1 < steps[late].frames.first)
  }
}

// The plan for one revised object.
pub fn stages(rig: Rig, revised: Name, ranges: [Frames]) -> List<Stage> {
  claim terminates
  claim never panics except [rigs.give_up]

  // The plan has all that the revision reaches, and nothing else.
  claim every object: Name, frame: Frame {
    has(result, object, frame)
      == (includes(ranges, frame) and moves_with(rig.attachments, object, revised, frame))
  }

  claim if is_sound(rig.attachments) { is_in_order(result, rig.attachments) }

  stages_below(rig, ranges.map(frames => Step { object: rig.share(revised), frames }))
}

// The plan for several objects that are revised together, by an edit or by a backlog of revisions.
// One that now follows another of them has to wait for it.
pub fn stages_of_several(rig: Rig, changed: [Step]) -> List<Stage> {
  claim terminates
  claim never panics except [rigs.give_up]
  claim every object: Name, frame: Frame {
    if is_sound(rig.attachments) {
      has(result, object, frame) == is_reached(rig.attachments, changed, object, frame)
    }
  }

  claim if is_sound(rig.attachments) { is_in_order(result, rig.attachments) }
  claim has_no_slack(result, rig.attachments)
  claim every each in result { is_tidy(each) }

  tops = topmost(rig, changed)
  proof if is_sound(rig.attachments) { meaning.tops_reach_as_much(rig.attachments, tops, changed) }
  stages_below(rig, tops)
}

// Stage n has whatever follows one of the tops through n attachments, on the frames that it does.
fn stages_below(rig: Rig, tops: [Step]) -> List<Stage> {
  claim terminates
  claim never panics except [rigs.give_up]
  claim every object: Name, frame: Frame {
    has(result, object, frame) == is_reached(rig.attachments, tops, object, frame)
  } by {
    reaches_exactly(result, rig, tops, object, frame)
  }

  claim if is_sound(rig.attachments) and are_apart(rig.attachments, tops) {
    is_in_order(result, rig.attachments)
  } by {
    keeps_order(result, rig, tops)
  }

  claim has_no_slack(result, rig.attachments)
  claim every each in result { is_tidy(each) }

  var done = List<Stage>()
  var stage = merged(tops)
  while not stage.is_empty() {
    decreases rig.attachments.size + 1 - done.size

    // A stage's position is its distance from a top, which is what orders the plan.
    invariant every at in 0..done.size { is_stage(done[at], rig, tops, at) }
    invariant is_stage(stage, rig, tops, done.size)
    invariant is_tidy(stage) and every each in done { each.size > 0 and is_tidy(each) }

    if done.size > rig.attachments.size {
      proof if is_sound(rig.attachments) {
        meaning.below_is_near(
          rig.attachments,
          tops,
          stage[0].object.value,
          stage[0].frames.first,
          done.size,
        )
      }

      rigs.give_up(rig)
    }

    next = merged(followers(rig, stage))
    done.push(stage)
    stage = next
  }

  done
}

// The parts of the steps on which their objects follow none of the others.
fn topmost(rig: Rig, changed: [Step]) -> List<Step> {
  claim terminates
  claim never panics except [rigs.give_up]
  claim meaning.are_topmost(rig.attachments, result, changed)

  spec links = rig.attachments
  objects = Set.of(changed.map(step => step.object.value))
  cuts = by_object(changed)
  var covered = List<Step>(), level = copy changed, depth = 0
  while not level.is_empty() {
    decreases links.size + 1 - depth
    invariant every object: Name, frame: Frame {
      recomputes(level, object, frame) == is_nearest(links, changed, object, frame, depth)
    }

    invariant every object: Name, frame: Frame {
      if recomputes(covered, object, frame) { is_under(links, changed, object, frame) }
    }

    invariant covers(covered, links, changed, depth)

    if depth > rig.attachments.size {
      proof if is_sound(links) {
        meaning.nearest_is_below(
          links,
          changed,
          level[0].object.value,
          level[0].frames.first,
          depth,
        )
        meaning.below_is_near(links, changed, level[0].object.value, level[0].frames.first, depth)
      }

      rigs.give_up(rig)
    }

    below = merged(followers(rig, level))
    prove every link in links, frame: Frame {
      if is_active(link, frame) and is_nearest(links, changed, link.parent, frame, depth) {
        is_under(links, changed, link.child, frame)
      }
    } by {
      meaning.child_is_under(links, changed, link, frame, depth)
    }

    covered.append(below.filter(step => objects.has(step.object.value)))

    // What's under a changed object is found from there, so that nothing is visited twice.
    level = without(below, cuts)
    depth += 1
  }

  proof covers_all(covered, links, changed, depth)
  without(changed, by_object(covered))
}

// Whether `covered` has each changed object whose parent is less than `depth` from a changed one.
spec fn covers(covered: [Step], links: [Attachment], changed: [Step], depth: Int) -> Bool {
  every near in 0..depth, link in links, frame: Frame {
    if is_active(link, frame)
        and recomputes(changed, link.child, frame)
        and is_nearest(links, changed, link.parent, frame, near) {
      recomputes(covered, link.child, frame)
    }
  }
}

proof fn covers_all(covered: [Step], links: [Attachment], changed: [Step], depth: Int) {
  require covers(covered, links, changed, depth), depth >= 0
  require every object: Name, frame: Frame { not is_nearest(links, changed, object, frame, depth) }
  claim every object: Name, frame: Frame {
    if recomputes(changed, object, frame) and is_under(links, changed, object, frame) {
      recomputes(covered, object, frame)
    }
  }

  prove every link in links, frame: Frame, distance: Distance {
    if is_active(link, frame)
        and recomputes(changed, link.child, frame)
        and is_below(links, changed, link.parent, frame, distance.count - 1) {
      recomputes(covered, link.child, frame)
    }
  } by {
    meaning.nearest_is_shallow(links, changed, link.parent, frame, distance.count - 1, depth)
  }
}

// What the pipeline relies on: a change's plan has an object on a frame just if its chain differs
// there. `history.save` requires this of the change, and the rig may be loaded in any order.
pub proof fn has_what_differs(
  before: [Attachment],
  after: [Attachment],
  rig: Rig,
  revised: Name,
  ranges: [Frames],
) {
  require meaning.reaches_what_differs(before, after, revised, ranges)
  require meaning.has_same_links(after, rig.attachments)
  claim every object: Name, frame: Frame {
    if stages(rig, revised, ranges) returns plan {
      has(plan, object, frame) != meaning.has_same_chain(before, after, object, frame)
    }
  } by {
    meaning.movement_was_there(after, rig.attachments, object, revised, frame)
    meaning.movement_was_there(rig.attachments, after, object, revised, frame)
  }
}

// The same for an edit's plan, which is also in order.
pub proof fn edit_has_what_differs(
  before: [Attachment],
  after: [Attachment],
  rig: Rig,
  changed: [Step],
) {
  require is_sound(before), is_sound(after), meaning.lists_changed_parents(before, after, changed)
  require meaning.has_same_links(after, rig.attachments)
  claim if stages_of_several(rig, changed) returns plan { is_in_order(plan, rig.attachments) }
  claim every object: Name, frame: Frame {
    if stages_of_several(rig, changed) returns plan {
      has(plan, object, frame) != meaning.has_same_chain(before, after, object, frame)
    }
  } by {
    meaning.edit_reaches_what_differs(before, after, changed, object, frame)
    meaning.reach_was_there(rig.attachments, after, changed, object, frame)
  }

  meaning.same_links_are_as_sound(after, rig.attachments)
}

spec fn has_parent_in(steps: [Step], links: [Attachment], object: Str, frame: Int) -> Bool {
  any link in links {
    link.child == object and is_active(link, frame) and recomputes(steps, link.parent, frame)
  }
}

// What is directly attached to these steps' objects, during these steps' frames.
pub fn followers(rig: Rig, steps: [Step]) -> List<Step> {
  claim every object: Name, frame: Frame {
    recomputes(result, object, frame) == has_parent_in(steps, rig.attachments, object, frame)
  }

  var found = List<Step>()
  for at, step in steps {
    invariant every object: Name, frame: Frame {
      recomputes(found, object, frame) == has_parent_in(steps[..at], rig.attachments, object, frame)
    }

    attached = rig.with_parent(step.object.value)
    for link_at, link in attached {
      invariant every object: Name, frame: Frame {
        recomputes(found, object, frame)
          == (has_parent_in(steps[..at], rig.attachments, object, frame)
            or (step.frames.has(frame) and not meaning.is_free(attached[..link_at], object, frame)))
      }

      frames = link.frames.overlap(step.frames) else continue
      found.push(Step { object: rig.share(link.child), frames })
    }
  }

  found
}

// Sorts the steps, and joins those of an object that overlap or touch.
pub fn merged(take steps: List<Step>) -> Stage {
  claim every object: Name, frame: Frame {
    recomputes(result, object, frame) == recomputes(old steps, object, frame)
  }

  claim is_tidy(result)

  steps.sort_by(step => (step.object.value[..], step.frames.first))
  var stage = Stage()
  for at, step in steps {
    invariant every object: Name, frame: Frame {
      recomputes(stage, object, frame) == recomputes(steps[..at], object, frame)
    }

    invariant every done in stage, next in at..steps.size {
      (done.object.value[..], done.frames.first)
        <= (steps[next].object.value[..], steps[next].frames.first)
    }

    if edit stage.last() is some(previous)
        and previous.object == step.object
        and previous.frames.joined(step.frames) is some(both) {
      previous.frames = both
    } else {
      stage.push(step)
    }
  }

  stage
}

type StepsByObject = Map<Name, List<Step>>

spec fn lists(steps: StepsByObject, object: Name, frame: Frame) -> Bool {
  steps.get(object) is some(own) and any step in own { step.frames.has(frame) }
}

fn by_object(steps: [Step]) -> StepsByObject {
  claim every object: Name, frame: Frame {
    lists(result, object, frame) == recomputes(steps, object, frame)
  }

  steps.group_by(step => step.object.value)
}

// The parts of the steps that aren't among the cuts.
fn without(steps: [Step], cuts: StepsByObject) -> List<Step> {
  claim every object: Name, frame: Frame {
    recomputes(result, object, frame)
      == (recomputes(steps, object, frame) and not lists(cuts, object, frame))
  }

  var left = List<Step>()
  for step in steps {
    // In a merged plan an object may have thousands of cuts, so only those that matter are sorted.
    own: [Step] = if cuts.get(step.object.value) is some(group) { group } else { [] }
    gaps = own.filter_map(cut => cut.frames.overlap(step.frames))

    left.append(step.without(gaps))
  }

  left
}

pub fn Step.without(self, gaps: [Frames]) -> List<Step> {
  claim every object: Name, frame: Frame {
    recomputes(result, object, frame)
      == (object == @object.value and @frames.has(frame) and not includes(gaps, frame))
  }

  @frames.without(gaps).map(frames => Step { ..self, frames })
}

// Once a stage is empty, so is every later one, and so the plan may stop there.
proof fn reaches_exactly(plan: [Stage], rig: Rig, tops: [Step], object: Name, frame: Frame) {
  require every at in 0..plan.size { is_stage(plan[at], rig, tops, at) }
  require is_stage([], rig, tops, plan.size)
  claim has(plan, object, frame) == is_reached(rig.attachments, tops, object, frame)

  prove every top in tops, distance: Distance {
    if top.frames.has(frame)
        and meaning.follows(rig.attachments, object, top.object.value, frame, distance.count) {
      0 <= distance.count < plan.size
    }
  } by {
    if distance.count >= plan.size {
      meaning.chains_have_no_gaps(
        rig.attachments, object, top.object.value, frame, plan.size, distance.count,
      )
    }
  }
}

proof fn keeps_order(plan: [Stage], rig: Rig, tops: [Step]) {
  require is_sound(rig.attachments), are_apart(rig.attachments, tops)
  require every at in 0..plan.size { is_stage(plan[at], rig, tops, at) }
  claim is_in_order(plan, rig.attachments)

  prove every late in 0..plan.size, early in 0..plan.size, object: Name, leader: Name, frame: Frame {
    if moves_with(rig.attachments, object, leader, frame)
        and recomputes(plan[late], object, frame)
        and recomputes(plan[early], leader, frame) {
      if object == leader { early == late } else { early < late }
    }
  } by {
    meaning.follower_is_further(rig.attachments, tops, object, leader, frame, late, early)
  }
}
