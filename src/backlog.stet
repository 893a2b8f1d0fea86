// One plan for a backlog, which is a run of a shot's revisions with none left out.
//
// Their own plans aren't needed. Whatever has stopped following a revised object since, or has
// begun to, was itself revised by the change that did that. So it's enough to follow all that they
// revised down the rig as the last of them left it.
import ./changes { Revised }
import ./frames { Frame }
import ./meaning { has_same_links, includes, is_reached, is_sound, moves_with, recomputes }
import ./names { Name }
import ./plans { Stage, Step }
import ./rigs { Attachment, Rig }

// This keeps a merged plan under 300,000 steps, so it's no longer than a movement's can be.
pub const max_pieces = 150_000

pub fn stages(rig: Rig, backlog: [Revised]) -> List<Stage> {
  claim terminates
  claim never panics except [rigs.give_up]
  claim if is_sound(rig.attachments) { plans.is_in_order(result, rig.attachments) }
  claim plans.has_no_slack(result, rig.attachments)
  claim every stage in result { plans.is_tidy(stage) }
  claim every object: Name, frame: Frame {
    if is_sound(rig.attachments) {
      plans.has(result, object, frame)
        == any revised in backlog { reaches(rig.attachments, revised, object, frame) }
    }
  }

  plans.stages_of_several(rig, revised_in(backlog))
}

// Whether the plan is sure to be short, without working it out. Each revised range is a piece, and
// so is each part of a piece that an attachment passes down. An object's stage can only change at
// an end of one of its pieces, so the plan has at most two steps for each.
pub fn is_short(rig: Rig, backlog: [Revised], limit: Int) -> Bool {
  var pending = revised_in(backlog), followed = 0
  while followed + pending.size <= limit {
    piece = pending.pop() else return true
    pending.append(plans.followers(rig, [piece]))
    followed += 1
  }

  false
}

fn revised_in(backlog: [Revised]) -> List<Step> {
  claim every object: Name, frame: Frame {
    recomputes(result, object, frame) == any revised in backlog { revises(revised, object, frame) }
  }

  plans.merged(backlog.flat_map(revised => steps_of(revised)))
}

fn steps_of(revised: Revised) -> List<Step> {
  claim every object: Name, frame: Frame {
    recomputes(result, object, frame) == revises(revised, object, frame)
  }

  match revised {
    :one(name, ranges) => {
      object = Frozen.of(name)
      ranges.map(frames => Step { object, frames })
    }
    :several(changed) => changed
  }
}

spec fn revises(revised: Revised, object: Str, frame: Int) -> Bool {
  match revised {
    :one(name, ranges) => name == object and includes(ranges, frame)
    :several(changed) => recomputes(changed, object, frame)
  }
}

// Whether the object is revised on the frame, or follows one that is.
spec fn reaches(links: [Attachment], revised: Revised, object: Str, frame: Int) -> Bool {
  any leader: Name {
    revises(revised, leader, frame) and moves_with(links, object, leader, frame)
  }
}

// ## The merged plan has just the work of its revisions' plans

// A revision, with the attachments before and after it, and the rig that's loaded for its plan.
pub data Past { revised: Revised, before: List<Attachment>, after: List<Attachment>, rig: Rig }

// Whether it's a movement, or a change that has met the rules of `history.save`.
spec fn was_saved(past: Past) -> Bool {
  is_sound(past.before)
    and is_sound(past.after)
    and has_same_links(past.after, past.rig.attachments)
    and (past.after == past.before or match past.revised {
      :one(object, ranges) => meaning.reaches_what_differs(past.before, past.after, object, ranges)
      :several(changed) => meaning.lists_changed_parents(past.before, past.after, changed)
    })
}

spec fn is_history(history: [Past]) -> Bool {
  (every past in history { was_saved(past) })
    and every at in 1..history.size { has_same_links(history[at].before, history[at - 1].after) }
}

pub proof fn has_all_their_work(history: [Past], backlog: [Revised], object: Name, frame: Frame) {
  require is_history(history), history.size > 0, backlog == history.map(past => past.revised)
  claim if stages(history[history.size - 1].rig, backlog) returns plan {
    plans.has(plan, object, frame)
      == any past in history { reaches(past.rig.attachments, past.revised, object, frame) }
  }

  last = history[history.size - 1]
  meaning.same_links_are_as_sound(last.after, last.rig.attachments)
  last_rig_will_do(history, history.size - 1, object, frame)
}

// And `reaches` says just what a revision's own plan has.
pub proof fn own_plan_has_its_reach(rig: Rig, revised: Revised, object: Name, frame: Frame) {
  require is_sound(rig.attachments)
  claim if revised.stages(rig) returns plan {
    plans.has(plan, object, frame) == reaches(rig.attachments, revised, object, frame)
  }
}

proof fn last_rig_will_do(history: [Past], last: Int, object: Name, frame: Frame) {
  require is_history(history), 0 <= last < history.size
  claim (any at in 0..=last {
    reaches(history[last].rig.attachments, history[at].revised, object, frame)
  })
    == any at in 0..=last {
      reaches(history[at].rig.attachments, history[at].revised, object, frame)
    }

  decreases last

  if last > 0 {
    last_rig_will_do(history, last - 1, object, frame)
    unreached_keeps_its_leaders(history[last - 1].rig.attachments, history[last], object, frame)
  }
}

proof fn unreached_keeps_its_leaders(
  earlier: [Attachment],
  past: Past,
  object: Name,
  frame: Frame,
) {
  require was_saved(past), has_same_links(earlier, past.before)
  claim reaches(past.rig.attachments, past.revised, object, frame) or every leader: Name {
    moves_with(earlier, object, leader, frame)
      == moves_with(past.rig.attachments, object, leader, frame)
  }

  // The order in which attachments are loaded makes no difference, since each list of a pair has
  // every chain that the other has.
  prove every leader: Name {
    moves_with(earlier, object, leader, frame) == moves_with(past.before, object, leader, frame)
      and moves_with(past.after, object, leader, frame)
        == moves_with(past.rig.attachments, object, leader, frame)
  } by {
    meaning.movement_was_there(earlier, past.before, object, leader, frame)
    meaning.movement_was_there(past.before, earlier, object, leader, frame)
    meaning.movement_was_there(past.after, past.rig.attachments, object, leader, frame)
    meaning.movement_was_there(past.rig.attachments, past.after, object, leader, frame)
  }

  if past.after != past.before and past.revised is :several(changed) {
    meaning.edit_reaches_what_differs(past.before, past.after, changed, object, frame)
  }
}
