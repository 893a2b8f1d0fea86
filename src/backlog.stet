// One plan for a backlog, which is a run of a shot's revisions with none left out.
//
// Their own plans aren't needed. Whatever has stopped following a revised object since, or has
// begun to, was itself revised by the change that did that. So it's enough to follow all that they
// revised down the rig as the last of them left it.
import ./changes { Revised }
import ./plans { Stage, Step }
import ./rigs { Rig }

// This keeps a merged plan under 300,000 steps, so it's no longer than a movement's can be.
pub const max_pieces = 150_000

pub fn stages(rig: Rig, backlog: [Revised]) -> List<Stage> {
  plans.stages_of_edit(rig, revised_in(backlog))
}

// Whether the plan is sure to be short, without working it out. Each revised range is a piece, and
// so is each part of a piece that an attachment passes down. An object's stage can only change at
// an end of one of its pieces, so the plan has at most two steps for each.
pub fn is_short(rig: Rig, backlog: [Revised], limit: Int) -> Bool {
  var pending = revised_in(backlog), followed = 0
  while followed + pending.size <= limit {
    piece = pending.pop() else return true
    pending.append(plans.followers(rig, [piece]))
    followed += 1
  }

  false
}

fn revised_in(backlog: [Revised]) -> List<Step> {
  plans.merged(backlog.flat_map(revised => steps_of(revised)))
}

fn steps_of(revised: Revised) -> List<Step> {
  match revised {
    :one(name, ranges) => {
      object = Frozen.of(name)
      ranges.map(frames => Step { object, frames })
    }
    :several(changed) => changed
  }
}
