// One plan for a backlog, which is a run of a shot's revisions with none left out.
//
// Their own plans aren't needed. Whatever has stopped following a revised object since, or has
// begun to, was itself revised by the change that did that. So it's enough to follow all that they
// revised down the rig as the last of them left it.
import ./changes { Revised }
import ./plans { Stage, Step }
import ./rigs { Rig }

pub fn stages(rig: Rig, backlog: [Revised]) -> List<Stage> {
  plans.stages_of_edit(rig, revised_in(backlog))
}

fn revised_in(backlog: [Revised]) -> List<Step> {
  plans.merged(backlog.flat_map(revised => steps_of(revised)))
}

fn steps_of(revised: Revised) -> List<Step> {
  match revised {
    :one(name, ranges) => {
      object = Frozen.of(name)
      ranges.map(frames => Step { object, frames })
    }
    :several(changed) => changed
  }
}
