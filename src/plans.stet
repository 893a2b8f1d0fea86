// Follows attachments downward, to find what has to be recomputed when an object's movement
// changes.
//
// No one order of objects will always do: a cup may follow a hand early in the shot, and the hand
// follow the cup later. So a plan orders steps, and an object may have steps in several stages.
import json { Json }
import ./frames { Frames }
import ./names { Name }
import ./rigs { Rig }

pub data Step is Json { object: Name, frames: Frames }

// Steps that only depend on earlier stages, in order of object and then of frame.
pub type Stage = List<Step>

// Stage n has whatever follows the revised object through n attachments, on the frames that it
// does.
pub fn stages(rig: Rig, revised: Name, ranges: [Frames]) -> List<Stage> {
  var done = List<Stage>()
  var stage = merged(ranges.map(frames => Step { object: revised, frames }))
  while not stage.is_empty() {
    if done.size > rig.attachments.size { panic("a saved rig has no circle") }
    next = merged(followers(rig, stage))
    done.push(stage)
    stage = next
  }

  done
}

// What is directly attached to these steps' objects, during these steps' frames.
fn followers(rig: Rig, steps: [Step]) -> List<Step> {
  var found = List<Step>()
  for step in steps {
    for link in rig.with_parent(step.object) {
      frames = link.frames.overlap(step.frames) else continue
      found.push(Step { object: link.child, frames })
    }
  }

  found
}

// Sorts the steps, and joins those of an object that overlap or touch.
fn merged(take steps: List<Step>) -> Stage {
  steps.sort_by(step => (step.object[..], step.frames.first))
  var stage = Stage()
  for step in steps {
    if edit stage.last() is some(previous)
        and previous.object == step.object
        and previous.frames.joined(step.frames) is some(both) {
      previous.frames = both
    } else {
      stage.push(step)
    }
  }

  stage
}
