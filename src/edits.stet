// The route that changes several attachments as one revision, or tries that out.
import json { Json }
import server/db { Tx }
import server/http
import server/row_ids
import server/verbs { Verbs }
import ./access { Animator, Bearer }
import ./authoring { NewAttachment }
import ./changes { Change }
import ./frames { Frames }
import ./history
import ./plans { Stage }
import ./refusals
import ./rigs { Attachment }
import ./shots
import ./stored { Standing }

// The largest edit has 200 names of 200 bytes, and JSON can spend six bytes on each of those. A dry
// run's reply is held whole, and the longest that we know of takes about 630 MB.
const edit_limits = http.Options { max_body: 512 << 10, memory: 1 << 30 }

pub fn add_routes(edit router: http.Router<Bearer>) {
  router.with(edit_limits, group => group.change("POST /shots/:shot_id/edits", edit_shot))
}

data Retiming { id: Int, frames: Frames }

data Edit is Json {
  publish: List<NewAttachment> = [],
  retime: List<Retiming> = [],
  withdraw: List<Int> = [],
  dry_run: Bool = false,
}
  where 1 <= publish.size + retime.size + withdraw.size <= 100, "must have 1 to 100 items in all",
    Set.of(ids_in(retime, withdraw)).size == retime.size + withdraw.size, "can't give an id twice"

fn ids_in(retime: [Retiming], withdraw: [Int]) -> List<Int> {
  retime.map(retiming => retiming.id) + withdraw
}

// `revision` is none if the edit only retimed attachments to the frames that they had.
data Saved { revision: Int?, attachments: List<Attachment> }
Saved is Json { writes_null = true }

// It's never kept for a repeat, so its names needn't be traced to rows.
data Tried is Json { attachments: List<Attachment>, stages: List<Stage> }
Tried is row_ids.Searchable { skip stages }

type Outcome = saved(Saved) | tried(Tried)

Outcome is http.Reply {
  fn respond(take self) -> http.Response {
    match self {
      :saved(saved) => http.json(if saved.revision is none { 200 } else { 201 }, json.encode(saved))
      :tried(tried) => http.json(200, json.encode(tried))
    }
  }
}

fn edit_shot(animator: Animator, edit tx: Tx, shot_id: Int, wanted: Edit) -> Outcome {
  claim if wanted.dry_run { history.save never called and history.lock never called }

  if wanted.dry_run {
    tx.rollback()  // Otherwise its idempotency key would be saved.
    :tried(try_out(edit tx, animator, shot_id, wanted))
  } else {
    :saved(save(edit tx, animator, shot_id, wanted))
  }
}

fn save(edit tx: Tx, animator: Animator, shot_id: Int, wanted: Edit) -> Saved {
  locked = history.lock(edit tx, animator, shot_id)
  change = wanted.change(edit tx, animator, locked.shot)
  if change.added == change.removed { return Saved { revision: none, attachments: change.added } }

  history.save(edit tx, animator, locked, change)
  Saved { revision: locked.shot.next_revision, attachments: change.added }
}

// This takes no lock, so a long plan doesn't hold up the shot's other animators.
fn try_out(edit tx: Tx, animator: Animator, shot_id: Int, wanted: Edit) -> Tried {
  shot = stored.standing(edit tx, shot_id, shots.find(edit tx, shot_id).last_revision + 1)
  change = wanted.change(edit tx, animator, shot)
  rig = changes.rig_after(shot.attachments, change.removed, change.added)
  Tried { attachments: change.added, stages: change.revised.stages(rig) }
}

// Fails with the first refusal that applies. The change's attachments are in order of id.
fn Edit.change(self, edit tx: Tx, animator: Animator, shot: Standing) -> Change {
  claim if succeeds {
    changes.keeps_sound(shot.attachments, result)
      and changes.is_told_exactly(shot.attachments, result)
  }

  claim if succeeds {
    every link in result.removed {
      shot.attachments.has(link) and access.may_change_work_of(animator, link.author_id)
    }
  }

  ids = ids_in(@retime, @withdraw).sorted()
  removed = authoring.find_to_change(animator, shot.attachments, ids) catch denial {
    fail refusals.with_ids(denial.failure, denial.ids)
  }

  new_frames = Map.of(@retime, retiming => (retiming.id, retiming.frames))
  var added = removed.filter_map(link => Attachment { ..link, frames: try new_frames.get(link.id) })
  first_id = shot.next_id(edit tx)
  for at, new in @publish { added.push(new.published(first_id + at, animator)) }
  changes.combine(shot.attachments, removed, added)
}
