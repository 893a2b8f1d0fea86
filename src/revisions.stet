// Each change to a shot is a numbered revision, which the pipeline follows.
import error
import json { AsText, Json }
import sql { Row }
import server/db { Tx }
import server/http { Created }
import server/verbs { Verbs }
import ./access { Animator, Bearer, Reader }
import ./backlog
import ./changes { Cause, Revised }
import ./frames { Frames }
import ./history
import ./names { Name }
import ./plans { Stage, Step }
import ./rigs { Rig }
import ./shots
import ./stored

pub fn add_routes(edit router: http.Router<Bearer>) {
  router.query("GET /shots/:shot_id/revisions", list_revisions)
  router.stream("GET /shots/:shot_id/revisions/:number", send_plan)
  router.change_then("POST /shots/:shot_id/revisions", revise, show_revised)
  router.stream("GET /shots/:shot_id/plan", send_merged_plan)
}

// An edit has `changed`, and any other revision has `object` and `ranges`.
data Revision is Json, Row {
  number: Int,
  cause: Cause,
  object: Name?,
  ranges: AsText<List<Frames>>?,
  changed: AsText<List<Step>>?,
  author_id: Int,
  made_at: Moment,
}

fn Revision.revised(self) -> Revised {
  match (@object, @ranges, @changed) {
    (some(object), some(ranges), none) => :one(object, ranges.value)
    (none, none, some(changed)) => :several(changed.value)
    else => panic("the database allows no other kind of revision")
  }
}

type PageSize = Int where 1 <= it <= 100
data Unseen is http.Query { after: Int = 0, limit: PageSize = 100 }
data Feed is Json { items: List<Revision>, last_revision: Int }

fn list_revisions(_: Reader, edit tx: Tx, shot_id: Int, unseen: Unseen) -> Feed {
  shot = shots.find(edit tx, shot_id)
  Feed { items: find_unseen(edit tx, shot_id, unseen), last_revision: shot.last_revision }
}

fn find_unseen(edit tx: Tx, shot_id: Int, unseen: Unseen) -> List<Revision> {
  tx.all<Revision>("""
    select * from {access.revisions(shot_id)}
    where number > {unseen.after} order by number limit {unseen.limit}
    """)
}

type Ranges = List<Frames> where 1 <= it.size <= 100
data Movement is Json { object: Name, ranges: Ranges }
data RevisionKey is Json { shot_id: Int, number: Int }

fn revise(
  animator: Animator,
  edit tx: Tx,
  shot_id: Int,
  movement: Movement,
) -> http.Noted<db.NoNote, RevisionKey> {
  number = history.save_movement(edit tx, animator, shot_id, movement.object, movement.ranges)
  http.Noted { note: (), reply: RevisionKey { shot_id, number } }
}

data Plan is Json { revision: Revision, stages: List<Stage> }

// This runs after the commit, so a long plan doesn't hold up the shot's other animators.
fn show_revised(_: Animator, edit tx: Tx, key: RevisionKey) -> Created<Plan>? {
  (revision, rig) = find_with_rig(edit tx, key.shot_id, key.number)
  stages = revision.revised().stages(rig)
  Created(Plan { revision, stages })
}

fn send_plan(reader: Reader, edit out: http.Stream, shot_id: Int, number: Int) {
  (revision, rig) = db.snapshot(tx => {
    access.admit_again(edit tx, reader)
    find_with_rig(edit tx, shot_id, number)
  })

  send_stages(edit out, `"revision":` + json.encode(revision), revision.revised().stages(rig))
}

// The revisions that a merged plan covers, and the rig as the last of them left it.
data Covered { revised: List<Revised>, through: Int, rig: Rig }

fn send_merged_plan(reader: Reader, edit out: http.Stream, shot_id: Int, unseen: Unseen) {
  (last_revision, covered) = db.snapshot(tx => {
    access.admit_again(edit tx, reader)
    newest = shots.find(edit tx, shot_id).last_revision
    if not (0 <= unseen.after <= newest) {
      fail error.bad_request("`after` must be from 0 to the shot's newest revision.")
    }

    (newest, cover(edit tx, shot_id, unseen))
  })

  members = "\"through\":{covered.through},\"last_revision\":{last_revision}"
  send_stages(edit out, members, backlog.stages(covered.rig, covered.revised))
}

// Leaves out the later half of the revisions until their plan is sure to be short, or one is left.
fn cover(edit tx: Tx, shot_id: Int, unseen: Unseen) -> Covered {
  var revised = find_unseen(edit tx, shot_id, unseen).map(revision => revision.revised())
  loop {
    through = unseen.after + revised.size  // Revisions are numbered with no gaps.
    rig = stored.rig_at(edit tx, shot_id, through)
    if revised.size <= 1 or backlog.is_short(rig, revised, backlog.max_pieces) {
      return Covered { revised, through, rig }
    }

    revised.truncate(revised.size / 2)
  }
}

// Sends an object with these members and then the stages. It goes a step at a time, since a plan
// may be too long to hold in memory as JSON.
fn send_stages(edit out: http.Stream, members: Str, stages: [Stage]) {
  out.send_with(http.json(200, ""), to => {
    to.add(`{` + members + `,"stages":[`)
    for stage_at, stage in stages {
      to.add(if stage_at == 0 { "[" } else { ",[" })
      for at, step in stage {
        if at > 0 { to.add(",") }
        to.add(json.encode(step))
      }

      to.add("]")
    }

    to.add(`]}`)
  })
}

fn find_with_rig(edit tx: Tx, shot_id: Int, number: Int) -> (Revision, Rig) {
  revision = error.found(
    tx.one<Revision>("select * from {access.revisions(shot_id)} where number = {number}")
  )

  (revision, stored.rig_at(edit tx, shot_id, number))
}
