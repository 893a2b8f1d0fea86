// The routes that say what drives what: one object over many frames, or every object on one frame.
import error
import json { Json }
import server/db { Tx }
import server/http
import server/verbs { Verbs }
import ./access { Bearer, Reader }
import ./drivers { Driven, Stretch }
import ./frames { Frame, Frames }
import ./names { Name }
import ./shots
import ./stored

pub fn add_routes(edit router: http.Router<Bearer>) {
  router.query("GET /shots/:shot_id/drivers", show_timeline)
  router.query("GET /shots/:shot_id/frames/:frame", show_frame)
}

// The object is in the query and not the path, since a name may have slashes and dots.
data Wanted is http.Query { object: Name, first: Frame, last: Frame }
data Timeline is Json { revision: Int, stretches: List<Stretch> }

fn show_timeline(_: Reader, edit tx: Tx, shot_id: Int, wanted: Wanted) -> Timeline {
  if wanted.last < wanted.first {
    fail error.bad_request("The frames can't end before they begin.")
  }

  revision = shots.find(edit tx, shot_id).last_revision
  rig = stored.current_rig(edit tx, shot_id)
  stretches = drivers.timeline(rig, wanted.object, Frames(wanted.first, wanted.last))
  Timeline { revision, stretches }
}

data FrameView is Json { revision: Int, objects: List<Driven> }

fn show_frame(_: Reader, edit tx: Tx, shot_id: Int, frame: Frame) -> FrameView {
  revision = shots.find(edit tx, shot_id).last_revision
  FrameView { revision, objects: drivers.on_frame(stored.current_rig(edit tx, shot_id), frame) }
}
