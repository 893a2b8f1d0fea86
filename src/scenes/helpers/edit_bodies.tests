// Builds and sends edits, and reads the attachments in their replies.
import json { Json }
import server/scenarios { Reply, TestClient }
import /src/frames { Frame, Frames }
import /src/names { Name }
import /src/rigs { Attachment }

pub data NewLink { child: Name, parent: Name, frames: Frames }
pub data Retiming { id: Int, frames: Frames }

pub data Edit is Json {
  publish: List<NewLink> = [],
  retime: List<Retiming> = [],
  withdraw: List<Int> = [],
  dry_run: Bool = false,
}

pub fn Edit.send(self, client: TestClient, shot: Str) -> Reply {
  client.post("{shot}/edits", json.encode(self))
}

pub fn Edit.dry(self) -> Edit { Edit { ..self, dry_run: true } }

pub fn hold(child: Name, parent: Name, first: Frame, last: Frame) -> NewLink {
  NewLink { child, parent, frames: Frames(first, last) }
}

pub fn shift(id: Int, first: Frame, last: Frame) -> Retiming {
  Retiming { id, frames: Frames(first, last) }
}

// Attachments that get in nothing's way.
pub fn beads(first: Int, count: Size) -> List<NewLink> {
  List.filled_by(count, at => hold("bead {first + at}", "string", 1, 9))
}

// A line such as "1 cup 1-50, 3 spoon 40-70".
pub fn attachments_in(reply: Reply) -> Text {
  json.decode<List<Attachment>>(reply.json_at("attachments"))
    .map(link => "{link.id} {link.child} {link.frames.first}-{link.frames.last}")
    .join(", ")
}
