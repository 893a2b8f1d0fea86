// Turns what an animator sends into attachments: new ones, and those that they name by id. The
// routes that change one attachment share this with the route that changes several.
import error
import json { Json }
import ./access { Animator }
import ./frames { Frames }
import ./names { Name }
import ./rigs { Attachment }

pub data NewAttachment is Json { child: Name, parent: Name, frames: Frames }

pub fn NewAttachment.published(self, id: Int, author: Animator) -> Attachment {
  Attachment { id, child: @child, parent: @parent, frames: @frames, author_id: author.account_id }
}

// Why the animator can't change the attachments with these ids.
pub data Denial { failure: error.Error, ids: List<Int> }

// The attachments with these ids, in the same order. Fails with a Denial for those that are
// unknown, or if there are none, for those that the animator may not change.
pub fn find_to_change(animator: Animator, links: [Attachment], ids: [Int]) -> List<Attachment> {
  claim if succeeds {
    every link in result {
      links.has(link) and access.may_change_work_of(animator, link.author_id)
    }
  }

  var found = List<Attachment>(), unknown = List<Int>()
  for id in ids {
    if links.first_where(link => link.id == id) is some(link) {
      found.push(link)
    } else {
      unknown.push(id)
    }
  }

  if not unknown.is_empty() { fail Denial { failure: error.not_found(), ids: unknown } }

  barred = found.filter(link => not access.may_change_work_of(animator, link.author_id))
  if not barred.is_empty() {
    failure = error.forbidden("Only its author or the staff may change an attachment.")
    fail Denial { failure, ids: barred.map(link => link.id) }
  }

  found
}
