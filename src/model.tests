// A slow model of the spec, which looks at one frame at a time, and small shots to try it on. It
// shares the code's records, and none of its logic.
import ./frames { Frame, Frames }
import ./names { Name }
import ./plans { Step }
import ./rigs { Attachment }

// With so few objects and frames, generated attachments often meet.
pub type Prop = cup | hand | arm | rail | cart
pub type SmallFrame = Int where 0 <= it <= 9
pub const whole_shot = Frames { first: -1, last: 10 }

pub data Wish { child: Prop, parent: Prop, ends: (SmallFrame, SmallFrame) }

pub fn between(ends: (SmallFrame, SmallFrame)) -> Frames {
  Frames { first: min(ends.0, ends.1), last: max(ends.0, ends.1) }
}

pub fn attach(id: Int, child: Name, parent: Name, first: Frame, last: Frame) -> Attachment {
  Attachment { id, child, parent, frames: Frames { first, last }, author_id: 1 }
}

pub fn Wish.attachment(self, id: Int) -> Attachment {
  frames = between(@ends)
  attach(id, @child.name, @parent.name, frames.first, frames.last)
}

pub fn active(links: [Attachment], child: Str, frame: Int) -> Attachment? {
  links.first_where(link => link.child == child and link.frames.first <= frame <= link.frames.last)
}

// The attachments that the object follows on a frame. If they go round, it has each of them once.
pub fn chain(links: [Attachment], object: Str, frame: Int) -> List<Attachment> {
  var followed = List<Attachment>(), at: Text = object
  while active(links, at, frame) is some(link) and not followed.has(link) {
    at = link.parent
    followed.push(link)
  }

  followed
}

pub fn driver(links: [Attachment], object: Str, frame: Int) -> Text {
  if chain(links, object, frame).last() is some(link) { link.parent } else { object }
}

pub fn is_in_circle(links: [Attachment], object: Str, frame: Int) -> Bool {
  chain(links, object, frame).any(link => link.parent == object)
}

pub fn accepts(links: [Attachment], new: Attachment) -> Bool {
  for frame in new.frames.first..=new.frames.last {
    if active(links, new.child, frame) is not none { return false }
    if is_in_circle(links + [new], new.child, frame) { return false }
  }

  true
}

// Publishes each in turn, and keeps those that the spec accepts.
pub fn granted(wishes: [Wish]) -> List<Attachment> {
  var links = List<Attachment>()
  for id, wish in wishes {
    if accepts(links, wish.attachment(id)) { links.push(wish.attachment(id)) }
  }

  links
}

// Asks about each frame of the shot, and joins the neighbors that have the same answer.
pub fn runs<T: Equal + Copy + Owned>(answer_on: fn(Frame) -> T?) -> List<(Frames, T)> {
  var found = List<(Frames, T)>()
  for frame in whole_shot.first..=whole_shot.last {
    answer = answer_on(frame) else continue
    if edit found.last() is some(run) and run.0.last == frame - 1 and run.1 == answer {
      run.0 = Frames { first: run.0.first, last: frame }
    } else {
      found.push((Frames { first: frame, last: frame }, answer))
    }
  }

  found
}

// How many attachments lead from the object up to the revised one, if it's reached on this frame.
fn distance(links: [Attachment], object: Str, revised: Str, frame: Int) -> Int? {
  if object == revised { return 0 }
  1 + (try chain(links, object, frame).find_where(link => link.parent == revised))
}

pub fn plan(links: [Attachment], revised: Str, ranges: [Frames]) -> List<List<Step>> {
  var stages = List.filled(Prop.all.size, List<Step>())
  for prop in Prop.all.sorted_by(each => each.name) {
    reached = runs<Int>(frame => {
      if not ranges.any(range => range.first <= frame <= range.last) { return none }
      distance(links, prop.name, revised, frame)
    })

    for (frames, stage) in reached { stages[stage].push(Step { object: prop.name, frames }) }
  }

  stages.filter(stage => not stage.is_empty())
}

// Each frame on which just one of an attachment's two versions is active.
pub fn switched(before: Attachment, after: Attachment) -> List<Frames> {
  var found = List<Frames>()
  for frame in whole_shot.first..=whole_shot.last {
    versions = [before, after].count(link => link.frames.first <= frame <= link.frames.last)
    if versions == 1 { found.push(Frames { first: frame, last: frame }) }
  }

  found
}
