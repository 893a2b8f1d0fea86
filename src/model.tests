// A slow model of the spec, which looks at one frame at a time, and small shots to try it on. It
// shares the code's records, and none of its logic.
import ./conflicts { Conflict, Reason, Refusal }
import ./drivers { Driven, Stretch }
import ./frames { Frame, Frames }
import ./names { Name }
import ./plans { Step }
import ./rigs { Attachment }

// With so few objects and frames, generated attachments often meet.
pub type Prop = cup | hand | arm | rail | cart
pub type SmallFrame = Int where 0 <= it <= 9
pub const whole_shot = Frames { first: -1, last: 10 }

pub data Wish { child: Prop, parent: Prop, ends: (SmallFrame, SmallFrame) }

pub fn between(ends: (SmallFrame, SmallFrame)) -> Frames {
  Frames { first: min(ends.0, ends.1), last: max(ends.0, ends.1) }
}

pub fn attach(id: Int, child: Name, parent: Name, first: Frame, last: Frame) -> Attachment {
  Attachment { id, child, parent, frames: Frames { first, last }, author_id: 1 }
}

pub fn Wish.attachment(self, id: Int) -> Attachment {
  frames = between(@ends)
  attach(id, @child.name, @parent.name, frames.first, frames.last)
}

pub fn active(links: [Attachment], child: Str, frame: Int) -> Attachment? {
  links.first_where(link => link.child == child and link.frames.first <= frame <= link.frames.last)
}

// The attachments that the object follows on a frame. If they go round, it has each of them once.
pub fn chain(links: [Attachment], object: Str, frame: Int) -> List<Attachment> {
  var followed = List<Attachment>(), at: Text = object
  while active(links, at, frame) is some(link) and not followed.has(link) {
    at = link.parent
    followed.push(link)
  }

  followed
}

pub fn driver(links: [Attachment], object: Str, frame: Int) -> Text {
  if chain(links, object, frame).last() is some(link) { link.parent } else { object }
}

pub fn is_in_circle(links: [Attachment], object: Str, frame: Int) -> Bool {
  chain(links, object, frame).any(link => link.parent == object)
}

pub fn accepts(links: [Attachment], new: Attachment) -> Bool {
  for frame in new.frames.first..=new.frames.last {
    if active(links, new.child, frame) is not none { return false }
    if is_in_circle(links + [new], new.child, frame) { return false }
  }

  true
}

// Publishes each in turn, and keeps those that the spec accepts.
pub fn granted(wishes: [Wish]) -> List<Attachment> {
  var links = List<Attachment>()
  for id, wish in wishes {
    if accepts(links, wish.attachment(id)) { links.push(wish.attachment(id)) }
  }

  links
}

// Asks about each frame of the shot, and joins the neighbors that have the same answer.
pub fn runs<T: Equal + Copy + Owned>(answer_on: fn(Frame) -> T?) -> List<(Frames, T)> {
  var found = List<(Frames, T)>()
  for frame in whole_shot.first..=whole_shot.last {
    answer = answer_on(frame) else continue
    if edit found.last() is some(run) and run.0.last == frame - 1 and run.1 == answer {
      run.0 = Frames { first: run.0.first, last: frame }
    } else {
      found.push((Frames { first: frame, last: frame }, answer))
    }
  }

  found
}

pub fn refused_for(reason: Reason, found: [(Frames, List<Int>)]) -> Refusal {
  conflicts = found.map(((frames, attachment_ids)) => Conflict { frames, attachment_ids })
  Refusal { reason, conflicts }
}

pub fn refusal(links: [Attachment], new: Attachment) -> Refusal? {
  taken = runs<List<Int>>(frame => {
    _ = try active([new], new.child, frame)
    [(try active(links, new.child, frame)).id]
  })

  if not taken.is_empty() { return refused_for(:already_attached, taken) }

  closed = runs<List<Int>>(frame => {
    if not is_in_circle(links + [new], new.child, frame) { return none }
    chain(links + [new], new.child, frame)[1..].map(link => link.id)
  })

  if closed.is_empty() { none } else { refused_for(:circle, closed) }
}

// Why these attachments can't all stand, if they can't.
pub fn refusal_of_all(links: [Attachment]) -> Refusal? {
  var found = List<(Frames, List<Int>)>()
  for one in links {
    for other in links.filter(link => link.child == one.child and link.id > one.id) {
      found.append(runs<List<Int>>(frame => {
        _ = try active([one], one.child, frame)
        [one.id, (try active([other], one.child, frame)).id]
      }))
    }
  }

  reason: Reason = if found.is_empty() { :circle } else { :already_attached }
  if reason == :circle {
    for prop in Prop.all {
      found.append(runs<List<Int>>(frame => {
        if not is_in_circle(links, prop.name, frame) { return none }
        ids = chain(links, prop.name, frame).map(link => link.id)
        if ids.first() == ids.min() { ids } else { none }
      }))
    }
  }

  if found.is_empty() { return none }
  refused_for(reason, found.sorted_by(((frames, ids)) => (frames.first, ids[..])))
}

pub fn timeline(links: [Attachment], object: Str, wanted: Frames) -> List<Stretch> {
  found = runs<(Text, List<Int>)>(frame => {
    if frame < wanted.first or wanted.last < frame { return none }
    (driver(links, object, frame), chain(links, object, frame).map(link => link.id))
  })

  found.map(((frames, (top, through))) => Stretch { frames, driver: top, through })
}

pub fn on_frame(links: [Attachment], frame: Int) -> List<Driven> {
  Prop.all
    .filter(prop => links.any(link => link.child == prop.name or link.parent == prop.name))
    .sorted_by(prop => prop.name)
    .map(prop => Driven { object: prop.name, driver: driver(links, prop.name, frame) })
}

// How many attachments lead from the object up to the revised one, if it's reached on this frame.
fn distance(links: [Attachment], object: Str, revised: Str, frame: Int) -> Int? {
  if object == revised { return 0 }
  1 + (try chain(links, object, frame).find_where(link => link.parent == revised))
}

// Makes a plan from the stage, if any, that each object is in on each frame.
fn staged(stage_of: fn(Str, Frame) -> Int?) -> List<List<Step>> {
  var stages = List.filled(Prop.all.size, List<Step>())
  for prop in Prop.all.sorted_by(each => each.name) {
    for (frames, stage) in runs<Int>(frame => stage_of(prop.name, frame)) {
      stages[stage].push(Step { object: Frozen.of(prop.name), frames })
    }
  }

  stages.filter(stage => not stage.is_empty())
}

pub fn plan(links: [Attachment], revised: Str, ranges: [Frames]) -> List<List<Step>> {
  staged((object, frame) => {
    if not ranges.any(range => range.first <= frame <= range.last) { return none }
    distance(links, object, revised, frame)
  })
}

// The objects that this one follows on a frame, nearest first.
fn leaders(links: [Attachment], object: Str, frame: Int) -> List<Name> {
  chain(links, object, frame).map(link => link.parent)
}

// Each object whose own parent differs, with those frames.
pub fn changed(before: [Attachment], after: [Attachment]) -> List<Step> {
  staged((object, frame) => {
    if leaders(before, object, frame).first() == leaders(after, object, frame).first() {
      return none
    }

    0
  }).flat_map(stage => stage)
}

// The plan for a change of attachments. It isn't told what the change was, and goes only by whose
// chain differs. An object waits one stage for each of its leaders that's stale too.
pub fn plan_between(before: [Attachment], after: [Attachment]) -> List<List<Step>> {
  staged((object, frame) => {
    if not is_stale(before, after, object, frame) { return none }
    leaders(after, object, frame).count(leader => is_stale(before, after, leader, frame))
  })
}

fn is_stale(before: [Attachment], after: [Attachment], object: Str, frame: Int) -> Bool {
  leaders(before, object, frame) != leaders(after, object, frame)
}

// All the work of these plans. An object waits one stage for each of its leaders that has work too.
pub fn merged_plan(plans: [List<List<Step>>], links: [Attachment]) -> List<List<Step>> {
  work = plans.flat_map(stages => stages.flat_map(stage => stage))
  staged((object, frame) => {
    if not has_work(work, object, frame) { return none }
    leaders(links, object, frame).count(leader => has_work(work, leader, frame))
  })
}

fn has_work(steps: [Step], object: Str, frame: Int) -> Bool {
  steps.any(step => step.object.value == object and step.frames.first <= frame <= step.frames.last)
}
