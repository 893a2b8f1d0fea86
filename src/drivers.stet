// Follows attachments upward, to find what ultimately drives an object.
import json { Json }
import ./frames { Frame, Frames }
import ./names { Name }
import ./rigs { Attachment, Rig }

// Frames on which an object follows one chain of attachments. `through` has their ids, from the
// object's own up to the driver. An object that follows nothing is its own driver.
pub data Stretch is Json { frames: Frames, driver: Name, through: List<Int> }

// Cuts the frames wherever the object's chain changes. The work doesn't depend on how many frames
// there are.
pub fn timeline(rig: Rig, object: Name, frames: Frames) -> List<Stretch> {
  var stretches = List<Stretch>(), rest = frames
  loop {
    stretch = first_stretch(rig, object, rest)
    last = stretch.frames.last
    stretches.push(stretch)
    if last == frames.last { return stretches }
    rest = Frames(last + 1, frames.last)
  }
}

// Climbs the chain on the first of the frames, and keeps as many as that chain lasts for.
fn first_stretch(rig: Rig, object: Name, frames: Frames) -> Stretch {
  var driver = copy object, through = List<Int>(), lasting = frames
  loop {
    own = rig.with_child(driver)
    link = own.first_where(each => each.frames.has(frames.first))
      else return Stretch { frames: until_attached(own, lasting), driver, through }

    if through.size == rig.attachments.size { panic("a saved rig has no circle") }
    through.push(link.id)
    lasting = Frames(frames.first, min(lasting.last, link.frames.last))
    driver = link.parent
  }
}

// Ends the frames just before the next of these attachments begins.
fn until_attached(links: [Attachment], frames: Frames) -> Frames {
  var last = frames.last
  for link in links {
    if frames.first < link.frames.first <= last { last = link.frames.first - 1 }
  }

  Frames(frames.first, last)
}

pub data Driven is Json { object: Name, driver: Name }

// The driver of each object that the rig names, in order of name.
pub fn on_frame(rig: Rig, frame: Frame) -> List<Driven> {
  rig.objects().map(object => {
    Driven { object, driver: first_stretch(rig, object, Frames(frame, frame)).driver }
  })
}
