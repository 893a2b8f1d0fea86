// Follows attachments upward, to find what ultimately drives an object.
import json { Json }
import ./frames { Frame, Frames }
import ./meaning { follows, is_active, is_named, is_path, is_sound, ultimately_drives }
import ./names { Name }
import ./rigs { Attachment, Rig }

// Frames on which an object follows one chain of attachments. `through` has their ids, from the
// object's own up to the driver. An object that follows nothing is its own driver.
pub data Stretch is Json { frames: Frames, driver: Name, through: List<Int> }

pub spec fn names_driver(stretch: Stretch, links: [Attachment], object: Str) -> Bool {
  every frame: Frame {
    if stretch.frames.has(frame) {
      ultimately_drives(links, stretch.driver, object, frame)
        and is_path(links, stretch.through, object, stretch.driver, frame)
    }
  }
}

// Cuts the frames wherever the object's chain changes. The work doesn't depend on how many frames
// there are.
pub fn timeline(rig: Rig, object: Name, frames: Frames) -> List<Stretch> {
  claim terminates
  claim never panics except [rigs.give_up]
  claim every frame: Frame {
    frames.has(frame) == any stretch in result { stretch.frames.has(frame) }
  }

  claim every stretch in result { names_driver(stretch, rig.attachments, object) }

  // They're in order, and no frame is in two.
  claim every at in 1..result.size { result[at].frames.first == result[at - 1].frames.last + 1 }

  var stretches = List<Stretch>(), rest = frames
  loop {
    decreases frames.last - rest.first
    invariant frames.first <= rest.first and rest.last == frames.last
    invariant if stretches.last() is some(previous) { rest.first == previous.frames.last + 1 }
    invariant every frame: Frame {
      (frames.first <= frame < rest.first) == any stretch in stretches { stretch.frames.has(frame) }
    }

    stretch = first_stretch(rig, object, rest)
    last = stretch.frames.last
    stretches.push(stretch)
    if last == frames.last { return stretches }
    rest = Frames(last + 1, frames.last)
  }
}

// Climbs the chain on the first of the frames, and keeps as many as that chain lasts for.
fn first_stretch(rig: Rig, object: Name, frames: Frames) -> Stretch {
  claim result.frames.first == frames.first and result.frames.last <= frames.last
  claim names_driver(result, rig.attachments, object)

  var driver = copy object, through = List<Int>(), lasting = frames
  loop {
    decreases rig.attachments.size - through.size

    // `through` is as long as a real chain, so it can only outgrow the rig by going round.
    invariant follows(rig.attachments, object, driver, frames.first, through.size)
    invariant lasting.first == frames.first and lasting.last <= frames.last
    invariant every frame: Frame {
      if lasting.has(frame) { meaning.moves_with(rig.attachments, object, driver, frame) }
    }

    invariant every frame: Frame {
      if lasting.has(frame) { is_path(rig.attachments, through, object, driver, frame) }
    }

    own = rig.with_child(driver)
    link = own.first_where(each => each.frames.has(frames.first))
      else return Stretch { frames: until_attached(own, lasting), driver, through }

    proof meaning.chains_join(
      rig.attachments,
      object,
      driver,
      link.parent,
      frames.first,
      through.size,
      1,
    )
    if through.size == rig.attachments.size {
      proof if is_sound(rig.attachments) {
        meaning.chain_is_short(rig.attachments, object, link.parent, frames.first, through.size + 1)
      }

      rigs.give_up(rig)
    }

    through.push(link.id)
    lasting = Frames(frames.first, min(lasting.last, link.frames.last))
    prove every frame: Frame {
      if lasting.has(frame) {
        meaning.moves_with(rig.attachments, object, link.parent, frame)
      }
    } by {
      meaning.moves_with_parent(rig.attachments, object, link, frame)
    }

    driver = link.parent
  }
}

// Ends the frames just before the next of these attachments begins.
fn until_attached(links: [Attachment], frames: Frames) -> Frames {
  claim result.first == frames.first and result.last <= frames.last
  claim every link in links {
    link.frames.first <= result.first or result.last < link.frames.first
  }

  var last = frames.last
  for link in links {
    if frames.first < link.frames.first <= last { last = link.frames.first - 1 }
  }

  Frames(frames.first, last)
}

pub data Driven is Json { object: Name, driver: Name }

// The driver of each object that the rig names, in order of name.
pub fn on_frame(rig: Rig, frame: Frame) -> List<Driven> {
  claim terminates
  claim never panics except [rigs.give_up]
  claim every each in result {
    ultimately_drives(rig.attachments, each.driver, each.object, frame)
  }

  claim every object: Name {
    (any each in result { each.object == object }) == is_named(rig.attachments, object)
  }

  claim result.all_distinct(each => each.object)

  rig.objects().map(object => {
    Driven { object, driver: first_stretch(rig, object, Frames(frame, frame)).driver }
  })
}
