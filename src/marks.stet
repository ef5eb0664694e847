// Tells whether a file has been touched, without reading it.
import file_details
import io
import system { FileTime }

// A program can put `modified` back, but that moves `changed` on, as every other write does.
pub data Mark { device: Int, inode: Int, size: Int, modified: FileTime, changed: FileTime }

pub fn Mark.of(file: io.File) -> Mark {
  found = file_details.metadata_of(file)
  Mark {
    device: found.device,
    inode: found.inode,
    size: found.size,
    modified: found.modified,
    changed: found.changed,
  }
}

// Two writes in one tick of the disk's clock leave the same mark. So a mark only stands for
// contents that were read after its tick, which ends in this long.
pub fn Mark.time_to_settle(self, now: Moment) -> Duration {
  tick = if @changed.subsecond_nanos == 0 { 2s } else { 20ms }  // Some disks count in seconds.
  age = max(now - @changed.moment(), 0s)                        // The clock may have been set back.
  max(tick - age, 0s)
}

// A file, and the way to it. Its name can be led to another file and back without touching it.
pub data Sighting { mark: Mark, route: List<Step> }

// A folder or a link on that way.
pub type Step { changed: FileTime, may_have_moved: Bool }

// Saving a file in a folder sets both of the folder's times, but renaming the folder sets only one.
pub fn Step.at(path: Path, follow: Bool) -> Step {
  found = file_details.metadata(path, follow) else fail io.error(path, :missing)
  Step {
    changed: found.changed,
    may_have_moved: found.kind is not :folder or found.changed != found.modified,
  }
}

// Whether the same name has led to the same contents ever since.
pub fn Sighting.is_undisturbed_since(self, earlier: Sighting) -> Bool {
  claim if result { @mark == earlier.mark }

  // A move changes both what's moved and the folder that it's in.
  var has_folder_changed = false
  for at, step in @route {
    has_changed = step.changed != earlier.route[at].changed
    if has_changed and has_folder_changed and step.may_have_moved { return false }
    has_folder_changed = has_changed
  }

  @mark == earlier.mark
}
