// Tells whether a file has been touched, without reading it.
import file_details
import io
import system { FileTime }

// A program can put `modified` back, but that moves `changed` on, as every other write does.
pub data Mark { device: Int, inode: Int, size: Int, modified: FileTime, changed: FileTime }

pub fn Mark.of(file: io.File) -> Mark {
  found = file_details.metadata_of(file)
  Mark {
    device: found.device,
    inode: found.inode,
    size: found.size,
    modified: found.modified,
    changed: found.changed,
  }
}

// Two writes in one tick of the disk's clock leave the same mark. So a mark only stands for
// contents that were read after its tick, which ends in this long.
pub fn Mark.time_to_settle(self, now: Moment) -> Duration {
  tick = if @changed.subsecond_nanos == 0 { 2s } else { 20ms }  // Some disks count in seconds.
  age = max(now - @changed.moment(), 0s)                        // The clock may have been set back.
  max(tick - age, 0s)
}
