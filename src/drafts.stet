// Owns drafts/ in the queue's folder. Each render and each reel is written in a folder of its own
// there, until a rename puts it in place.
import codec
import error
import io
import ./reel_files

fn folder_in(top: Path) -> Path { "{top}/drafts" }

// Fails if `clear` would remove anything but an empty folder. In a folder that has never held a
// queue, that would be someone else's.
pub fn check_unused(top: Path) {
  found = io.stat_no_follow(folder_in(top)) else return
  if found.kind is :folder and io.list_names(folder_in(top)).is_empty() { return }
  fail error.other("a new queue would delete {folder_in(top).display()}, so move that away first")
}

// Returns an empty folder for one draft.
pub fn make_folder(top: Path) -> Path {
  // The name is random, since a killed daemon's render may still be writing its own draft.
  folder: Path = "{folder_in(top)}/{codec.hex(Random.bytes(16))}"
  io.make_folders(folder, durable: false)
  folder
}

// A reel that's withdrawn is renamed back to a draft. Until this is done for its name, a power cut
// could give that draft its vN folder back while it's being removed.
pub fn settle_withdrawals(top: Path, names: [Text]) {
  io.sync(folder_in(top))
  for name in names { io.sync(reel_files.versions_folder(top, name)) }
}

// Removes all the drafts, so it's only for a daemon that's starting and has the journal's lock. Any
// of them may be a reel that the last daemon withdrew.
pub fn clear(top: Path) {
  settle_withdrawals(top, reel_files.reel_names(top)) catch e {
    if e.reason is not :missing | :not_folder | :denied { fail e }
  }

  io.remove_tree(folder_in(top))
}
