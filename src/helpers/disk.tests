// Looks at the simulated machine's files, and changes them as an animator would.
import file_details
import io
import system { FileTime }
import server/scenarios { main_host, write_file }

// The names in a folder of the queue's.
pub fn files_in(folder: Str) -> List<Text> {
  prefix = "q/{folder}/"
  paths = main_host().edit_disk(disk => disk.files.keys())
  paths.filter_map(path => copy path.strip_prefix(prefix)).sorted()
}

pub fn frame_file(frame: Int) -> Text { "q/frames/walk/v1/walk.{frame.zero_pad(4)}.exr" }

// What the files of walk's frames hold, in order. `files_in` would miss any that a reel has linked.
pub fn pictures() -> List<Text> {
  main_host().run_function(() => {
    folder: Path = "q/frames/walk/v1"
    {
      if not io.exists(folder) { return [] }
      io.list_names(folder).map(name => io.read_text("{folder}/{name}"))
    } catch e {
      panic("they can't be read: {e}")
    }
  })
}

pub fn rename(from: Path, to: Path) {
  main_host().run_function(() => io.rename(from, to) catch e { panic("it can't be renamed: {e}") })
}

// Writes a file as a disk that counts in whole seconds would. The daemon then takes a second or two
// to read it, which no size would make it do here.
pub fn write_coarsely(path: Path, contents: Str) {
  // Setting an entry of `files` only gives a time to a new file.
  main_host().run_function(() => io.remove(path) catch e { panic("it can't be removed: {e}") })
  nanos = Clock.now().seconds() * 1_000_000_000
  main_host().edit_disk(disk => {
    disk.time = nanos
    disk.files[path.display()] = copy contents.bytes
  })
}

fn modified(path: Path) -> FileTime {
  found = main_host().run_function(() => file_details.metadata(path, true) catch _ { none })
  found?.modified else panic("the file is there")
}

pub fn set_modified(path: Path, time: FileTime) {
  main_host().run_function(() => {
    file_details.set_times(path, time, time) catch e { panic("its time can't be set: {e}") }
  })
}

pub fn touch(path: Path) { set_modified(path, FileTime.of(Clock.now())) }

pub type Saving = in_place | by_rename

// Gives a file these contents, and puts its modification time back.
pub fn save_over(path: Path, contents: Str, how: Saving = :in_place) {
  time = modified(path)
  written: Path = if how is :in_place { path } else { "scenes/new" }
  write_file(written.display(), contents)
  set_modified(written, time)
  if how is :by_rename { rename(written, path) }
}
