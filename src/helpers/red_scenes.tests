// The setting for accidents with files. The scenes `a` and `b` both hold "red", and a render copies
// its scene, so each frame shows what it was rendered from.
import file_details
import system { FileTime }
import server/scenarios { HostProcess, main_host, read_file, wait, write_file }
import ./machine { frames, rename, start_daemon, strip, with_machine }

pub fn with_red_scenes(scene: fn()) {
  with_machine(() => {
    for name in ["a", "b"] { write_file("scenes/{name}", "red") }
    scene()
  })
}

// Submits `walk`, and returns during its third render.
pub fn start_midway() -> HostProcess {
  daemon = start_daemon(renderer: "copy")
  _ = frames("submit walk a --frames 1-6 --by 10m")
  wait(2.5s)
  expect strip("walk") == "fwrwfw"
  daemon
}

pub fn stop(daemon: HostProcess) {
  daemon.signal(:term)
  expect daemon.wait_for_exit(10s) is not none
}

pub fn frame_file(frame: Int) -> Text { "q/frames/walk/v1/walk.{frame.zero_pad(4)}.exr" }

// What the files of walk's frames hold, in order.
pub fn pictures() -> List<Text> {
  machine.files_in("frames/walk/v1").filter_map(name => read_file("q/frames/walk/v1/{name}"))
}

// The frames of `walk` whose renders have started, in that order.
pub fn rendered() -> List<Int> {
  names = read_file("rendered") else ""
  names.lines().filter_map(name => (try name.strip_prefix("walk.")).cut('.').0.to_int())
}

// The messages of walk's notices, oldest first.
pub fn notices() -> List<Text> {
  listed = frames("notices")
  listed.lines().filter_map(line => copy line.cut_text("walk v1").1?.trim())
}

fn modified(path: Path) -> FileTime {
  found = main_host().run_function(() => file_details.metadata(path, true) catch _ { none })
  found?.modified else panic("the file is there")
}

pub fn set_modified(path: Path, time: FileTime) {
  main_host().run_function(() => {
    file_details.set_times(path, time, time) catch e { panic("its time can't be set: {e}") }
  })
}

pub fn touch(path: Path) { set_modified(path, FileTime.of(Clock.now())) }

pub type Saving = in_place | by_rename

// Gives a file these contents, and puts its modification time back.
pub fn save_over(path: Path, contents: Str, how: Saving = :in_place) {
  time = modified(path)
  written: Path = if how is :in_place { path } else { "scenes/new" }
  write_file(written.display(), contents)
  set_modified(written, time)
  if how is :by_rename { rename(written, path) }
}
