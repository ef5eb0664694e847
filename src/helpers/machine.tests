// A simulated machine with the program and a renderer on it. Its clock starts at 09:00 UTC on
// 2027-03-01.
import io
import net
import sockets
import system
import tasks
import time
import unix
import server/scenarios { HostProcess, becomes_true, run_command, start_command }
import ../main

pub const serve_arguments = "serve --render render --scenes scenes"

// A scene's file says how long each frame takes, and may then say what goes wrong with one of
// them, and which, if it isn't frame 2, or "all". The renderer writes half of the frame when it
// starts, and the rest when it's done.
fn render() -> u8 {
  [scene, frame, output] = Env.args() else return 2
  text = io.read_text("{scene}")
  words = text.words().list()
  troubled = words.get(2) else "2"
  trouble = if frame == troubled or troubled == "all" { words.get(1) else "" } else { "" }
  _ = Fs.write("{output}", "half")
  if trouble == "signs" { _ = Fs.write("pid", "{Process.pid()}") }
  _ = tasks.sleep(match trouble {
    "hangs" => forever
    "drags" => 10m
    else => time.parse_duration(words.first() else "") else 0s
  })

  match trouble {
    "crashes" => return 7
    "quits" => return 3
    "empty" => { _ = Fs.write("{output}", "") }
    "missing" => io.remove("{output}")
    else => if Fs.write("{output}", "frame {frame} of {text}") is not :done { return 1 }
  }

  0
}

// Adds the name of a render's output to the file "rendered".
fn note_render() {
  [_, _, output] = Env.args() else return
  io.append_lines("rendered", "{"{output}".cut_last('/').1 else ""}\n")
}

// A renderer that copies its scene to its output, between two waits.
fn copy_scene(before: Duration, after: Duration) -> u8 {
  [scene, _, output] = Env.args() else return 2
  note_render()
  _ = tasks.sleep(before)
  if Fs.write("{output}", io.read("{scene}")) is not :done { return 1 }
  _ = tasks.sleep(after)
  0
}

// A renderer that writes its frame's number at once. Its scene says how long it then takes, and
// may name frames that go wrong, as in "2s fail:1 hang:3".
fn write_number() -> u8 {
  [scene, frame, output] = Env.args() else return 2
  note_render()
  text = io.read_text("{scene}")
  if Fs.write("{output}", "{frame}") is not :done or text.words().has("fail:{frame}") { return 1 }
  length = time.parse_duration(text.words().first() else "") else 0s
  _ = tasks.sleep(if text.words().has("hang:{frame}") { forever } else { length })
  0
}

// Adds a line to the file "mailbox", unless there's a file "mail-is-down". It hangs on any
// notice about a shot whose name begins with "stuck".
fn mail() -> u8 {
  [user, message] = Env.args() else return 2
  if "{message}".starts_with("stuck") { _ = tasks.sleep(forever) }
  if io.exists("mail-is-down") { return 1 }
  io.append_lines("mailbox", "to {user}: {message}\n")
  0
}

pub fn run_other_program(name: Str) -> u8 {
  match name {
    "mail" => mail()
    "copy" => copy_scene(0s, 1s)
    "slow-copy" => copy_scene(2s, 2s)
    "number" => write_number()
    "stubborn" => sockets.receive_signals([:term], _ => write_number())
    else => render()
  } catch _ {
    1
  }
}

pub fn with_machine(scene: fn()) {
  files: [(Str, [u8])] = [("/etc/passwd", "root:x:0:0::/root:/bin/sh\n"), ("scenes/a.scene", "1m")]
  scenarios.run(
    main.main,
    autostart: false,
    settings: ["FRAMES_QUEUE=q"],
    files: files,
    other_programs: run_other_program,
    scene,
  )
}

pub fn start_daemon(options: Str = "", renderer: Str = "render") -> HostProcess {
  process = start_command("serve --render {renderer} --scenes scenes {options}")
  expect becomes_true(10s, () => process.stderr().contains("listening"))
  process
}

// Returns what a command prints, and expects it to succeed.
pub fn frames(arguments: Str) -> Text {
  outcome = run_command(arguments)
  expect outcome.stderr == "" and outcome.exit_code == 0
  outcome.stdout
}

// Sends text straight to the socket, and returns all that comes back.
pub fn send_raw(pieces: [Text], then_closes: Bool = false) -> Text {
  scenarios.main_host().run_function(() => {
    var received = List<u8>()
    {
      connection = net.connect_at("q/socket")
      for piece in pieces {
        connection.add(piece)
        _ = tasks.sleep(1s)
      }

      if then_closes { Net.shutdown(connection) }
      while connection.next() is some(bytes) { received.append(bytes) }
    } catch e {
      panic("the connection failed: {e}")
    }

    received.utf8_lossy()
  })
}

// A letter for each frame that `status` lists, where x is a failed one.
pub fn strip(shot: Str) -> Text { letters_of(frames("status {shot}")) }

pub fn letters_of(listing: Str) -> Text {
  var letters = ""
  for line in listing.lines() {
    [number, status, ..] = line.words().list() else continue
    if number.to_int() is none { continue }
    letters += if status == "failed" { "x" } else { status[..1] }
  }

  letters
}

// The names in a folder of the queue's.
pub fn files_in(folder: Str) -> List<Text> {
  prefix = "q/{folder}/"
  paths = scenarios.main_host().edit_disk(disk => disk.files.keys())
  paths.filter_map(path => copy path.strip_prefix(prefix)).sorted()
}

pub fn rename(from: Path, to: Path) {
  scenarios.main_host()
    .run_function(() => io.rename(from, to) catch e { panic("it can't be renamed: {e}") })
}

// Writes a file as a disk that counts in whole seconds would. The daemon then takes a second or two
// to read it, which no size would make it do here.
pub fn write_coarsely(path: Path, contents: Str) {
  // Setting an entry of `files` only gives a time to a new file.
  scenarios.main_host()
    .run_function(() => io.remove(path) catch e { panic("it can't be removed: {e}") })
  nanos = Clock.now().seconds() * 1_000_000_000
  scenarios.main_host().edit_disk(disk => {
    disk.time = nanos
    disk.files[path.display()] = copy contents.bytes
  })
}
