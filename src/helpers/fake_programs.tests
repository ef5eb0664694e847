// The render and notify commands of the simulated machine, and what they've been given.
import io
import sockets
import tasks
import time
import unix
import server/scenarios { read_file }

// A scene's file says how long each frame takes, and may then say what goes wrong with one of
// them, and which, if it isn't frame 2, or "all". The renderer writes half of the frame when it
// starts, and the rest when it's done.
fn render() -> u8 {
  [scene, frame, output] = Env.args() else return 2
  text = io.read_text("{scene}")
  words = text.words().list()
  troubled = words.get(2) else "2"
  trouble = if frame == troubled or troubled == "all" { words.get(1) else "" } else { "" }
  _ = Fs.write("{output}", "half")
  if trouble == "signs" { _ = Fs.write("pid", "{Process.pid()}") }
  _ = tasks.sleep(match trouble {
    "hangs" => forever
    "drags" => 10m
    else => time.parse_duration(words.first() else "") else 0s
  })

  match trouble {
    "crashes" => return 7
    "quits" => return 3
    "empty" => { _ = Fs.write("{output}", "") }
    "missing" => io.remove("{output}")
    else => if Fs.write("{output}", "frame {frame} of {text}") is not :done { return 1 }
  }

  0
}

// Adds the name of a render's output to the file "rendered".
fn note_render() {
  [_, _, output] = Env.args() else return
  io.append_lines("rendered", "{"{output}".cut_last('/').1 else ""}\n")
}

// A renderer that copies its scene to its output, between two waits.
fn copy_scene(before: Duration, after: Duration) -> u8 {
  [scene, _, output] = Env.args() else return 2
  note_render()
  _ = tasks.sleep(before)
  if Fs.write("{output}", io.read("{scene}")) is not :done { return 1 }
  _ = tasks.sleep(after)
  0
}

// A renderer that writes its frame's number at once. Its scene says how long it then takes, and
// may name frames that go wrong, as in "2s fail:1 hang:3".
fn write_number() -> u8 {
  [scene, frame, output] = Env.args() else return 2
  note_render()
  text = io.read_text("{scene}")
  if Fs.write("{output}", "{frame}") is not :done or text.words().has("fail:{frame}") { return 1 }
  length = time.parse_duration(text.words().first() else "") else 0s
  _ = tasks.sleep(if text.words().has("hang:{frame}") { forever } else { length })
  0
}

// Adds a line to the file "mailbox", unless there's a file "mail-is-down". It hangs on any
// notice about a shot whose name begins with "stuck".
fn send_mail() -> u8 {
  [user, message] = Env.args() else return 2
  if "{message}".starts_with("stuck") { _ = tasks.sleep(forever) }
  if io.exists("mail-is-down") { return 1 }
  io.append_lines("mailbox", "to {user}: {message}\n")
  0
}

pub fn run_other_program(name: Str) -> u8 {
  match name {
    "mail" => send_mail()
    "copy" => copy_scene(0s, 1s)
    "slow-copy" => copy_scene(2s, 2s)
    "number" => write_number()
    "stubborn" => sockets.receive_signals([:term], _ => write_number())
    else => render()
  } catch _ {
    1
  }
}

// The names of the files whose renders have started, in that order.
pub fn rendered_files() -> List<Text> {
  names = read_file("rendered") else ""
  names.lines().map(name => Text(name))
}

// The frames of `walk` among those.
pub fn rendered() -> List<Int> {
  rendered_files().filter_map(name => (try name.strip_prefix("walk.")).cut('.').0.to_int())
}

// What the notify command has been given, oldest first.
pub fn mail() -> List<Text> {
  mailbox = read_file("mailbox") else ""
  mailbox.lines().map(line => copy line.trim_prefix("to root: "))
}
