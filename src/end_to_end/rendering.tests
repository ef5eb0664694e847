// Scenes in which the daemon renders frames.
import exec { Script }
import unix
import server/scenarios { read_file, wait, write_file }
import ../helpers/disk { files_in, rename }
import ../helpers/machine { frames, start_daemon, stop_daemon, with_machine }
import ../helpers/printed { strip }

with scenarios

test "widely spaced frames come first, and a frame only gets its name when it's whole" {
  with_machine(() => {
    _ = start_daemon("--workers 2 --extension png")
    _ = frames("submit a a.scene --frames 1-9 --by 8h")
    wait(90s)
    expect strip("a") == "fwrwrwwwf"
    expect frames("status a").contains("\n1  finished  1m00s\n2  waiting   about 1m00s\n")
    expect files_in("frames/a/v1") == ["a.0001.png", "a.0009.png"]
    wait(4m)
    expect strip("a") == "fffffffff" and files_in("drafts").is_empty()
    expect read_file("q/frames/a/v1/a.0002.png") == "frame 2 of 1m"
  })
}

test "frame numbers can have one to nine digits, and a scene's name a space and a dash" {
  with_machine(() => {
    for scene in ["s", "seq 1/-a"] { write_file("scenes/{scene}", "0s") }
    _ = start_daemon()
    _ = frames("submit zero s --frames 0 --by 1h")
    _ = frames("submit last s --frames 999999999 --by 1h")
    _ = frames(`submit walk "seq 1/-a" --frames 9999-10000 --by 1h`)
    wait(2s)
    expect ["zero", "last", "walk"].map(shot => strip(shot)) == ["f", "f", "ff"]
    expect files_in("frames") == [
      "last/v1/last.999999999.exr",
      "walk/v1/walk.10000.exr",
      "walk/v1/walk.9999.exr",
      "zero/v1/zero.0000.exr",
    ]
  })
}

table Trouble | message: Str {
  crashes     | "exited with 7"
  hangs       | "took too long"
  empty       | "wrote no frame"
  missing     | "wrote no frame"
}

test "a frame that goes wrong fails, leaves no file and doesn't hold up the rest" {
  trouble = each(Trouble.all)
  with_machine(() => {
    write_file("scenes/bad.scene", "1s {trouble.name}")
    _ = start_daemon("--timeout 10s")
    _ = frames("submit a bad.scene --frames 1-4 --by 8h")
    wait(30s)
    expect strip("a") == "fxff" and frames("status a").contains(trouble.message)
    expect files_in("frames/a/v1") == ["a.0001.exr", "a.0003.exr", "a.0004.exr"]
  })
}

test "a new version stops the old one's render, and starts from nothing" {
  with_machine(() => {
    write_file("scenes/new.scene", "5s")
    _ = start_daemon()
    _ = frames("submit a a.scene --frames 1-3 --by 8h")
    wait(90s)
    _ = frames("submit a new.scene --frames 1-3 --by 8h")
    wait(1s)
    expect strip("a") == "rww"
    wait(1m)
    expect strip("a") == "fff" and files_in("frames/a/v1") == ["a.0001.exr"]
    expect read_file("q/frames/a/v2/a.0003.exr") == "frame 3 of 5s"
  })
}

test "a frame that was running when the daemon stopped is rendered again" {
  signal = each(unix.SignalKind.term, unix.SignalKind.kill)
  with_machine(() => {
    first = start_daemon()
    _ = frames("submit a a.scene --frames 1-3 --by 8h")
    wait(90s)
    stop_daemon(first, signal)
    _ = start_daemon()
    wait(1s)
    expect strip("a") == "fwr" and files_in("drafts").size == 1
    wait(3m)
    expect strip("a") == "fff"
  })
}

test "a full disk only fails the frame that was being written" {
  with_machine(() => {
    _ = start_daemon()
    _ = frames("submit a a.scene --frames 1-3 --by 8h")
    wait(1s)
    scenarios.set_disk_fault(:full)
    wait(5m)
    scenarios.set_disk_fault(:ok)
    wait(4m)
    expect strip("a") == "xff"
  })
}

test "no frame finishes once its scene has been saved over or removed" {
  is_removed = each(false, true)
  with_machine(() => {
    write_file("scenes/other.scene", "1m")
    _ = start_daemon()
    _ = frames("submit a a.scene --frames 1-3 --by 8h")
    wait(90s)
    if is_removed {
      scenarios.remove_file("scenes/a.scene")
    } else {
      write_file("scenes/a.scene", "2m")
    }

    wait(if is_removed { 6m } else { 1m })
    expect strip("a") == "fxx" and files_in("frames/a/v1") == ["a.0001.exr"]
    expect frames("status a").contains(if is_removed { "can't be read" } else { "has changed" })
  })
}

test "a scene has to exist when it's submitted" {
  with_machine(() => {
    _ = start_daemon()
    expect scenarios.run_command("submit a typo.scene --frames 1 --by 8h").stderr
      == "frames: the scene typo.scene can't be read: no such file or folder\n"
  })
}

test "a short night leaves the less important shot with evenly spaced frames" {
  with_machine(() => {
    _ = start_daemon()
    _ = frames("submit crowd a.scene --frames 1-13 --by 10m --priority 10")
    _ = frames("submit hero a.scene --frames 1-4 --by 10m --priority 90")
    wait(10m)
    expect strip("hero") == "ffff" and strip("crowd") == "fsssfsssfsssf"
    expect frames("status").contains("9        every fourth frame\n")
    expect frames("notices") == """
      2027-03-01 09:02  crowd v1  thinned to every fourth frame, which should be done by the deadline

      """
  })
}

test "a notice is sent once, after the mail has been down and the daemon restarted" {
  with_machine(() => {
    write_file("mail-is-down", "")
    _ = start_daemon("--notify mail")
    _ = frames("submit a a.scene --frames 1-8 --by 6m")
    wait(3m)
    scenarios.power_loss()
    _ = start_daemon("--notify mail")
    wait(1m)
    expect read_file("mailbox") is none
    scenarios.remove_file("mail-is-down")
    wait(6m)
    scenarios.power_loss()
    _ = start_daemon("--notify mail")
    wait(1m)
    expect read_file("mailbox")
      == "to root: a v1: thinned to every second frame, which should be done by the deadline\n"
  })
}

test "an amended shot keeps its frames, and gets the ones that were skipped" {
  amendment = each("--by 1h", "--every-frame")
  with_machine(() => {
    _ = start_daemon()
    _ = frames("submit a a.scene --frames 1-8 --by 6m")
    wait(7m)
    expect strip("a") == "fsfsfsfs"
    _ = frames("amend a {amendment}")
    wait(90s)
    expect strip("a") == "fffrfwfw"
  })
}

test "retry renders just the failed frames" {
  with_machine(() => {
    write_file("scenes/bad.scene", "1m crashes")
    _ = start_daemon()
    _ = frames("submit a bad.scene --frames 1-3 --by 8h")
    wait(4m)
    _ = frames("retry a")
    wait(1s)
    expect strip("a") == "frf"
  })
}

test "a removed shot stops rendering, and its version is never used again" {
  with_machine(() => {
    _ = start_daemon()
    _ = frames("submit a a.scene --frames 1-3 --by 8h")
    wait(90s)
    _ = frames("remove a")
    wait(2m)
    expect frames("status") == "The queue is empty.\n" and files_in("frames/a/v1") == ["a.0001.exr"]
    scenarios.power_loss()
    _ = start_daemon()
    expect frames("submit a a.scene --frames 1-3 --by 8h") == "queued as version 2\n"
  })
}

test "a shot that needs every frame is late and not thinned, until its owner allows that" {
  with_machine(() => {
    _ = start_daemon()
    _ = frames("submit a a.scene --frames 1-12 --by 8m --every-frame")
    wait(150s)
    expect strip("a") == "fwwwrwwwfwww" and frames("status").contains("every frame, late")
    expect frames("notices")
      .ends_with("every frame is planned, but won't be done by the deadline\n")
    _ = frames("amend a --may-thin")
    wait(5m)
    expect strip("a") == "fsfsfsfsfsfs"
  })
}

test "a render command that won't start fails no frames" {
  with_machine(() => {
    daemon = start_daemon()
    Exec.register("render", Script { runnable: false })
    _ = frames("submit a a.scene --frames 1-2 --by 8h")
    wait(100s)
    expect strip("a") == "ww" and daemon.stderr().count("can't start") == 4
    Exec.scripts.clear()
    wait(3m)
    expect strip("a") == "ff"
  })
}

test "a deadline can be thousands of years away, and the clock can be set back" {
  with_machine(() => {
    _ = start_daemon("--workers 1024")
    _ = frames("submit a a.scene --frames 1-3 --by 9999-12-31T23:59:59Z")
    wait(10s)
    scenarios.move_clock(-48h)
    wait(1m)
    expect strip("a") == "fff" and frames("status a").contains("1  finished  1m00s")
  })
}

// Takes the scenes away for a while. If their folder is the mount point, it stays behind, empty.
fn without_scenes(is_mount_point: Bool, meanwhile: fn()) {
  rename("scenes", "away")
  if is_mount_point {
    scenarios.main_host().edit_disk(disk => disk.folders["scenes"] = true)
  }

  meanwhile()
  rename("away", "scenes")
}

test "no frame fails because the volume of scenes isn't mounted yet after a power cut" {
  with_machine(() => {
    _ = start_daemon()
    for name in ["a", "b"] { _ = frames("submit {name} a.scene --frames 1-3 --by 8h") }
    wait(90s)
    scenarios.power_loss()
    without_scenes(is_mount_point: true, () => {
      _ = start_daemon()
      wait(5s)
    })

    wait(10m)
    expect strip("a") == "fff" and strip("b") == "fff"
  })
}

type Seconds = Int where 0 <= it <= 200

fn check_outage(begins: Duration, lasts: Duration, is_mount_point: Bool) {
  with_machine(() => {
    _ = start_daemon("--workers 2")
    for name in ["a", "b"] { _ = frames("submit {name} a.scene --frames 1-3 --by 8h") }
    wait(begins)
    without_scenes(is_mount_point, () => wait(lasts))
    wait(6m)
    expect strip("a") == "fff" and strip("b") == "fff"
    expect frames("notices") == "There are no notices for you.\n"
  })
}

test "whenever all the scenes are out of reach, and for however long, it costs only time" (
  begins: Seconds,
  lasts: Seconds,
  is_mount_point: Bool,
) {
  check_outage(1s * begins, 1s * lasts, is_mount_point)
}

test "the scenes can come back just as the daemon is looking for one" {
  check_outage(0s, 90s + 1ms * each(0..30), is_mount_point: false)
}

// Sends a signal to frame 2's render, which has left its process id in a file.
fn signal_render(signal: unix.SignalKind) {
  pid = read_file("pid")?.to_int() else panic("frame 2 has started")
  scenarios.process_with_pid(pid).signal(signal)
}

test "a frame doesn't fail because a shutdown reached its render just before the daemon" {
  with_machine(() => {
    write_file("scenes/a.scene", "1m signs")
    first = start_daemon()
    _ = frames("submit a a.scene --frames 1-2 --by 8h")
    wait(90s)
    signal_render(:term)
    wait(20ms)
    stop_daemon(first)
    _ = start_daemon()
    wait(2m)
    expect strip("a") == "ff"
  })
}

type Lag = Int where 0 <= it <= 50

test "a render that's signaled fails just if the daemon isn't stopped along with it" (
  lag_ms: Lag,
  is_stopped: Bool,
) {
  signal =
    each(unix.SignalKind.term, unix.SignalKind.int, unix.SignalKind.hup, unix.SignalKind.kill)
  with_machine(() => {
    write_file("scenes/a.scene", "1m signs")
    first = start_daemon("--workers 2")
    _ = frames("submit a a.scene --frames 1-3 --by 8h")
    wait(90s)
    signal_render(signal)
    wait(1ms * lag_ms)
    if is_stopped {
      stop_daemon(first, signal)
      _ = start_daemon()
    }

    wait(2m)
    expect strip("a") == if is_stopped { "fff" } else { "fxf" }
  })
}

// Submits a shot whose only frame fails, so that it has a notice.
fn submit_failing(name: Str) {
  write_file("scenes/bad.scene", "1s crashes")
  _ = frames("submit {name} bad.scene --frames 2 --by 8h")
}

test "six notices that hang don't keep a seventh from being sent" {
  with_machine(() => {
    _ = start_daemon("--notify mail")
    for at in 1..=6 { submit_failing("stuck{at}") }
    submit_failing("walk")
    wait(1h)
    expect read_file("mailbox")?.starts_with("to root: walk v1: frame 2 failed") == true
  })
}

type Few = Int where 0 <= it <= 12

test "however many notices hang, each delays the others by at most its minute" (
  before: Few,
  after: Few,
  minutes_later: Few,
) {
  with_machine(() => {
    _ = start_daemon("--notify mail")
    for at in 0..before { submit_failing("stuck{at}") }
    _ = frames("submit walk a.scene --frames 1 --by 8h")
    for at in 0..after { submit_failing("stuck{before + at}") }
    wait(1m * (2 + minutes_later))
    submit_failing("walk")
    wait(1m * (before + after + 1))
    expect read_file("mailbox")?.starts_with("to root: walk v2: frame 2 failed") == true
  })
}
