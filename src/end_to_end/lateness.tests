// When a shot is late, what its owner is told, and when it's judged afresh. late_again.tests has
// the late shots that have finished.
import server/scenarios { HostProcess, read_file, wait, write_file }
import ../helpers/fake_programs { mail }
import ../helpers/machine { frames, start_daemon, stop_daemon, with_machine }
import ../helpers/mail_wording { late, on_time_again, untimed }
import ../helpers/printed { column, strip }

with scenarios

// Runs for 70 seconds with a shot that's due after 30, and whose frame 6 has this trouble.
fn start_walk(trouble: Str) -> HostProcess {
  write_file("scenes/walk", "1s {trouble} 6")
  daemon = start_daemon("--workers 2 --notify mail")
  _ = frames("submit walk walk --frames 1-20 --by 30s --every-frame")
  wait(70s)
  daemon
}

test "a frame that's running at the deadline makes its shot late, and the owner is told once" {
  with_machine(() => {
    daemon = start_walk("drags")
    expect mail() == [late("walk")]
    expect strip("walk") == "fffffrffffffffffffff" and column("walk", "PLAN") == "every frame, late"
    stop_daemon(daemon)
    _ = start_daemon("--workers 2 --notify mail")
    wait(1m)
    expect mail() == [late("walk")] and frames("notices").lines().size == 1
    expect column("walk", "PLAN") == "every frame, late"
  })
}

test "a failed frame doesn't make its shot late" {
  with_machine(() => {
    _ = start_walk("quits")
    expect strip("walk") == "fffffxffffffffffffff" and column("walk", "PLAN") == "every frame"
    expect mail() == ["walk v1: frame 6 failed, and others may: the render command exited with 3"]
  })
}

test "a shot whose frames are all slow is late, and still gets them" {
  with_machine(() => {
    write_file("scenes/slow", "90s")
    _ = start_daemon("--workers 4 --notify mail")
    _ = frames("submit jump slow --frames 1-4 --by 10s --every-frame")
    wait(50s)
    expect mail() == [late("jump")]
    expect strip("jump") == "rrrr" and column("jump", "PLAN") == "every frame, late"
    wait(50s)
    expect strip("jump") == "ffff" and mail() == [late("jump")]
  })
}

test "a shot is late at once, even if it misses by a second or another is being sampled" {
  is_sampling = each(false, true)
  with_machine(() => {
    write_file("scenes/jump", "11s")
    _ = start_daemon("--notify mail")
    _ = frames("submit jump jump --frames 1 --by 10s")
    if is_sampling { _ = frames("submit walk a.scene --frames 1-40 --by 8h") }
    wait(10.5s)
    expect column("jump", "PLAN") == "every frame, late"
    wait(1s)
    expect strip("jump") == "f" and mail() == [late("jump")]
  })
}

test "a shot is late even if its frame ends before the journal can take that" {
  with_machine(() => {
    write_file("scenes/jump", "20s")
    _ = start_daemon("--notify mail")
    _ = frames("submit jump jump --frames 1 --by 10s")
    wait(5s)
    scenarios.set_disk_fault(:full)
    wait(10s)
    scenarios.set_disk_fault(:ok)
    wait(1m)
    expect strip("jump") == "f" and mail() == [late("jump")]
  })
}

test "a missed deadline is listed while the disk is full, and told once there's room" {
  with_machine(() => {
    write_file("scenes/jump", "5m")
    _ = start_daemon("--notify mail")
    _ = frames("submit jump jump --frames 1 --by 10s")
    wait(5s)
    scenarios.set_disk_fault(:full)
    wait(1m)
    expect column("jump", "PLAN") == "every frame, late"
    scenarios.set_disk_fault(:ok)
    wait(1m)
    expect mail() == [late("jump")]
  })
}

test "the first status after the clock has jumped past a deadline says late" {
  command = each("status", "status jump")
  with_machine(() => {
    _ = start_daemon()
    _ = frames("submit jump a.scene --frames 1 --by 1h")
    wait(5s)
    scenarios.move_clock(2h)
    expect frames(command).contains("every frame, late")
  })
}

test "a deadline can be thousands of years away, and the clock can be set back" {
  with_machine(() => {
    _ = start_daemon("--workers 1024")
    _ = frames("submit a a.scene --frames 1-3 --by 9999-12-31T23:59:59Z")
    wait(10s)
    scenarios.move_clock(-48h)
    wait(1m)
    expect strip("a") == "fff" and frames("status a").contains("1  finished  1m00s")
  })
}

test "every shot that missed its deadline while the daemon was down is late when it's back" {
  with_machine(() => {
    _ = start_daemon("--notify mail")
    names = ["a", "b", "c"]
    for name in names { _ = frames("submit {name} a.scene --frames 1 --by 1h") }
    scenarios.power_loss()
    scenarios.move_clock(2h)
    _ = start_daemon("--notify mail")
    wait(5s)
    expect mail() == names.map(name => late(name))
    expect frames("status").count("every frame, late") == 3
  })
}

test "a late shot isn't called on time just because its last frame has started" {
  with_machine(() => {
    write_file("scenes/walk", "40s")
    _ = start_daemon("--notify mail")
    _ = frames("submit walk walk --frames 1-8 --by 75s")
    wait(60s)
    expect strip("walk") == "fsssrsss" and column("walk", "PLAN") == "every fourth frame, late"
    wait(1m)
    expect mail() == [late("walk", "every fourth frame")]
  })
}

test "a later deadline has a shot judged afresh, when all that's left is running" {
  is_sampling = each(false, true)
  with_machine(() => {
    _ = start_walk("drags")
    if is_sampling { _ = frames("submit crowd a.scene --frames 1-40 --by 4h") }
    _ = frames("amend walk --by 8h")
    wait(2s)
    expect column("walk", "PLAN") == "every frame" and strip("walk") == "fffffrffffffffffffff"
    expect mail() == [late("walk"), on_time_again]
  })
}

test "a later deadline is acted on while the shot's own samples are waiting" {
  with_machine(() => {
    _ = start_daemon("--notify mail")
    _ = frames("submit walk a.scene --frames 1-20 --by 10s --every-frame")
    wait(20s)
    _ = frames("amend walk --by 8h")
    wait(2s)
    expect column("walk", "PLAN") == "every frame" and mail() == [late("walk"), untimed]
  })
}

test "an owner is told again if a shot misses its later deadline too" {
  with_machine(() => {
    _ = start_walk("drags")
    _ = frames("amend walk --by 20s")
    wait(21s)
    expect mail() == [late("walk"), on_time_again, late("walk")]
  })
}

test "a shot stays late unless it's given a later deadline that its running frame should meet" {
  amendment = each("--by 30s", "--by 5s", "--priority 90")
  with_machine(() => {
    _ = start_daemon("--notify mail")
    _ = frames("submit walk a.scene --frames 1-2 --by 80s --every-frame")
    wait(70s)
    _ = frames("amend walk {amendment}")
    wait(2s)
    expect strip("walk") == "fr" and column("walk", "PLAN") == "every frame, late"
    wait(2m)
    expect mail() == [late("walk")]
  })
}

test "a late shot that's trimmed is judged afresh, but stays late after its deadline" {
  has_missed = each(false, true)
  with_machine(() => {
    _ = start_daemon("--notify mail")
    _ = frames(
      "submit walk a.scene --frames 1-9 --every-frame --by {if has_missed { 80s } else { 5m }}"
    )
    wait(150s)
    expect strip("walk") == "fwwwrwwwf" and mail() == [late("walk")]
    _ = frames("amend walk --frames 5")
    wait(2s)
    expect strip("walk") == "r" and column("walk", "PLAN").ends_with("late") == has_missed

    // Its timed frames have left the range.
    expect mail() == if has_missed { [late("walk")] } else { [late("walk"), untimed] }
  })
}

test "a shot that gains a frame after its deadline is late, and its owner is told" {
  with_machine(() => {
    _ = start_daemon("--notify mail")
    _ = frames("submit walk a.scene --frames 1 --by 2m")
    wait(3m)
    _ = frames("amend walk --frames 1-2")
    wait(2s)
    expect column("walk", "PLAN") == "every frame, late" and mail() == [late("walk")]
  })
}

type Few = Int where 1 <= it <= 9
type Workers = Int where 1 <= it <= 3
type Trouble = nothing | drags | crashes

data Sketch { frames: Few, length: Few, due: Few, priority: Few, trouble: Trouble, whole: Bool }

fn submit(name: Str, sketch: Sketch, due: Duration) {
  write_file("scenes/{name}", "{sketch.length * 2}s {sketch.trouble.name}")
  terms = "--frames 1-{sketch.frames} --by {due.ms()}ms --priority {sketch.priority}"
  _ = frames("submit {name} {name} {terms} {if sketch.whole { "--every-frame" } else { "" }}")
}

fn plan_notices() -> List<Text> {
  mail().filter(line => line.starts_with("a v1") and not line.contains("failed"))
}

// The spacing that a's owner was last told of.
fn told_step() -> Int {
  told = plan_notices().last() else ""
  if told.contains("fourth") { 4 } else if told.contains("second") { 2 } else { 1 }
}

fn lists_frames_left() -> Bool {
  strip("a").bytes.chunks(told_step()).any(letters => letters[0] is 'r' | 'w')
}

// Whether a planned frame has neither finished nor failed. This asks the daemon nothing, since that
// would wake it.
fn lacks_frames(frame_count: Int) -> Bool {
  for frame in 1..=frame_count by told_step() {
    has_failed = mail().any(line => line.starts_with("a v1: frame {frame} failed"))
    if not has_failed and read_file("q/frames/a/v1/a.000{frame}.exr") is none { return true }
  }

  false
}

test "whatever else is queued, a shot is late just if it lacks a frame at its deadline" (
  sketch: Sketch,
  other: Sketch,
  is_other_due_soon: Bool,
  workers: Workers,
) {
  with_machine(() => {
    options = "--workers {workers} --notify mail"
    daemon = start_daemon(options)
    submit("b", other, if is_other_due_soon { 4s * other.due } else { 1h })
    due = 4s * sketch.due + 0.9s
    submit("a", sketch, due)

    // The test doesn't know the deadline to the millisecond, so it looks on both sides.
    wait(due - 0.2s)
    (was_ready, told_before) = (not lacks_frames(sketch.frames), plan_notices())
    wait(0.4s)
    has_missed = lacks_frames(sketch.frames)
    wait(34s)
    told = plan_notices()
    if has_missed {
      expect told.last() is some(last) and last.contains("won't be done")
    }

    if was_ready { expect told == told_before }
    for at in 1..told.size { expect told[at] != told[at - 1] }

    // A frame may end between two of these requests.
    (had_left, plan, has_left) = (lists_frames_left(), column("a", "PLAN"), lists_frames_left())
    expect if plan.ends_with("late") { had_left } else { not has_left }

    stop_daemon(daemon, :kill)
    _ = start_daemon(options)
    wait(35s)
    expect plan_notices() == told
  })
}
