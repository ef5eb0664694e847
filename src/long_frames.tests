// Scenes in which a frame runs long.
import server/scenarios { HostProcess, read_file, wait, write_file }
import ./studio { frames, start_daemon, strip, with_machine }

with scenarios

// What the notify command has been given, oldest first.
fn mail() -> List<Text> {
  mailbox = read_file("mailbox") else ""
  mailbox.lines().map(line => copy line.trim_prefix("to root: "))
}

// The last column of a shot's status.
fn plan_of(shot: Str) -> Text {
  listing = frames("status {shot}")
  row = listing.lines()[1]
  row[(row.find_bytes("every ") else panic("a plan has a spacing"))..]
}

fn thinned(shot: Str, spacing: Str) -> Text {
  "{shot} v1: thinned to every {spacing} frame, which should be done by the deadline"
}

fn late(shot: Str, spacing: Str = "every frame") -> Text {
  "{shot} v1: {spacing} is planned, but won't be done by the deadline"
}

test "a slow still doesn't cost the important shot its frames" {
  set_time_limit(120s)
  has_poster = each(true, false)
  with_machine(() => {
    write_file("scenes/slow", "90s")
    write_file("scenes/quick", "1s")
    _ = start_daemon("--workers 4 --notify mail")
    if has_poster {
      _ = frames("submit poster slow --frames 1 --by 200s --priority 1")
    }

    _ = frames("submit crowd quick --frames 1-360 --by 50s --priority 10")
    _ = frames("submit hero quick --frames 1-64 --by 60s --priority 90")
    wait(15s)
    expect mail() == [thinned("crowd", "fourth")]
    wait(45s)
    expect strip("hero") == "f".repeat(64) and strip("crowd") == "fsss".repeat(90)
    expect plan_of("crowd") == "every fourth frame" and mail() == [thinned("crowd", "fourth")]
    if has_poster { expect strip("poster") == "r" }
  })
}

test "the other shots are planned as soon as a still has started" {
  with_machine(() => {
    write_file("scenes/slow", "90s")
    write_file("scenes/walk", "2s")
    _ = start_daemon("--notify mail")
    _ = frames("submit walk walk --frames 1-4 --by 6s")
    _ = frames("submit poster slow --frames 1 --by 20s")
    wait(3s)
    expect mail() == [thinned("walk", "second")] and strip("poster") == "r"
  })
}

test "a shot whose samples take all the workers is thinned once, when one has been timed" {
  with_machine(() => {
    write_file("scenes/slow", "3m")
    _ = start_daemon("--workers 8 --notify mail")
    _ = frames("submit walk slow --frames 1-128 --by 14m")
    wait(4m)
    expect mail() == [thinned("walk", "fourth")]
  })
}

test "a still that has held its worker for long isn't expected to give it up at once" {
  with_machine(() => {
    write_file("scenes/slow", "90s")
    write_file("scenes/walk", "300ms")
    _ = start_daemon("--workers 2 --notify mail")
    _ = frames("submit poster slow --frames 1 --by 1h")
    wait(30s)
    _ = frames("submit walk walk --frames 1-100 --by 24s")
    wait(4s)
    expect mail() == [thinned("walk", "second")]
    wait(20s)
    expect strip("walk") == "fs".repeat(50) and mail() == [thinned("walk", "second")]
  })
}

// Runs for 70 seconds with a shot that's due after 30, and whose frame 6 has this trouble.
fn start_walk(trouble: Str) -> HostProcess {
  write_file("scenes/walk", "1s {trouble} 6")
  daemon = start_daemon("--workers 2 --notify mail")
  _ = frames("submit walk walk --frames 1-20 --by 30s --every-frame")
  wait(70s)
  daemon
}

test "a frame that's running at the deadline makes its shot late, and the owner is told once" {
  with_machine(() => {
    daemon = start_walk("drags")
    expect mail() == [late("walk")]
    expect strip("walk") == "fffffrffffffffffffff" and plan_of("walk") == "every frame, late"
    daemon.signal(:term)
    expect daemon.wait_for_exit(10s) is not none
    _ = start_daemon("--workers 2 --notify mail")
    wait(1m)
    expect mail() == [late("walk")] and frames("notices").lines().size == 1
    expect plan_of("walk") == "every frame, late"
  })
}

test "a failed frame doesn't make its shot late" {
  with_machine(() => {
    _ = start_walk("quits")
    expect strip("walk") == "fffffxffffffffffffff" and plan_of("walk") == "every frame"
    expect mail() == ["walk v1: frame 6 failed, and others may: the render command exited with 3"]
  })
}

test "a shot whose frames are all slow is late, and still gets them" {
  with_machine(() => {
    write_file("scenes/slow", "90s")
    _ = start_daemon("--workers 4 --notify mail")
    _ = frames("submit jump slow --frames 1-4 --by 10s --every-frame")
    wait(50s)
    expect mail() == [late("jump")]
    expect strip("jump") == "rrrr" and plan_of("jump") == "every frame, late"
    wait(50s)
    expect strip("jump") == "ffff" and mail() == [late("jump")]
  })
}

test "a shot is late at once, even if it misses by a second or another is being sampled" {
  is_sampling = each(false, true)
  with_machine(() => {
    write_file("scenes/jump", "11s")
    _ = start_daemon("--notify mail")
    _ = frames("submit jump jump --frames 1 --by 10s")
    if is_sampling { _ = frames("submit walk a.scene --frames 1-40 --by 8h") }
    wait(10.5s)
    expect plan_of("jump") == "every frame, late"
    wait(1s)
    expect strip("jump") == "f" and mail() == [late("jump")]
  })
}

test "a shot is late even if its frame ends before the journal can take that" {
  with_machine(() => {
    write_file("scenes/jump", "20s")
    _ = start_daemon("--notify mail")
    _ = frames("submit jump jump --frames 1 --by 10s")
    wait(5s)
    scenarios.set_disk_fault(:full)
    wait(10s)
    scenarios.set_disk_fault(:ok)
    wait(1m)
    expect strip("jump") == "f" and mail() == [late("jump")]
  })
}

test "a late shot isn't called on time just because its last frame has started" {
  with_machine(() => {
    write_file("scenes/walk", "40s")
    _ = start_daemon("--notify mail")
    _ = frames("submit walk walk --frames 1-8 --by 75s")
    wait(60s)
    expect strip("walk") == "fsssrsss" and plan_of("walk") == "every fourth frame, late"
    wait(1m)
    expect mail() == [late("walk", "every fourth frame")]
  })
}
