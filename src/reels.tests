// Reels that take many turns, while the queue and its files change.
import io
import system { FakeDisk }
import ./shots { Amendment, FrameRange }
import ./helpers/fixtures { evening, queue_of }

// A clock that gains a millisecond whenever it's read, so that little fits in a turn.
shared type HastyClock { gained: Duration = 0s }

HastyClock is Clock {
  fn monotonic(edit self) -> MonotonicTime {
    @gained += 1ms
    Clock.monotonic() + @gained
  }

  forward now, monotonic_micros
}

with Clock = HastyClock {}, Fs, Disk, FileInfo, FileControl = FakeDisk.new()

fn played() -> Text {
  io.list_names("q/reels/r/v1")[1..].map(name => io.read_text("q/reels/r/v1/{name}")).join("")
}

test "a reel shows one moment, whenever its shot is replaced or its frames are moved away" {
  (last_quiet_turn, is_replaced) = (each(0..=9), each(false, true))
  for version in [1, 2] {
    for frame in 1..=9 {
      Fs.write_file("q/frames/a/v{version}/a.000{frame}.exr", "{version}")
    }
  }

  Fs.write_file("q/frames/b/v1/b.0001.exr", "b")
  var queue = queue_of([("b", "f"), ("a", "fffffffff")])
  var reels = Reels.new("q", "exr"), made: Reel? = none, turns = 0
  while made is none {
    reels.begin_turn()
    made = reels.make(queue, "r", ["a", "b"])
    expect made is not none or reels.needs_turn()
    if turns == last_quiet_turn and is_replaced {
      queue = queue_of([("b", "f"), ("a", "f"), ("a", "fwr")])
    } else if turns == last_quiet_turn {
      io.rename("q/frames/a", "away")
    }

    turns += 1
  }

  (before, after) = ("111111111b", if is_replaced { "222b" } else { "b" })
  expect (played() == before and last_quiet_turn > 0) or (played() == after and last_quiet_turn < 9)

  while reels.needs_turn() { reels.begin_turn() }
  expect io.list_names("q/drafts").is_empty() and io.list_names("q/reels/r") == ["v1"]
}

test "a reel shows one range, whenever its shot is given another" {
  (last_quiet_turn, range) = (each(0..=9), each("1-9", "4-5", "7-9"))
  for frame in [1, 3, 5, 6, 7, 8, 9] { Fs.write_file("q/frames/a/v1/a.000{frame}.exr", "{frame}") }
  var queue = queue_of([("a", "fffffff")], first: 2)
  var reels = Reels.new("q", "exr"), turns = 0
  loop {
    reels.begin_turn()
    if reels.make(queue, "r", ["a"]) is not none { break }
    if turns == last_quiet_turn {
      queue.apply(:amended_at("a", Amendment { range: FrameRange.read(range) }, evening))
    }

    turns += 1
  }

  after = match range {
    "1-9" => "333356788"
    "4-5" => "55"
    else => "788"
  }

  expect (played() == "3335678" and last_quiet_turn > 0)
    or (played() == after and last_quiet_turn < 9)
}
