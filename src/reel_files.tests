import system { FakeDisk }

with Fs, Disk, FileInfo, FileControl = FakeDisk.new()

fn frame_file(frame: Int) -> Path { "q/frames/a/v1/a.000{frame}.exr" }

// A draft of four pictures, from frames 1 and 3.
fn new_draft() -> ReelDraft {
  io.make_folders("q/frames/a/v1")
  for frame in [1, 3] { io.save(frame_file(frame), "{frame}") }
  pictures = [1, 2, 3, 4].map(frame => Picture {
    shot: "a",
    version: 1,
    frame,
    shown: frame - 1 + frame % 2,
  })

  ReelDraft.create("q", "r", "exr", pictures)
}

fn ReelDraft.finish(edit self) -> Int {
  progress = @advance(Clock.monotonic() + 1m)
  expect progress is :whole
  @publish()
}

const whole: List<Text> = ["1 a v1 1 1\n2 a v1 2 1\n3 a v1 3 3\n4 a v1 4 3\n", "1", "1", "3", "3"]

fn contents(folder: Path) -> List<Text>? {
  if not io.exists(folder) { return none }
  io.list_names(folder).map(name => io.read_text("{folder}/{name}"))
}

test "a reel only appears once it's published, as the next version" {
  io.make_folders("q/reels/r/v9")
  var draft = new_draft()
  expect draft.advance(Clock.monotonic()) is :unfinished
  expect draft.advance(Clock.monotonic() + 1m) is :whole and io.list_names("q/reels/r") == ["v9"]
  expect draft.publish() == 10 and contents("q/reels/r/v10") == whole
  expect io.is_same_file("q/reels/r/v10/r.00002.exr", frame_file(1))
}

test "a frame that has run out of links is copied once at most, and the reel can be moved" {
  var draft = new_draft()
  for _ in 0..each(1..=4) { FileControl.link_in.answer_next(:failed(:invalid)) }
  _ = draft.finish()
  io.remove_tree("q/frames")
  io.rename("q", "moved")
  expect contents("moved/reels/r/v1") == whole
  expect io.is_same_file("moved/reels/r/v1/r.00001.exr", "moved/reels/r/v1/r.00002.exr")
  expect io.is_same_file("moved/reels/r/v1/r.00003.exr", "moved/reels/r/v1/r.00004.exr")
}

test "a frame that's no longer usable is noticed" {
  var draft = new_draft()
  io.remove(frame_file(3))
  match each("deleted", "emptied", "a link", "a folder") {
    "emptied" => io.save(frame_file(3), "")
    "a link" => file_details.make_symlink("a.0001.exr", frame_file(3))
    "a folder" => io.make_folders(frame_file(3))
    else => {}
  }

  expect draft.advance(Clock.monotonic() + 1m) is :frame_gone
  expect not draft.discard(Clock.monotonic())
  expect draft.discard(Clock.monotonic() + 1m) and io.list_names("q/drafts").is_empty()
}

test "whichever call fails, a reel that isn't made leaves no folder" {
  var draft = new_draft()
  failing = each(0..=100)
  Fs.failing_calls = [failing]
  version: Int? = draft.finish() catch _ { none }
  if failing == 100 { expect not Fs.failing_calls.is_empty() }  // Every call has had its turn.
  Fs.failing_calls = []
  if version is none {
    expect draft.discard(Clock.monotonic() + 1m) and contents("q/reels/r/v1") is none
  }

  Disk.restart(each(0..3))
  expect contents("q/reels/r/v1") == version.map(_ => whole)
}

test "wherever the power is cut, a reel is whole or not there" {
  var draft = new_draft()
  changes = each(0..=30)
  Disk.power_loss_after = changes
  version: Int? = draft.finish() catch _ { none }
  if changes == 30 { expect version == 1 }
  Disk.restart(each(0..10))
  drafts.clear("q")
  expect io.read_text(frame_file(1)) == "1" and io.read_text(frame_file(3)) == "3"
  expect contents("q/reels/r/v1") == whole or (version is none and contents("q/reels/r/v1") is none)
}

test "a refused reel doesn't come back in part, if a restart clears it and the power then fails" {
  var draft = new_draft()
  Fs.syncs_before_failure = each(0..6)
  expect draft.finish() fails io.Error { .. }
  Fs.syncs_before_failure = none
  Disk.power_loss_after = each(0..15)
  drafts.clear("q") catch _ {}
  Disk.restart(each(0..10))
  expect contents("q/reels/r/v1") is none or contents("q/reels/r/v1") == whole
}
