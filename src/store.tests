import sim
import system { FakeDisk, FakeLog }
import ./state { Job }
import ./helpers/fixtures { evening, order, submission }

with Fs, Disk, FileInfo, FileControl = FakeDisk.new()

// Returns the queue that was saved, which took many checkpoints.
fn save_a_night() -> Queue {
  var store = Store.open("q")
  store.journal.set_checkpoint_size(1)
  store.record(:removed("a", 1))
  for version in 2..=4 {
    store.record(:submitted(submission(order("a", 20))))
    for offset in 0..15 {
      job = Job { name: "a", version, frame: offset + 1 }
      store.record(:frame_started(job, evening))
      store.record(
        :frame_ended(job, if offset == 3 { :failed(:exited(1)) } else { :finished(2s) }, evening)
      )
    }
  }

  store.queue
}

test "the queue reads back the same after checkpoints" {
  saved = save_a_night()
  expect Store.open("q").queue == saved
}

fn save_a_removal() {
  var store = Store.open("q")
  store.journal.set_checkpoint_size(1)
  for _ in 1..=2 { store.record(:submitted(submission(order("a", 1)))) }
  store.record(:removed("a", 2))

  // These grow the journal until a checkpoint has replaced the changes above.
  for _ in 1..=20 { store.record(:submitted(submission(order("b", 1)))) }
}

test "a removed shot's version isn't used again after a checkpoint" {
  save_a_removal()
  store = Store.open("q")
  expect not store.queue.shots.has("a") and store.queue.next_version("a") == 3
}

// Logs "finished" for each frame that the journal has taken, and stops at the first failure.
fn finish_frames() {
  var store = Store.open("q")
  store.journal.set_checkpoint_size(1)
  for offset in 0..2 {
    job = Job { name: "a", version: 1, frame: offset + 1 }
    store.record(:frame_started(job, evening))
    store.record(:frame_ended(job, :finished(2s), evening))
    Log.line("finished")
  }
}

fn save_a_shot() {
  var store = Store.open("q")
  store.record(:submitted(submission(order("a", 2))))
}

// The daemon's scenes never write enough for a checkpoint.
test "whatever fails during a checkpoint, no finished frame is lost" with Log = FakeLog.new() {
  save_a_shot()
  simulate(() => sim.with_crashes(() => {
    // Nothing is done again after a crash, since that would hide a loss.
    if Log.lines.has("began") { return }
    Log.line("began")
    finish_frames() catch _ {}
  }))

  Disk.restart(each(0, 1, 2))
  store = Store.open("q")
  frames = store.queue.shots["a"].frames
  for offset in 0..Log.lines.count(line => line == "finished") {
    expect frames[offset] == :finished(2s)
  }
}
