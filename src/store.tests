import system { FakeDisk }
import ./samples { evening, order, submission }
import ./state { Job }

with Fs, Disk, FileInfo, FileControl = FakeDisk.new()

// Returns the queue that was saved, which took many checkpoints.
fn save_a_night() -> Queue {
  var store = Store.open("q")
  store.journal.set_checkpoint_size(1)
  store.record(:removed("a", 1))
  for version in 2..=4 {
    store.record(:submitted(submission(order("a", 20))))
    for offset in 0..15 {
      job = Job { name: "a", version, offset }
      store.record(:started(job, evening))
      store.record(
        :ended(job, if offset == 3 { :failed(:exited(1)) } else { :finished(2s) }, evening)
      )
    }
  }

  store.queue
}

test "the queue reads back the same after checkpoints" {
  saved = save_a_night()
  expect Store.open("q").queue == saved
}

fn save_a_removal() {
  var store = Store.open("q")
  store.journal.set_checkpoint_size(1)
  for _ in 1..=2 { store.record(:submitted(submission(order("a", 1)))) }
  store.record(:removed("a", 2))

  // These grow the journal until a checkpoint has replaced the changes above.
  for _ in 1..=20 { store.record(:submitted(submission(order("b", 1)))) }
}

test "a removed shot's version isn't used again after a checkpoint" {
  save_a_removal()
  store = Store.open("q")
  expect not store.queue.shots.has("a") and store.queue.next_version("a") == 3
}
