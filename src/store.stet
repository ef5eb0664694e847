// Keeps the queue on the disk, as a journal of its changes.
import bytes
import io
import server/wal
import ./shots
import ./state { Change, Queue }

pub type Store { pub readonly queue: Queue, journal: wal.BlockingLog }

// Whether a journal has been begun in this folder, which may also have files that aren't the
// queue's.
pub fn has_journal(folder: Path) -> Bool {
  ["journal.0", "journal.1"].any(name => {
    found = io.stat("{folder}/{name}") catch io.Error { reason: :not_folder, .. } { none }
    found is some(stat) and stat.kind is :file and stat.size != 0
  })
}

// Fails with the cause `busy` if another daemon has the journal open.
pub fn Store.open(folder: Path) -> Store {
  var queue = Queue.new()
  journal = wal.open_blocking(folder, "journal", record => {
    queue.apply(bytes.try_decode<Change>(record) else return false)
    true
  })

  Store { queue, journal }
}

// The change is on the disk before anyone can see it. If this fails, the queue is as it was.
pub fn Store.record(edit self, change: Change) {
  claim before Queue.apply(_, applied) { applied == change and wal.BlockingLog.append returned _ }
  claim before wal.BlockingLog.append(_, record) { record == bytes.encode(change) }
  claim if fails { identical(@queue, old @queue) }

  // A change leaves every other shot alone.
  claim every name: Text {
    name == state.subject(change) or @queue.shots.get(name) == (old @queue).shots.get(name)
  }

  claim if succeeds and change is :planned(name, plan, _) and @queue.shots.get(name) is some(shot) {
    shot.plan.outlook == plan.outlook and shot.order == (old @queue).shots.get(name)?.order
  }

  claim if succeeds and change is :caught_up(name) and @queue.shots.get(name) is some(shot) {
    (old @queue).shots.get(name) is some(was)
      and shot.order == was.order
      and if was.has_planned_frames_left() { shot == was } else { not shot.plan.is_late() }
  }

  claim if succeeds
      and change is :amended_at(name, terms, _)
      and (old @queue).shots.get(name) is some(was) {
    @queue.shots.get(name) is some(shot) and shots.is_amended(shot, was, terms)
  }

  _ = @journal.repair()  // If it's still broken, the append says why.
  @journal.append(bytes.encode(change))
  @queue.apply(change)
  @journal.checkpoint_if_due(
    put => for restoring in @queue.as_changes() { put(bytes.encode(restoring)) }
  )
}
