// Values that the tests of several modules start from.
import system
import ../reports
import ../shots { FrameRange, Order, SceneStamp, Submission, User }
import ../state { Job, Queue }

pub const evening = Moment.epoch() + 18h

pub fn ann() -> User { User { id: 1001, name: "ann" } }
pub fn bo() -> User { User { id: 1002, name: "bo" } }

// An order for frames 1 to `frames`, which is due ten hours after `evening`.
pub fn order(name: Str, frames: Int) -> Order {
  Order {
    name,
    scene: "a.scene",
    range: FrameRange { first: 1, last: frames },
    priority: 50,
    deadline: evening + 10h,
  }
}

pub fn stamp() -> SceneStamp {
  SceneStamp { size: 1, modified: system.FileTime.from_seconds(0) }
}

pub fn submission(wanted: Order) -> Submission {
  Submission { order: wanted, owner: ann(), stamp: stamp(), at: evening }
}

// A queue of shots that have a letter for each frame: f is finished, r running, x failed and w
// waiting.
pub fn queue_of(strips: [(Str, Str)], first: Int = 1) -> Queue {
  var queue = Queue.new()
  for (name, letters) in strips {
    version = queue.next_version(name)
    range = FrameRange { first, last: first + letters.size - 1 }
    queue.apply(:submitted(submission(Order { ..order(name, 1), range })))
    for offset, letter in letters.bytes {
      job = Job { name, version, frame: first + offset }
      if letter != 'w' { queue.apply(:frame_started(job, evening)) }
      if letter == 'f' { queue.apply(:frame_ended(job, :finished(1s), evening)) }
      if letter == 'x' { queue.apply(:frame_ended(job, :failed(:no_output), evening)) }
    }
  }

  queue
}

// The messages of her notices, oldest first.
pub fn told_to_ann(queue: Queue) -> List<Text> {
  reports.notices_for(queue, ann()).map(line => line.message)
}
