// Values that the tests of several modules start from.
import system
import ./shots { FrameRange, Order, SceneStamp, Submission, User }

pub const evening = Moment.epoch() + 18h

pub fn ann() -> User { User { id: 1001, name: "ann" } }
pub fn bo() -> User { User { id: 1002, name: "bo" } }

// An order for frames 1 to `frames`, which is due ten hours after `evening`.
pub fn order(name: Str, frames: Int) -> Order {
  Order {
    name,
    scene: "a.scene",
    range: FrameRange { first: 1, last: frames },
    priority: 50,
    deadline: evening + 10h,
  }
}

pub fn stamp() -> SceneStamp {
  SceneStamp { size: 1, modified: system.FileTime.from_seconds(0) }
}

pub fn submission(wanted: Order) -> Submission {
  Submission { order: wanted, owner: ann(), stamp: stamp(), at: evening }
}
