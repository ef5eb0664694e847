// All that the daemon knows about its shots, and the one path by which that changes.
import ./shots { Order, Shot, User }

pub type Queue { pub readonly shots: Map<Text, Shot> = Map() }

pub data Submission { order: Order, owner: User, at: Moment }

pub type Change = submitted(Submission)

pub fn Queue.new() -> Queue { Queue {} }

// The version that a shot gets if it's submitted now.
pub fn Queue.next_version(self, name: Str) -> Int { (@shots.get(name)?.version else 0) + 1 }

pub fn Queue.apply(edit self, change: Change) {
  match change {
    :submitted(Submission { order, owner, at }) => {
      @shots[order.name] = Shot.new(order, owner, @next_version(order.name), at)
    }
  }
}
