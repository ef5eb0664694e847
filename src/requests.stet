// Who may ask for what. Each function here either refuses a request or returns the change to make.
import ./shots { Amendment, Order, SceneStamp, Shot, Submission, User }
import ./state { Change, Queue }

// These keep a slip of the finger from using up the daemon's memory or time.
const max_shots = 2000
const max_frames = 1_000_000

// The operator is root, or the user that the daemon runs as.
pub data Caller { user: User, is_operator: Bool = false }

pub type Refusal =
  | no_such_shot
  | not_yours(owner: Text)
  | deadline_passed
  | too_many_shots
  | too_many_frames

pub fn Refusal.message(self) -> Text {
  match self {
    :no_such_shot => "there's no shot of that name"
    :not_yours(owner) => "that shot belongs to {owner}"
    :deadline_passed => "that deadline has already passed"
    :too_many_shots =>
      "the queue holds at most {max_shots.with_commas()} shots, so remove an old one"
    :too_many_frames =>
      "the queue holds at most {max_frames.with_commas()} frames, so remove an old shot"
  }
}

pub fn find(queue: Queue, name: Str) -> read Shot {
  queue.shots.get(name) else fail Refusal.no_such_shot
}

pub spec fn may_change(queue: Queue, caller: Caller, name: Str) -> Bool {
  shot = queue.shots.get(name) else return true
  caller.is_operator or shot.owner.id == caller.user.id
}

fn check_owner(shot: Shot, caller: Caller) {
  if not caller.is_operator and caller.user.id != shot.owner.id {
    fail Refusal.not_yours(shot.owner.name)
  }
}

spec fn frames_besides(queued: [MapEntry<Text, Shot>], name: Str) -> Int {
  queued.sum(entry => if entry.key == name { 0 } else { entry.value.frames.size })
}

// A shot that's being replaced or amended gives up its room.
fn check_room(queue: Queue, order: Order) {
  var shots_after = 1, frames_after: Int = order.range.size()
  for name, shot in queue.shots {
    invariant frames_after + frames_besides(_rest.entry_list(), order.name)
      == order.range.size() + frames_besides(queue.shots.entry_list(), order.name)

    if name == order.name { continue }
    shots_after += 1
    frames_after += shot.order.range.size()
  }

  if shots_after > max_shots { fail Refusal.too_many_shots }
  if frames_after > max_frames { fail Refusal.too_many_frames }
}

pub fn submit(
  queue: Queue,
  caller: Caller,
  order: Order,
  stamp: SceneStamp,
  now: Moment,
) -> Change {
  claim if succeeds { may_change(queue, caller, order.name) }
  claim if succeeds {
    result == :submitted(Submission { order, owner: caller.user, stamp, at: now })
  }

  claim (fails :not_yours(_)) == not may_change(queue, caller, order.name)

  if queue.shots.get(order.name) is some(earlier) { check_owner(earlier, caller) }
  if order.deadline <= now { fail Refusal.deadline_passed }
  check_room(queue, order)
  :submitted(Submission { order, owner: caller.user, stamp, at: now })
}

pub fn amend(queue: Queue, caller: Caller, name: Str, amendment: Amendment, now: Moment) -> Change {
  claim if succeeds { may_change(queue, caller, name) }
  claim if succeeds { result == :amended_at(name, amendment, now) }
  claim (fails :not_yours(_)) == not may_change(queue, caller, name)

  // A new range never overfills the queue, and isn't refused for lack of room if it fits.
  claim if amendment.range is some(range) and (succeeds or fails :too_many_frames) {
    succeeds
      == (frames_besides(queue.shots.entry_list(), name) + range.last - range.first + 1
        <= 1_000_000)
  }

  shot = find(queue, name)
  check_owner(shot, caller)
  if amendment.deadline is some(deadline) and deadline <= now { fail Refusal.deadline_passed }
  if amendment.range is some(range) { check_room(queue, Order { ..shot.order, range }) }
  :amended_at(name, amendment, now)
}

pub fn retry(queue: Queue, caller: Caller, name: Str, lost: [Size]) -> Change {
  claim if succeeds { may_change(queue, caller, name) }
  claim if succeeds { result == :retried_with(name, lost) }
  claim if queue.shots.has(name) and may_change(queue, caller, name) { succeeds }

  check_owner(find(queue, name), caller)
  :retried_with(name, lost)
}

pub fn remove(queue: Queue, caller: Caller, name: Str) -> Change {
  claim if succeeds { may_change(queue, caller, name) }
  claim if succeeds { result is :removed(removed, _) and removed == name }
  claim if queue.shots.has(name) and may_change(queue, caller, name) { succeeds }

  shot = find(queue, name)
  check_owner(shot, caller)
  :removed(name, shot.version)
}
