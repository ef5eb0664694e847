// When a shot becomes late, and when it stops being so.
//
// It becomes late when the planner finds that its least won't fit, or when its deadline comes with
// planned frames to go (`record_missed_reviews`).
//
// It can only stop being late while its deadline is ahead, and in one of two ways:
// - It has nothing left to render (`record_caught_up`). Its owner gets no notice.
// - The planner finds time for it, and `stays_late` doesn't object. That usually waits for samples
//   as any new plan does, but not if the shot has just been `Eased`.
import ./estimates
import ./plans { Plan }
import ./shots { Order, Shot }
import ./state { Change, Queue }
import ./store { Store }

// The plan only says so once the journal has taken that, which a full disk can hold up.
pub fn is_listed_late(shot: Shot, now: Moment) -> Bool {
  (shot.plan.is_late() or shot.order.deadline <= now) and shot.has_planned_frames_left()
}

// Whether a shot is past its deadline with planned frames to go, and its owner hasn't been told so
// since it was last on time.
pub spec fn has_missed_unnoticed(shot: Shot, now: Moment) -> Bool {
  shot.order.deadline <= now
    and not (shot.plan.is_late() and shots.last_told(shot.notices).is_late())
    and shot.has_planned_frames_left()
}

// Returns a change for each shot that has missed its review and isn't yet known to be late. That
// takes no estimates, so it doesn't wait for samples.
pub fn missed_reviews(queue: Queue, now: Moment) -> List<Change> {
  claim every name, shot in queue.shots {
    if has_missed_unnoticed(shot, now) {
      result.has(:planned(name, Plan { ..shot.plan, outlook: :late }, now))
    }
  }

  claim every change in result {
    change is :planned(name, plan, _)
      and queue.shots.get(name) is some(shot)
      and has_missed_unnoticed(shot, now)
      and plan == Plan { ..shot.plan, outlook: :late }
  }

  queue.shots.filter_map((name, shot) => {
    plan_if_missed(shot, now).map(plan => Change.planned(name, plan, now))
  })
}

fn plan_if_missed(shot: Shot, now: Moment) -> Plan? {
  // Past its deadline, a shot with planned frames to go is never left as on time.
  claim if shot.order.deadline <= now and shot.has_planned_frames_left() {
    (result else shot.plan).is_late()
  }

  // No other shot is made late, no owner is told twice, and nothing is thinned.
  claim if result is some(plan) {
    shot.order.deadline <= now
      and shot.has_planned_frames_left()
      and not shot.plan.is_late()
      and plan.stride == shot.plan.stride
  }

  if now < shot.order.deadline or shot.plan.is_late() { return none }
  if shot.has_planned_frames_left() { Plan { ..shot.plan, outlook: :late } } else { none }
}

pub fn record_missed_reviews(edit store: Store, now: Moment) {
  // No shot in the queue is overlooked.
  claim if succeeds {
    every _, shot in store.queue.shots { not has_missed_unnoticed(shot, now) }
  }

  changes = missed_reviews(store.queue, now)
  for at, change in changes {
    invariant every name, shot in store.queue.shots {
      if has_missed_unnoticed(shot, now) {
        changes[at..].has(:planned(name, Plan { ..shot.plan, outlook: :late }, now))
      }
    }

    store.record(change)
  }
}

// A late shot with nothing left to render and its deadline ahead is on time again.
pub fn has_caught_up(shot: Shot, now: Moment) -> Bool {
  shot.plan.is_late() and now < shot.order.deadline and not shot.has_planned_frames_left()
}

// Call this after making the plans, and before any request that may give a shot more to render.
// Otherwise that shot would never have been on time, and its owner wouldn't be told if it's late
// again.
pub fn record_caught_up(edit store: Store, now: Moment) {
  claim before Store.record(_, change) { change is :caught_up(_) }

  // No shot is overlooked, and none that has missed its review is called on time.
  claim if succeeds {
    every _, shot in store.queue.shots { not has_caught_up(shot, now) }
  }

  claim if succeeds {
    every name, shot in store.queue.shots {
      shot.order.deadline > now or (old store.queue).shots.get(name) == shot
    }
  }

  names = store.queue.shots.keys().filter(name => has_caught_up(store.queue.shots[name], now))
  for at, name in names {
    invariant every other, shot in store.queue.shots {
      (old store.queue).shots.get(other) is some(was)
        and shot.order == was.order
        and (shot == was or (names.has(other) and not shot.plan.is_late()))
        and (not has_caught_up(shot, now) or names[at..].has(other))
    }

    store.record(:caught_up(name))
  }
}

// The late shots that have been given more time or fewer frames since the plans were last made.
// They're judged afresh, whatever is running.
pub type Eased { names: Set<Text> = Set() }

pub fn Eased.new() -> Eased { Eased {} }

// `was` is the shot's order before the amendment.
pub fn Eased.note_amendment(edit self, shot: Shot, was: Order) {
  is_easier = shot.order.deadline > was.deadline or shot.order.range.size() < was.range.size()
  if shot.plan.is_late() and is_easier { @names.add(shot.order.name) }
}

pub fn Eased.has(self, name: Str) -> Bool { @names.has(name) }

pub fn Eased.is_empty(self) -> Bool { @names.is_empty() }

// Whether a late shot keeps its plan, in place of the one that's proposed. The planner only weighs
// frames that haven't started, so it finds time for a shot as soon as the last of them has, however
// long those will take. An eased shot gets the benefit of the doubt.
pub fn stays_late(shot: Shot, proposed: Plan, eased: Eased, now: Moment) -> Bool {
  shot.plan.is_late()
    and proposed.stride == shot.plan.stride
    and shot.count(:waiting) == 0
    and shot.has_planned_frames_left()
    and (not eased.has(shot.order.name) or is_known_to_overrun(shot, now))
}

// Whether a planned frame that's running is estimated to end after the deadline. The guess that a
// frame will run for as long again isn't reason enough to call a shot late.
fn is_known_to_overrun(shot: Shot, now: Moment) -> Bool {
  times = estimates.frame_times(shot.frames, now) else return false
  for offset, frame in shot.frames {
    :running(since) = frame else continue
    if shot.plan.stride.includes(offset) and since + times[offset] > shot.order.deadline {
      return true
    }
  }

  false
}
