// Sums up the queue's estimates for the planner, and turns its answers into changes.
import ./estimates
import ./planner { Demand, Machine, Sample }
import ./plans { Plan, Stride }
import ./schedule
import ./shots { RenderTime, Shot }
import ./spacing
import ./state { Change, Queue }

// Whether a shot is past its deadline with planned frames to go, and its owner hasn't been told so
// since it was last on time.
pub spec fn has_missed_unnoticed(shot: Shot, now: Moment) -> Bool {
  shot.order.deadline <= now
    and not (shot.plan.is_late() and shots.last_told(shot.notices).is_late())
    and shot.has_planned_frames_left()
}

// Returns a change for each shot that has missed its review and isn't yet known to be late. That
// takes no estimates, so it doesn't wait for samples.
pub fn missed_reviews(queue: Queue, now: Moment) -> List<Change> {
  claim every name, shot in queue.shots {
    if has_missed_unnoticed(shot, now) {
      result.has(:planned(name, Plan { ..shot.plan, outlook: :late }, now))
    }
  }

  claim every change in result {
    change is :planned(name, plan, _)
      and queue.shots.get(name) is some(shot)
      and has_missed_unnoticed(shot, now)
      and plan == Plan { ..shot.plan, outlook: :late }
  }

  queue.shots.filter_map((name, shot) => {
    plan_if_missed(shot, now).map(plan => Change.planned(name, plan, now))
  })
}

fn plan_if_missed(shot: Shot, now: Moment) -> Plan? {
  // Past its deadline, a shot with planned frames to go is never left as on time.
  claim if shot.order.deadline <= now and shot.has_planned_frames_left() {
    (result else shot.plan).is_late()
  }

  // No other shot is made late, no owner is told twice, and nothing is thinned.
  claim if result is some(plan) {
    shot.order.deadline <= now
      and shot.has_planned_frames_left()
      and not shot.plan.is_late()
      and plan.stride == shot.plan.stride
  }

  if now < shot.order.deadline or shot.plan.is_late() { return none }
  if shot.has_planned_frames_left() { Plan { ..shot.plan, outlook: :late } } else { none }
}

// Returns a change for each shot whose plan should now be different. `eased` names the late
// shots that have just been given more time or fewer frames, which are judged afresh whatever is
// running. `held` names those that are passed over for their scenes, and so aren't in line.
pub fn replans(
  queue: Queue,
  workers: Int,
  now: Moment,
  eased: [Text] = [],
  held: Set<Text> = Set(),
) -> List<Change> {
  // A shot that's past its deadline is never called on time again, or given another spacing.
  claim every change in result {
    change is :planned(name, plan, _)
      and queue.shots.get(name) is some(shot)
      and (now < shot.order.deadline or (plan.is_late() and plan.stride == shot.plan.stride))
  }

  waits_for_samples = is_sampling(queue, now, held)
  if waits_for_samples and eased.is_empty() { return [] }
  var machine = Machine { now, workers }, demands = List<Demand>(), names = List<Text>()
  for name, shot in queue.shots {
    invariant demands.size == names.size
    invariant every at, demand in demands {
      queue.shots.get(names[at]) is some(source)
        and demand.deadline == source.order.deadline
        and demand.current == source.plan
    }

    if not shot.frames.any(frame => frame is :pending | :running(_)) { continue }

    // A shot that there's nothing to go by yet takes nothing from the others.
    times =
      estimates.frame_times(shot.frames, now) else List<RenderTime>.filled(shot.frames.size, 0s)
    machine.running.append(time_left_running(shot, times, now))
    if is_open(shot, now) or eased.has(name) {
      demands.push(demand_of(shot, times, now))
      names.push(name)
    }
  }

  var changes = List<Change>()
  for at, plan in planner.plan(demands, machine) {
    shot = queue.shots[names[at]]
    if plan == shot.plan { continue }
    keeps_plan = if eased.has(names[at]) {
      stays_late(shot, plan) and is_known_to_overrun(shot, now)
    } else {
      stays_late(shot, plan) or waits_for_samples or awaits_first_time(shot, machine)
    }

    if not keeps_plan { changes.push(:planned(names[at], plan, now)) }
  }

  changes
}

// The planner only weighs frames that haven't started, so it finds time for a late shot as soon as
// the last of them has, however long those will take.
fn stays_late(shot: Shot, proposed: Plan) -> Bool {
  shot.plan.is_late()
    and proposed.stride == shot.plan.stride
    and shot.count(:waiting) == 0
    and shot.has_planned_frames_left()
}

// Whether a planned frame that's running is estimated to end after the deadline. The guess that a
// frame will run for as long again isn't reason enough to call a shot late.
fn is_known_to_overrun(shot: Shot, now: Moment) -> Bool {
  times = estimates.frame_times(shot.frames, now) else return false
  for offset, frame in shot.frames {
    :running(since) = frame else continue
    if shot.plan.stride.includes(offset) and since + times[offset] > shot.order.deadline {
      return true
    }
  }

  false
}

// Whether there's anything left to decide about a shot.
fn is_open(shot: Shot, now: Moment) -> Bool {
  if now < shot.order.deadline { shot.frames.has(:pending) } else { shot.count(:waiting) > 0 }
}

// While samples are next in line, a new plan would change nothing that's rendered, and each sample
// might overturn it. So the plans wait for them, unless they're taking longer than their share.
pub fn is_sampling(queue: Queue, now: Moment, held: Set<Text> = Set()) -> Bool {
  dues = queue.shots.filter_map((name, shot) => {
    if not held.has(name) and is_open(shot, now) { schedule.due(shot, now) } else { none }
  })

  first_due = dues.min() else return false
  queue.shots.any((name, shot) => {
    not held.has(name)
      and now < schedule.sampling_ends(shot)
      and schedule.samples_due(shot) <= first_due
      and has_sample_next(shot)
  })
}

// Samples are a shot's most widely spaced frames, so one that's waiting goes before its others.
fn has_sample_next(shot: Shot) -> Bool {
  for offset in 0..shot.frames.size by spacing.between_samples(shot.frames.size) {
    if shot.status(offset) is :waiting { return schedule.may_go_ahead(shot, offset) }
  }

  false
}

// Until one of a shot's frames has been timed, its estimates keep growing, and it would be thinned
// a step at a time. So its own plan waits, but not once a worker is free to act on it.
fn awaits_first_time(shot: Shot, machine: Machine) -> Bool {
  machine.running.size >= machine.workers
    and machine.now < schedule.sampling_ends(shot)
    and shot.count(:running) > 0
    and not estimates.has_timed_frame(shot.frames)
}

// A frame that has run over its estimate is expected to run over by as much again. If none of its
// shot's frames has been timed, it's expected to run for as long again as it has so far.
fn time_left_running(shot: Shot, times: [RenderTime], now: Moment) -> List<Duration> {
  is_timed = estimates.has_timed_frame(shot.frames)
  var left = List<Duration>()
  for offset, frame in shot.frames {
    :running(since) = frame else continue
    so_far = now - since  // This is negative if the clock has been set back.
    left.push(if is_timed { (times[offset] - so_far).abs() } else { max(so_far, 0s) })
  }

  left
}

fn waiting_samples(shot: Shot, times: [RenderTime], now: Moment) -> List<Sample> {
  var samples = List<Sample>()
  for offset, frame in shot.frames {
    if frame is :pending and schedule.sample_due(shot, offset, now) is some(due) {
      samples.push(Sample { due, time: times[offset] })
    }
  }

  samples
}

fn demand_of(shot: Shot, times: [RenderTime], now: Moment) -> Demand {
  var demand = Demand {
    priority: shot.order.priority,
    deadline: shot.order.deadline,
    needs_every_frame: shot.order.needs_every_frame,
    current: shot.plan,
    samples: waiting_samples(shot, times, now),
  }

  for offset, frame in shot.frames {
    if frame is not :pending { continue }
    edit pass = if Stride.every_fourth.includes(offset) {
      demand.fourths
    } else if Stride.every_second.includes(offset) {
      demand.seconds
    } else {
      demand.rest
    }

    pass.add_frame(times[offset])
  }

  demand
}
