// Sums up the queue's estimates for the planner, and turns its answers into changes.
import ./estimates
import ./lateness { Eased }
import ./planner { Demand, Machine, Sample }
import ./plans { Plan, Stride }
import ./sampling
import ./schedule
import ./shots { RenderTime, Shot }
import ./state { Change, Queue }

// Returns a change for each shot whose plan should now be different. The shots that are
// `passed_over` for their scenes aren't in line, so no plan waits for their samples.
pub fn replans(
  queue: Queue,
  workers: Int,
  now: Moment,
  eased: Eased = Eased.new(),
  passed_over: Set<Text> = Set(),
) -> List<Change> {
  // A shot that's past its deadline is never called on time again, or given another spacing.
  claim every change in result {
    change is :planned(name, plan, _)
      and queue.shots.get(name) is some(shot)
      and (now < shot.order.deadline or (plan.is_late() and plan.stride == shot.plan.stride))
  }

  waits_for_samples = is_sampling(queue, now, passed_over)
  if waits_for_samples and eased.is_empty() { return [] }
  var machine = Machine { now, workers }, demands = List<Demand>(), names = List<Text>()
  for name, shot in queue.shots {
    invariant demands.size == names.size
    invariant every at, demand in demands {
      queue.shots.get(names[at]) is some(source)
        and demand.deadline == source.order.deadline
        and demand.current == source.plan
    }

    if not shot.frames.any(frame => frame is :pending | :running(_)) { continue }

    // A shot that there's nothing to go by yet takes nothing from the others.
    times =
      estimates.frame_times(shot.frames, now) else List<RenderTime>.filled(shot.frames.size, 0s)
    machine.running.append(time_left_running(shot, times, now))
    if is_open(shot, now) or eased.has(name) {
      demands.push(demand_of(shot, times, now))
      names.push(name)
    }
  }

  var changes = List<Change>()
  for at, plan in planner.plan(demands, machine) {
    shot = queue.shots[names[at]]
    if plan == shot.plan or lateness.stays_late(shot, plan, eased, now) { continue }
    if not eased.has(names[at]) and (waits_for_samples or awaits_first_time(shot, machine)) {
      continue
    }

    changes.push(:planned(names[at], plan, now))
  }

  changes
}

// Whether there's anything left to decide about a shot.
fn is_open(shot: Shot, now: Moment) -> Bool {
  if now < shot.order.deadline { shot.frames.has(:pending) } else { shot.count(:waiting) > 0 }
}

// While samples are next in line, a new plan would change nothing that's rendered, and each sample
// might overturn it. So the plans wait for them, unless they're taking longer than their share.
pub fn is_sampling(queue: Queue, now: Moment, passed_over: Set<Text> = Set()) -> Bool {
  dues = queue.shots.filter_map((name, shot) => {
    if not passed_over.has(name) and is_open(shot, now) { schedule.due(shot, now) } else { none }
  })

  first_due = dues.min() else return false
  queue.shots.any((name, shot) => {
    not passed_over.has(name) and sampling.is_ahead_of(shot, first_due, now)
  })
}

// Until one of a shot's frames has been timed, its estimates keep growing, and it would be thinned
// a step at a time. So its own plan waits, but not once a worker is free to act on it.
fn awaits_first_time(shot: Shot, machine: Machine) -> Bool {
  machine.running.size >= machine.workers
    and machine.now < sampling.ends(shot)
    and shot.count(:running) > 0
    and not estimates.has_timed_frame(shot.frames)
}

// A frame that has run over its estimate is expected to run over by as much again. If none of its
// shot's frames has been timed, it's expected to run for as long again as it has so far.
fn time_left_running(shot: Shot, times: [RenderTime], now: Moment) -> List<Duration> {
  is_timed = estimates.has_timed_frame(shot.frames)
  var left = List<Duration>()
  for offset, frame in shot.frames {
    :running(since) = frame else continue
    so_far = now - since  // This is negative if the clock has been set back.
    left.push(if is_timed { (times[offset] - so_far).abs() } else { max(so_far, 0s) })
  }

  left
}

// The waiting frames that go ahead if the planner finds that the shot is on time.
fn samples_if_on_time(shot: Shot, times: [RenderTime], now: Moment) -> List<Sample> {
  var samples = List<Sample>()
  for offset, frame in shot.frames {
    if frame is :pending and sampling.due_ahead(shot, offset, is_late: false, now) is some(due) {
      samples.push(Sample { due, time: times[offset] })
    }
  }

  samples
}

fn demand_of(shot: Shot, times: [RenderTime], now: Moment) -> Demand {
  var demand = Demand {
    priority: shot.order.priority,
    deadline: shot.order.deadline,
    needs_every_frame: shot.order.needs_every_frame,
    current: shot.plan,
    samples_if_on_time: samples_if_on_time(shot, times, now),
  }

  for offset, frame in shot.frames {
    if frame is not :pending { continue }
    edit pass = if Stride.every_fourth.includes(offset) {
      demand.fourths
    } else if Stride.every_second.includes(offset) {
      demand.seconds
    } else {
      demand.rest
    }

    pass.add_frame(times[offset])
  }

  demand
}
