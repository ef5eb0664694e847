// Shares out the time before each deadline.
//
// First every shot is given the least that it can be reviewed with, which is every fourth frame, or
// all of them if it needs that. Then the shots are filled in, most important first, for as long as
// that leaves every deadline met. A shot that has missed its deadline keeps its stride, and gets
// only what nobody else needs.
//
// Samples are weighed as a part of their own shot's least. If that fits, they also leave less time
// for the extra frames of the shots that they go ahead of.
import ./plans { Outlook, Plan, Stride }
import ./shots { Priority }

// The share of the time before a deadline that's left spare for bad estimates. A better plan needs
// more room than one that the owner already has, so that a close call doesn't flip back and forth.
const percent_spare_to_keep = 5
const percent_spare_to_improve = 10

// Some frames that haven't started.
pub data Work { frames: Size = 0, time: Duration = 0s, longest: Duration = 0s }

pub fn Work.add_frame(edit self, time: Duration) {
  self = @plus(Work { frames: 1, time, longest: time })
}

fn Work.plus(self, other: Work) -> Work {
  Work {
    frames: @frames + other.frames,
    time: @time + other.time,
    longest: max(@longest, other.longest),
  }
}

// What one shot has left to do. Each frame is in the first of the three passes that has it.
pub data Demand {
  priority: Priority,
  deadline: Moment,
  needs_every_frame: Bool,
  current: Plan,
  fourths: Work = Work {},
  seconds: Work = Work {},
  rest: Work = Work {},
  samples_if_on_time: List<Sample> = [],  // these are among the fourths too
}

// A frame that goes ahead of all the work that's due later.
pub data Sample { due: Moment, time: Duration }

// `running` has the time that each running frame has left.
pub data Machine { now: Moment, workers: Int, running: List<Duration> = [] }

// Returns a plan for each demand. Of two that are equally important, the earlier one is favored.
pub fn plan(demands: [Demand], machine: Machine) -> List<Plan> {
  claim result.size == demands.size

  // After its deadline, a shot is late and its spacing is fixed.
  claim every at, demand in demands {
    if demand.deadline <= machine.now {
      result[at].is_late() and result[at].stride == demand.current.stride
    }
  }

  var budget = Budget.new(demands, machine)
  var chosen = demands.map(demand => Plan { stride: thinnest(demand) })
  ranked = List.filled_by(demands.size, at => at).sorted_by(at => -demands[at].priority)
  live = ranked.filter(at => demands[at].deadline > machine.now)
  for at in live {
    if not budget.admit(demands[at]) { chosen[at].outlook = :crowded_out }
  }

  // A late shot gets only what's left, so nothing has to make way for its samples or its tail.
  for at in live.filter(one => not chosen[one].is_late()) {
    budget.reserve_tail(demands[at], chosen[at].stride)
    budget.put_samples_ahead(demands[at])
  }

  // Equally important shots all get every second frame before any of them gets every frame.
  for equals in live.chunks_by(at => demands[at].priority) {
    for at in equals {
      if chosen[at].is_late() { chosen[at].outlook = budget.give_remainder(demands[at]) }
    }

    for at in equals { budget.fill_in(demands[at], edit chosen[at], :every_fourth) }
    for at in equals { budget.fill_in(demands[at], edit chosen[at], :every_second) }
    for at in equals.filter(one => not chosen[one].is_late()) {
      budget.settle(demands[at], chosen[at].stride)
    }
  }

  overdue = ranked.filter(at => demands[at].deadline <= machine.now)
  for done, at in overdue {
    invariant every earlier in overdue[..done] {
      chosen[earlier].is_late() and chosen[earlier].stride == demands[earlier].current.stride
    }

    chosen[at] = Plan { ..demands[at].current, outlook: budget.give_overdue(demands[at]) }
  }

  chosen
}

fn thinnest(demand: Demand) -> Stride {
  if demand.needs_every_frame { :every_frame } else { :every_fourth }
}

fn work_at(demand: Demand, stride: Stride) -> Work {
  match stride {
    :every_fourth => demand.fourths
    :every_second => demand.fourths.plus(demand.seconds)
    :every_frame => demand.fourths.plus(demand.seconds).plus(demand.rest)
  }
}

// The least that a shot can be reviewed with.
fn essentials(demand: Demand) -> Work { work_at(demand, thinnest(demand)) }

// All the workers' time before one deadline, and how much of it nothing has been planned for.
type Window {
  end: Moment,
  total: Duration,
  unplanned: Duration,
  // what the other workers may lose at the end, while one is on the last frame
  tail: Duration = 0s,
  samples_ahead: Duration = 0s,  // for later shots' samples, which go before the work due at `end`
  has_settled_shot: Bool = false,  // one that's due at `end`, and outranks what's still to plan
}

// How much of the unplanned time is of no use to more work, which is due by the window's end.
fn Window.lost_to(self, deadline: Moment) -> Duration {
  // Work that's due at the end waits for the samples. It delays no long frame that outranks it,
  // since that goes first, so it can use the tail.
  if deadline == @end { return @samples_ahead }

  // Work that's due sooner does delay the long frames. The samples are only a reason to refuse it
  // if together they'd delay a shot that outranks it.
  if @has_settled_shot { @tail + @samples_ahead } else { @tail }
}

type Budget { now: Moment, workers: Int, windows: List<Window> }

fn Budget.new(demands: [Demand], machine: Machine) -> Budget {
  ends = demands.map(demand => demand.deadline).filter(end => end > machine.now)
  windows = Set.of(ends).map(end => {
    span = end - machine.now
    total = span * machine.workers
    var unplanned = total
    for left in machine.running { unplanned -= min(left, span) }
    Window { end, total, unplanned }
  })

  Budget { now: machine.now, workers: machine.workers, windows }
}

// Work that's due at one deadline also uses up the time before every later one.
fn Budget.spend(edit self, time: Duration, due: Moment) {
  for edit window in @windows {
    if window.end >= due { window.unplanned -= time }
  }
}

// Work that's due sooner goes first. So whatever is planned from now on has to leave time for the
// longest frame that this shot has been given to run on alone.
fn Budget.reserve_tail(edit self, demand: Demand, stride: Stride) {
  tail = work_at(demand, stride).longest * (@workers - 1)
  for edit window in @windows {
    if window.end == demand.deadline { window.tail = max(window.tail, tail) }
  }
}

fn Budget.put_samples_ahead(edit self, demand: Demand) {
  for sample in demand.samples_if_on_time {
    for edit window in @windows {
      if sample.due <= window.end < demand.deadline { window.samples_ahead += sample.time }
    }
  }
}

// This shot has its plan, which nothing that's planned from now on may spoil.
fn Budget.settle(edit self, demand: Demand, stride: Stride) {
  @reserve_tail(demand, stride)
  for edit window in @windows {
    if window.end == demand.deadline { window.has_settled_shot = true }
  }
}

fn Budget.spare(self, deadline: Moment, percent_spare: Int) -> Duration {
  var least = forever
  for window in @windows {
    if window.end < deadline { continue }
    margin = window.total / 100 * percent_spare
    least = min(least, window.unplanned - margin - window.lost_to(deadline))
  }

  least
}

// Spends the work's time if it fits. A frame can't be split between workers, so each has to fit
// too.
fn Budget.try_spend(edit self, work: Work, deadline: Moment, is_improvement: Bool) -> Bool {
  if work.frames == 0 { return true }
  percent_spare = if is_improvement { percent_spare_to_improve } else { percent_spare_to_keep }
  if work.longest > deadline - @now or work.time > @spare(deadline, percent_spare) { return false }
  @spend(work.time, deadline)
  true
}

fn Budget.admit(edit self, demand: Demand) -> Bool {
  @try_spend(essentials(demand), demand.deadline, is_improvement: demand.current.is_late())
}

fn Budget.give_remainder(edit self, demand: Demand) -> Outlook {
  @set_aside(essentials(demand), demand.deadline, percent_spare_to_keep)
}

fn Budget.give_overdue(edit self, demand: Demand) -> Outlook {
  work = work_at(demand, demand.current.stride)
  @set_aside(work, @now + plans.overdue_horizon, percent_spare_to_improve)
}

// Sets aside what's left for work that will be late, unless that's too little for a frame.
fn Budget.set_aside(edit self, work: Work, due: Moment, percent_spare: Int) -> Outlook {
  spare = @spare(due, percent_spare)
  if spare * work.frames < work.time { return :crowded_out }
  @spend(min(spare, work.time), due)
  :late
}

// If the shot is planned at the stride `from`, halves that if the frames in between fit.
fn Budget.fill_in(edit self, demand: Demand, edit chosen: Plan, from: Stride) {
  if chosen.is_late() or chosen.stride != from { return }
  (finer, work) = match from {
    :every_fourth => (Stride.every_second, demand.seconds)
    :every_second => (Stride.every_frame, demand.rest)
    :every_frame => return
  }

  is_improvement = finer.step < demand.current.stride.step
  if @try_spend(work, demand.deadline, is_improvement) { chosen.stride = finer }
}
