import ./helpers/fixtures { evening }

fn work(frames: Int, each_takes: Duration) -> Work {
  var total = Work {}
  for _ in 0..frames { total.add_frame(each_takes) }
  total
}

// A shot with this many hours of one-minute frames, which is due in ten hours.
fn shot(hours: Int, priority: Int = 50) -> Demand {
  Demand {
    priority,
    deadline: evening + 10h,
    needs_every_frame: false,
    current: Plan {},
    fourths: work(hours * 15, 1m),
    seconds: work(hours * 15, 1m),
    rest: work(hours * 30, 1m),
  }
}

fn whole_shot(hours: Int, priority: Int = 50) -> Demand {
  Demand { ..shot(hours, priority), needs_every_frame: true }
}

fn decide(demands: [Demand], workers: Int = 1, running: [Duration] = []) -> Text {
  chosen = plan(demands, Machine { now: evening, workers, running })
  chosen.map(one => if one.is_late() { one.outlook.name } else { "{one.stride.step}" }).join(" ")
}

test "the less important shot is thinned, by no more than is needed" {
  expect decide([shot(4, 10), shot(5, 90)]) == "1 1"
  expect decide([shot(8, 10), shot(5, 90)]) == "2 1"
  expect decide([shot(12, 10), shot(5, 90)]) == "4 1"
  expect decide([shot(12, 10), shot(5, 90)], workers: 2) == "1 1"
}

test "an important shot is thinned before another has nothing to show" {
  expect decide([shot(8, 10), shot(9, 90)]) == "2 2"
  expect decide([whole_shot(4, 10), shot(9, 90)]) == "1 2"
}

test "equally important shots share the night" {
  expect decide([shot(7), shot(7)]) == "2 2"
  expect decide([shot(6), shot(6)]) == "1 2"
}

test "a shot that can't be done takes what's left, but not what others need for review" {
  expect decide([whole_shot(30, 90), shot(4, 10)]) == "late 4"
  expect decide([whole_shot(30, 10), shot(4, 90)]) == "late 1"
  expect decide([whole_shot(30, 90), whole_shot(30, 10)]) == "late crowded_out"
}

test "an early shot makes room for a more important one that's due later" {
  later = Demand { ..shot(16, 90), deadline: evening + 20h }
  expect decide([shot(5, 10), later]) == "2 1"
}

// An unimportant shot that's due in twenty hours, and has only a sample left.
fn sampled(time: Duration, due: Duration) -> Demand {
  Demand {
    ..shot(0, 0),
    deadline: evening + 20h,
    fourths: work(1, time),
    samples_if_on_time: [Sample { due: evening + due, time }],
  }
}

test "running frames and samples take time too" {
  expect decide([shot(9)], running: [1h]) == "2"
  expect decide([shot(9), sampled(1h, due: 1h)]) == "2 1"
  expect decide([shot(9), sampled(1h, due: 11h)]) == "1 1"
}

test "a late shot's samples take nothing from the others" {
  expect decide([shot(9), sampled(30h, due: each(1h, 11h))]) == "1 crowded_out"
}

test "samples that wait for a shot only thin it for a more important one that they go ahead of" {
  sooner = Demand { ..shot(4, 50), deadline: evening + 5h }
  expect decide([sooner, whole_shot(2, 10), sampled(5h, due: 8h)]) == "1 1 1"
  expect decide([sooner, whole_shot(2, 90), sampled(5h, due: 8h)]) == "2 1 1"
}

test "more workers don't help a frame that's longer than the night" {
  expect decide([Demand { ..shot(1), rest: work(1, 11h) }], workers: 8) == "2"
}

test "a shot that's due sooner leaves time for a long frame that outranks its extra ones" {
  long = Demand { ..shot(0), rest: work(3, 4h) }
  sooner = Demand { ..shot(20, 10), deadline: evening + 8h }
  expect decide([long, sooner], workers: 4) == "1 2"
  expect decide([long, Demand { ..sooner, deadline: long.deadline }], workers: 4) == "1 1"
  important = Demand { ..sooner, priority: 90 }
  expect decide([long, important], workers: 4) == "1 1"
  expect decide([Demand { ..long, needs_every_frame: true }, important], workers: 4) == "1 2"
}

test "an overdue shot keeps its stride, and only gets time that nobody else needs" {
  overdue = Demand { ..shot(4, 90), deadline: evening, current: Plan { stride: :every_second } }
  expect plan([overdue], Machine { now: evening, workers: 1 })
    == [Plan { stride: :every_second, outlook: :late }]
  expect decide([overdue, Demand { ..shot(80, 10), deadline: evening + 100h }]) == "late 1"
  expect decide([overdue, Demand { ..shot(92, 10), deadline: evening + 100h }]) == "crowded_out 1"
}

test "a close call leaves the plan as it is" {
  close = Demand { ..shot(9), rest: work(290, 1m) }
  expect decide([close]) == "1"
  expect decide([Demand { ..close, current: Plan { stride: :every_second } }]) == "2"
}

type Small = Int where 0 <= it <= 5

data Sketch {
  priority: Small,
  hours_away: Small,
  size: Small,
  minutes: Small,
  whole: Bool,
  current: Plan,
}

fn drawn(sketch: Sketch) -> Demand {
  frame_time = 1m * (1 + sketch.minutes * 3)
  Demand {
    priority: sketch.priority,
    deadline: evening + 1h * (1 + sketch.hours_away * 2),
    needs_every_frame: sketch.whole,
    current: sketch.current,
    fourths: work(sketch.size, frame_time),
    seconds: work(sketch.size, frame_time),
    rest: work(sketch.size * 2, frame_time),
  }
}

// The time that a shot takes, at every `step`th frame.
fn time_at(demand: Demand, step: Int) -> Duration {
  (demand.fourths.time + demand.seconds.time + demand.rest.time) / step
}

// Whether one worker that goes by deadline does all of these with `percent` of the time to spare.
fn fits(demands: [Demand], times: [Duration], percent: Int) -> Bool {
  var clock = 0s
  for at in List.filled_by(demands.size, i => i).sorted_by(i => demands[i].deadline) {
    clock += times[at]
    if clock * 100 > (demands[at].deadline - evening) * (100 - percent) { return false }
  }

  true
}

test "what's promised fits, and a thinned shot wouldn't fit any finer" (sketches: List<Sketch>) {
  demands = sketches.map(drawn)
  chosen = plan(demands, Machine { now: evening, workers: 1 })
  times = List.filled_by(demands.size, at => if chosen[at].is_late() {
    0s
  } else {
    time_at(demands[at], chosen[at].stride.step)
  })

  expect fits(demands, times, 5)

  for at, demand in demands {
    if demand.needs_every_frame { expect chosen[at].stride is :every_frame }
    if chosen[at].stride is :every_frame or chosen.any(one => one.is_late()) { continue }
    var finer = copy times
    finer[at] = times[at] * 2
    expect not fits(demands, finer, 10)
  }
}

test "a less important shot's extra frames make no difference to a plan" (
  sketches: List<Sketch>,
  cutoff: Small,
) {
  demands = sketches.map(drawn)
  trimmed = demands.map(demand => if demand.priority >= cutoff or demand.needs_every_frame {
    demand
  } else {
    Demand { ..demand, seconds: Work {}, rest: Work {} }
  })

  machine = Machine { now: evening, workers: 1 }
  (with_extras, without) = (plan(demands, machine), plan(trimmed, machine))
  for at, demand in demands {
    if demand.priority >= cutoff { expect with_extras[at] == without[at] }
  }
}
