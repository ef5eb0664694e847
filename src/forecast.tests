// Whole nights, in which the real planner and schedule are given frames of known lengths.
import random
import ./reports
import ./shots { Order, Outcome, Submission }
import ./spacing
import ./state { Job }
import ./thinning { is_needlessly_thin, is_timed }
import ./helpers/fixtures { evening, order, submission }

// A shot whose frames take `first` at its start and `last` at its end. Unless it's steady, each
// takes up to 20% more or less. If it's broken, each crashes at the end of that time. But a blank
// first frame finishes in a second.
data Costed {
  order: Order,
  first: Duration,
  last: Duration,
  is_steady: Bool = false,
  submitted: Moment = evening,
  is_broken: Bool = false,
  starts_blank: Bool = false,
}

fn costed(name: Str, frames: Int, priority: Int, each_takes: Duration) -> Costed {
  Costed { order: Order { ..order(name, frames), priority }, first: each_takes, last: each_takes }
}

fn Costed.time_of(self, offset: Size) -> Duration {
  if @starts_blank and offset == 0 { return 1s }
  smooth = @first + (@last - @first) * offset / @order.range.size()
  if @is_steady { return smooth }
  smooth * (80 + offset * offset * 7919 % 1009 % 41) / 100
}

fn Costed.outcome_of(self, offset: Size) -> Outcome {
  crashes = @is_broken and not (@starts_blank and offset == 0)
  if crashes { :failed(:killed(9)) } else { :finished(@time_of(offset)) }
}

type Night { queue: Queue = Queue.new(), plan_changes: Int = 0 }

// The least time that a shot's waiting frames can take, going by those that have finished.
fn least_time_needed(shot: Shot) -> Duration {
  times = shot.frames.filter_map(frame => if frame is :finished(took) { took } else { none })
  (times.min() else 0s) * shot.count(:waiting)
}

// How much of the workers' time before `end` is taken by a shot of which no frame has been timed.
fn time_taken_untimed(shot: Shot, now: Moment, end: Moment) -> Duration {
  if shot.count(:finished) > 0 { return 0s }
  var taken = 0s
  for frame in shot.frames {
    if frame is :running(since) { taken += min(now + (now - since), end) - now }
  }

  taken
}

// Whether the workers have time for all that's listed as on time, going by what the queue knows.
fn promises_fit(queue: Queue, workers: Int, now: Moment) -> Bool {
  promised = queue.shots.values().filter(shot => {
    now < shot.order.deadline and not shot.plan.is_late() and least_time_needed(shot) > 0s
  })

  promised.all(shot => {
    var needed = 0s
    for other in promised {
      if other.order.deadline <= shot.order.deadline { needed += least_time_needed(other) }
    }

    for _, other in queue.shots {
      needed += time_taken_untimed(other, now, shot.order.deadline)
    }

    needed <= (shot.order.deadline - now) * workers
  })
}

fn has_waiting_sample(shot: Shot) -> Bool {
  spacing.next_frame(shot) is some(offset) and spacing.is_sample(shot, offset)
}

fn Night.replan(edit self, workers: Int, now: Moment) {
  for change in lateness.missed_reviews(@queue, now) { @queue.apply(change) }
  steps_before = Map.of_pairs(@queue.shots.map((name, shot) => (copy name, shot.plan.stride.step)))
  for change in replans(@queue, workers, now) {
    @queue.apply(change)
    @plan_changes += 1
  }

  // Only a sample that hasn't started is a reason to leave a promise that can't be kept.
  is_sampled = not @queue.shots.any((_, shot) => has_waiting_sample(shot))
  if is_sampled { expect promises_fit(@queue, workers, now) }

  // A shot is never thinned needlessly, and only stays so while plans are waiting for samples.
  for name, shot in @queue.shots {
    if shot.plan.stride.step > steps_before[name] or (is_sampled and is_timed(shot)) {
      expect not is_needlessly_thin(@queue, shot, workers, now)
    }
  }
}

// Whether a shot that's on time, and due by `end`, has a frame waiting that it needs for review.
fn has_promise_waiting(queue: Queue, now: Moment, end: Moment) -> Bool {
  queue.shots.any((_, shot) => {
    now < shot.order.deadline <= end
      and not shot.plan.is_late()
      and spacing.next_frame(shot) is some(offset)
      and (shot.order.needs_every_frame or offset % 4 == 0)
  })
}

fn Night.start(edit self, job: Job, workers: Int, now: Moment) {
  // No shot gets more than it needs for review out of time that another has been promised.
  shot = @queue.shots[job.name]
  if not shot.order.needs_every_frame and (job.frame - 1) % 4 != 0 {
    expect promises_fit(@queue, workers, now)
  }

  // A late shot gets only what's left, once there's a frame to judge it by.
  if shot.plan.is_late() and is_timed(shot) {
    expect not has_promise_waiting(@queue, now, shot.order.deadline)
  }

  were_plans_waiting = is_sampling(@queue, now)
  @queue.apply(:frame_started(job, now))
  if were_plans_waiting { @replan(workers, now) }
}

fn play(costs: [Costed], workers: Int, until: Moment = evening + 10h) -> Night {
  var night = Night {}, now = evening, running = List<(Moment, Outcome, Job)>()
  while now < until {
    for cost in costs.filter(one => one.submitted == now) {
      night.queue.apply(:submitted(Submission { ..submission(cost.order), at: now }))
    }

    night.replan(workers, now)
    while running.size < workers and schedule.next_job(night.queue, now) is some(job) {
      cost = costs.first_where(one => one.order.name == job.name) else panic("it was submitted")
      night.start(job, workers, now)
      running.push((now + cost.time_of(job.frame - 1), cost.outcome_of(job.frame - 1), job))
    }

    arrivals = costs.map(cost => cost.submitted).filter(arrival => arrival > now)
    now = min(now + 10m, (arrivals + running.map(((ends, _, _)) => ends)).min() else until)
    for (ends, outcome, job) in running {
      if ends <= now <= until { night.queue.apply(:frame_ended(job, outcome, now)) }
    }

    running.retain(((ends, _, _)) => ends > now)
  }

  night
}

// The closest even spacing at which all of a shot's frames are finished.
fn Night.spacing_of(self, name: Str) -> Int? {
  frames = @queue.shots[name].frames
  copy [1, 2, 4].first_where(step => frames.chunks(step).all(chunk => chunk[0] is :finished(_)))
}

test "a night that's long enough thins nothing" {
  workers = each(1, 4)
  night = play([costed("a", 100, 90, 2m * workers), costed("b", 150, 10, 2m * workers)], workers)
  expect night.spacing_of("a") == 1 and night.spacing_of("b") == 1 and night.plan_changes == 0
}

test "a short night thins the less important shots, and decides that once" {
  workers = each(1, 4)
  night = play(
    [
      costed("crowd", 200, 10, 2m * workers),
      costed("walk", 120, 50, 2m * workers),
      costed("hero", 140, 90, 2m * workers),
    ],
    workers,
  )
  expect ["hero", "walk", "crowd"].map(name => night.spacing_of(name) else 0) == [1, 2, 4]
  expect night.queue.shots["crowd"].count(:skipped) == 150 and night.plan_changes == 2
}

test "a shot that gets heavier is seen to from its samples" {
  explosion = Costed { ..costed("explosion", 200, 90, 10s), last: 4m }
  night = play([costed("walk", 120, 10, 2m), explosion], 1)
  expect night.spacing_of("explosion") == 1 and night.spacing_of("walk") == 2
}

test "a shot that needs every frame keeps them all, even if it can't be done" {
  var long = costed("long", 500, 90, 2m)
  long.order.needs_every_frame = true
  night = play([long, costed("walk", 120, 10, 2m)], 1)
  shot = night.queue.shots["long"]
  expect shot.plan.is_late() and shot.count(:skipped) == 0
  expect night.spacing_of("long") == 2 and night.spacing_of("walk") == 4
}

test "sampling many heavy shots leaves each a frame, and time for the important one" {
  heavy = List.filled_by(20, i => costed("heavy{i}", 32, 10, 10m))
  night = play(heavy + [costed("hero", 100, 90, 5m)], 1)
  expect night.spacing_of("hero") is not none
  expect night.queue.shots.all((_, shot) => shot.count(:finished) > 0)
}

test "after the review, a late shot is completed and skipped frames stay skipped" {
  var long = costed("long", 500, 90, 2m)
  long.order.needs_every_frame = true
  night = play([long, costed("walk", 120, 10, 2m)], 1, evening + 30h)
  expect night.spacing_of("long") == 1 and night.queue.shots["walk"].count(:skipped) == 90
}

type Percent = Int where 0 <= it <= 100

data Sketch {
  priority: Percent,
  frames: Percent,
  first: Percent,
  last: Percent,
  whole: Bool,
  is_early: Bool,
}

test "whenever there's time for it, every shot has something to watch" (
  sketches: [Sketch; 4],
  is_parallel: Bool,
) {
  workers = if is_parallel { 3 } else { 1 }
  var costs = List<Costed>(), needed = 0s
  for at, sketch in sketches {
    var cost = costed("s{at}", 1 + sketch.frames, sketch.priority, 30s + 6s * sketch.first)
    cost.last = 30s + 6s * sketch.last
    cost.order.needs_every_frame = sketch.whole
    if sketch.is_early { cost.order.deadline = evening + 8h }
    for offset in 0..=sketch.frames {
      if sketch.whole or offset % 4 == 0 { needed += cost.time_of(offset) }
    }

    costs.push(cost)
  }

  for deadline in [evening + 8h, evening + 10h] {
    night = play(costs, workers, deadline)
    for cost in costs.filter(one => one.order.deadline == deadline) {
      name = cost.order.name
      if cost.order.needs_every_frame { expect night.queue.shots[name].count(:skipped) == 0 }
      if needed <= 7h * workers {
        expect night.spacing_of(name) is some(step)
          and (step == 1 or not cost.order.needs_every_frame)
      }
    }
  }
}

data Still { priority: Percent, length: Percent, due: Percent }

// `play` looks at every plan and at every frame that starts.
test "whatever else is running, no shot is promised or given time that another needs" (
  sketches: [Sketch; 3],
  stills: [Still; 2],
) {
  var costs = List<Costed>()
  for at, still in stills {
    var cost = costed("still{at}", 1, still.priority, 1h + 12m * still.length)
    cost.order.deadline = evening + 2h + 30m * still.due
    costs.push(cost)
  }

  for at, sketch in sketches {
    var cost = costed("s{at}", 20 + sketch.frames, sketch.priority, 5m + 12s * sketch.first)
    cost.order.needs_every_frame = sketch.whole
    if sketch.is_early { cost.order.deadline = evening + 8h }
    costs.push(cost)
  }

  _ = play(costs, workers: 3)
}

test "an important shot that comes later takes the extra frames of one that was whole" {
  hero = Costed { ..costed("hero", 150, 90, 2m), submitted: evening + 2h }
  night = play([costed("crowd", 240, 10, 2m), hero], 1)
  expect night.spacing_of("hero") == 1 and night.spacing_of("crowd") == 2
}

// Two to five shots that come in the first three hours, and mostly want more than the night has.
// They're drawn from a seed, since generated numbers tend to be too small to fill it.
fn busy_evening(seed: u32, workers: Int, is_steady: Bool) -> List<Costed> {
  var dice = random.new(seed), costs = List<Costed>()
  for at in 0..2 + dice.below(4) {
    each_takes = 10s * (3 + dice.below(18)) * workers
    var cost = costed("s{at}", 1 + dice.below(160), 30 * dice.below(4), each_takes)
    cost.is_steady = is_steady
    cost.submitted = evening + 10m * dice.below(19)
    cost.order.deadline = evening + [8h, 10h, 10h, 12h][dice.below(4)]
    cost.order.needs_every_frame = dice.below(5) == 0
    costs.push(cost)
  }

  costs
}

type Workers = Int where 1 <= it <= 3

// `play` looks at every plan and at every frame that starts.
test "whenever the shots come, none is promised too much or thinned too far" (
  seed: u32,
  workers: Workers,
) {
  _ = play(busy_evening(seed, workers, is_steady: false), workers, evening + 12h)
}

// The time for every `step`th frame of one shot, all of the others that are at least as important,
// and what the rest need for review.
fn time_to_give(step: Int, favored: Order, costs: [Costed]) -> Duration {
  var total = 0s
  for cost in costs {
    is_whole = cost.order.needs_every_frame or cost.order.priority >= favored.priority
    own_step = if cost.order == favored { step } else if is_whole { 1 } else { 4 }
    for offset in 0..cost.order.range.size() by own_step { total += cost.time_of(offset) }
  }

  total
}

// Plays `costs` and `others` together, and expects each of `costs` to have all that there's time
// for by its review, as if the others weren't there.
fn check_reviews(costs: [Costed], workers: Int, others: [Costed] = []) {
  last_arrival = costs.map(cost => cost.submitted).max() else evening
  thinnable = costs.filter(cost => not cost.order.needs_every_frame and not cost.is_broken)
  for Costed { order: wanted, .. } in thinnable {
    night = play(costs + others, workers, wanted.deadline)

    // A tenth is left spare, and a twentieth covers the frames that had already started.
    usable = (wanted.deadline - last_arrival) * workers * 85 / 100
    for step in [1, 2, 4].filter(one => time_to_give(one, wanted, costs) <= usable) {
      expect night.spacing_of(wanted.name) is some(got) and got <= step
    }
  }
}

test "by its review, no shot has lost frames to a less important one's extra frames" (
  seed: u32,
  workers: Workers,
) {
  check_reviews(busy_evening(seed, workers, is_steady: true), workers)
}

test "a shot whose frames crash takes no more from the others than if they'd finished" (
  seed: u32,
  workers: Workers,
  starts_blank: Bool,
) {
  var dice = random.new(seed)
  var broken = costed("broken", 60 + dice.below(100), 0, 1m * (2 + dice.below(4)) * workers)
  broken.order.deadline = evening + [8h, 10h][dice.below(2)]
  hero = costed("hero", 60 + dice.below(100), 90, 2m * workers)
  costs = [hero, Costed { ..broken, is_broken: true, starts_blank }]
  check_reviews(costs.map(cost => Costed { ..cost, is_steady: true }), workers)
}

test "however long its frames are, a shot doesn't lose those that come before another's extra ones" (
  seed: u32,
  is_whole: Bool,
) {
  var dice = random.new(seed)
  (workers, frames, each_takes) =
    (2 + dice.below(5), 2 + dice.below(14), 15m * (2 + dice.below(10)))

  // What a shot needs for review comes first, however unimportant it is.
  priority = if is_whole { [0, 10, 90][dice.below(3)] } else { 90 }
  var hero = costed("hero", frames, priority, each_takes)
  hero.order.needs_every_frame = is_whole

  // There's time to time one frame, to render all of them side by side, and for the crowd's least.
  span = each_takes * (1 + frames.ceil_div(workers)) * 3 / 2
  hero.order.deadline = evening + span
  crowd_frames = 20 + dice.below(100)
  crowd_time = span * workers * (40 + dice.below(40)) / 100
  var crowd = costed("crowd", crowd_frames, 10, crowd_time / crowd_frames)
  crowd.order.deadline = evening + span * (60 + dice.below(40)) / 100

  costs = [hero, crowd].map(cost => Costed { ..cost, is_steady: true })
  expect play(costs, workers, hero.order.deadline).spacing_of("hero") == 1
}

test "no shot loses frames to ones that are no more important, and can wait for days" (
  seed: u32,
  workers: Workers,
) {
  var dice = random.new(seed), later = List<Costed>()
  for at in 0..1 + dice.below(12) {
    var cost = costed("later{at}", 1 + dice.below(12), 0, 10m * (1 + dice.below(3)) * workers)
    cost.order.deadline = evening + 24h * (4 + dice.below(4))
    later.push(cost)
  }

  tonight = busy_evening(seed, workers, is_steady: true)
  check_reviews(tonight.map(cost => Costed { ..cost, submitted: evening }), workers, later)
}

test "however long a shot's samples take, they cost nothing to one that's due in its first half" (
  seed: u32,
  workers: Workers,
  is_whole: Bool,
) {
  var dice = random.new(seed)
  each_takes = 10m * (1 + dice.below(12))
  var crowd = costed("crowd", 1 + dice.below(200), 0, each_takes)

  // It comes while crowd's first frames are running, and fits in the time that they leave.
  deadline = evening + 4h + 10m * dice.below(6)
  usable = (deadline - (evening + each_takes)) * workers * (30 + dice.below(50)) / 100
  var hero = costed("hero", 60, 100, usable / 60)
  hero.submitted = evening + 5m
  hero.order.deadline = deadline
  hero.order.needs_every_frame = is_whole

  // If crowd can be done at all, what it needs for review comes before hero's extra frames.
  if not is_whole and each_takes * crowd.order.range.size() / 4 < 10h * workers {
    crowd.order.range.last = 4 * (10h * workers).ms() / each_takes.ms() + 8
  }

  var still = costed("still", 1, [0, 100][dice.below(2)], 1m)
  still.submitted = hero.submitted
  still.order.deadline = evening + 5h + 30m * dice.below(14)

  night =
    play([crowd, hero, still].map(cost => Costed { ..cost, is_steady: true }), workers, deadline)
  expect night.spacing_of("hero") == 1

  // Until one of crowd's frames has been timed, it may seem that it can be done.
  for notice in night.queue.shots["hero"].notices {
    :replanned(plan) = notice.news else continue
    expect plan == Plan {} or (not plan.is_late() and notice.at < evening + each_takes)
  }
}

test "an important shot that's due days later doesn't lose frames to tonight's extra ones" (
  seed: u32,
  workers: Workers,
) {
  var dice = random.new(seed)
  var hero = costed("hero", 80 + dice.below(80), 90, 10m * workers)
  hero.order.deadline = evening + 24h + 1h * dice.below(12)
  crowd = costed("crowd", 40 + dice.below(40), 10, 7m * workers)
  check_reviews([hero, crowd].map(cost => Costed { ..cost, is_steady: true }), workers)
}

test "a running frame that the planned spacing leaves out doesn't make a shot late" {
  outlook = each(plans.Outlook.on_time, plans.Outlook.late)
  var queue = Queue.new()
  queue.apply(:submitted(submission(order("a", 2))))
  first = Job { name: "a", version: 1, frame: 1 }
  for job in [first, Job { ..first, frame: 2 }] { queue.apply(:frame_started(job, evening)) }
  queue.apply(:planned("a", Plan { stride: :every_second, outlook }, evening))
  queue.apply(:frame_ended(first, :finished(1m), evening + 1m))
  expect lateness.missed_reviews(queue, evening + 11h).is_empty()
  expect replans(queue, 2, evening + 11h).is_empty()
  expect not reports.summary(queue.shots["a"], evening + 11h).is_late
}
