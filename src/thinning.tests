// Judges whether a shot has to be as thin as it is. It uses neither the planner nor its estimates.
// Each frame is taken to be as slow as its shot's slowest so far, so it only objects if there's
// time by any estimate. It's strictest for shots whose frames are all alike.
import ./shots { Shot }
import ./spacing
import ./state { Queue }

pub fn is_timed(shot: Shot) -> Bool { shot.frames.any(frame => frame is :finished(_)) }

fn slowest(shot: Shot, now: Moment) -> Duration {
  finished = shot.frames.filter_map(frame => if frame is :finished(took) { took } else { none })
  running =
    shot.frames.filter_map(frame => if frame is :running(since) { now - since } else { none })
  failed =
    shot.frames.filter_map(frame => if frame is :failed_after(_, took) { took } else { none })
  max(finished.max() else running.max() else 0s, failed.max() else 0s)
}

// The most time that some of a shot's frames can take, leaving out those that have started.
fn time_for(shot: Shot, now: Moment, is_wanted: fn(Size) -> Bool) -> Duration {
  var count = 0
  for offset, frame in shot.frames {
    if frame is :pending and is_wanted(offset) { count += 1 }
  }

  slowest(shot, now) * count
}

// The most time before `end` that a shot's running frames can be expected to take.
fn time_running(shot: Shot, now: Moment, end: Moment) -> Duration {
  var total = 0s
  for frame in shot.frames {
    :running(since) = frame else continue
    so_far = now - since
    total += min(max(slowest(shot, now) - so_far, so_far), end - now)
  }

  total
}

// The spacing that `other` may have before `thinned` gets more, or none if it's owed
// nothing.
fn step_owed(other: Shot, thinned: Shot) -> Int? {
  least = if other.order.needs_every_frame { 1 } else { 4 }

  // A shot's own plan may be waiting until one of its frames has been timed.
  planned = if is_timed(other) { other.plan.stride.step } else { 1 }
  finer = thinned.plan.stride.step / 2
  if other.order.name == thinned.order.name { return finer }
  if other.order.priority > thinned.order.priority { return planned }
  if other.order.priority == thinned.order.priority { return min(max(planned, finer), least) }
  if other.plan.is_late() and is_timed(other) { none } else { least }
}

// The most time before `end` that has to be found if `thinned` gets the next finer spacing.
fn time_needed(queue: Queue, thinned: Shot, now: Moment, end: Moment) -> Duration {
  var needed = 0s
  for _, shot in queue.shots {
    owed = if now < shot.order.deadline <= end { step_owed(shot, thinned) } else { none }
    needed += time_running(shot, now, end)

    // A late shot gets only what's left, however long its samples would take.
    has_samples = not (shot.plan.is_late() and is_timed(shot))
    needed += time_for(shot, now, offset => {
      (has_samples and spacing.is_sample(shot, offset))
        or (owed is some(step) and offset % step == 0)
    })
  }

  needed
}

// The longest that one worker may be left with a frame that's due at `end`, because the thinned
// shot's extra frames went before it. A shot that's no more important is only owed its least.
fn last_frame_time(queue: Queue, thinned: Shot, now: Moment, end: Moment) -> Duration {
  if end == thinned.order.deadline { return 0s }
  var longest = 0s
  for _, shot in queue.shots {
    is_whole = shot.order.needs_every_frame or shot.order.priority > thinned.order.priority
    owed = time_for(shot, now, offset => is_whole or offset % 4 == 0)
    if shot.order.deadline == end and owed > 0s { longest = max(longest, slowest(shot, now)) }
  }

  longest
}

// Whether the next finer spacing would leave a tenth of the time spare, before this shot's deadline
// and each later one, if the less important shots only had what they need for review.
pub fn is_needlessly_thin(queue: Queue, shot: Shot, workers: Int, now: Moment) -> Bool {
  deadline = shot.order.deadline
  if shot.plan.stride is :every_frame or now + slowest(shot, now) >= deadline { return false }
  ends = Set.of(queue.shots.map((_, other) => max(other.order.deadline, deadline)))
  ends.all(end => {
    idle = last_frame_time(queue, shot, now, end) * (workers - 1)
    (time_needed(queue, shot, now, end) + idle) * 10 <= (end - now) * workers * 9
  })
}
