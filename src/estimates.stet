// Predicts each frame's render time from the nearest frames on either side that have been timed.
import ./shots { Frame, RenderTime }

type Timing { offset: Size, took: RenderTime }

// A frame that crashed says nothing about its neighbors, but one that ran out of time does.
fn measured_time(frame: Frame) -> RenderTime? {
  match frame {
    :finished(took) | :failed(:timed_out(took)) => took
    :pending | :running(_) | :failed(_) => none
  }
}

fn time_so_far(frame: Frame, now: Moment) -> RenderTime? {
  :running(since) = frame else return none
  max(now - since, 0s)  // The clock may have been set back.
}

fn timings(frames: [Frame], time_of: fn(Frame) -> RenderTime?) -> List<Timing> {
  var found = List<Timing>()
  for offset, frame in frames {
    if time_of(frame) is some(took) { found.push(Timing { offset, took }) }
  }

  found
}

pub fn has_timed_frame(frames: [Frame]) -> Bool {
  frames.any(frame => measured_time(frame) is not none)
}

// Returns a time for every frame, or none if there's nothing to go by. Until a frame has finished,
// the running ones give a lower bound.
pub fn frame_times(frames: [Frame], now: Moment) -> List<RenderTime>? {
  var known = timings(frames, measured_time)
  if known.is_empty() { known = timings(frames, frame => time_so_far(frame, now)) }
  var previous = copy try known.first()
  var times = List.filled(previous.offset, previous.took)
  for next in known {
    for offset in previous.offset + 1..next.offset { times.push(between(previous, next, offset)) }
    times.push(next.took)
    previous = next
  }

  times.grow_to(frames.size, previous.took)
  times
}

// The time on a straight line from one timed frame to the next.
fn between(left: Timing, right: Timing, offset: Size) -> RenderTime {
  require left.offset < offset < right.offset
  claim min(left.took, right.took) <= result <= max(left.took, right.took)

  left.took + (right.took - left.took) * (offset - left.offset) / (right.offset - left.offset)
}
