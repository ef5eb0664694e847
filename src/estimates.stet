// Predicts each frame's render time from the nearest frames on either side that have been timed.
import ./shots { Frame, RenderTime }

type Timing { offset: Size, took: RenderTime }

// A frame that ran out of time was slow, but one that crashed may have done so at once.
fn measured_time(frame: Frame) -> RenderTime? {
  match frame {
    :finished(took) | :failed(:timed_out(took)) | :failed_after(:timed_out(took), _) => took
    :pending | :running(_) | :failed(_) | :failed_after(_, _) => none
  }
}

fn time_to_crash(frame: Frame) -> RenderTime? {
  :failed_after(failure, took) = frame else return none
  if failure is :timed_out(_) { none } else { took }
}

fn time_so_far(frame: Frame, now: Moment) -> RenderTime? {
  :running(since) = frame else return none
  max(now - since, 0s)  // The clock may have been set back.
}

fn timings(frames: [Frame], time_of: fn(Frame) -> RenderTime?) -> List<Timing> {
  var found = List<Timing>()
  for offset, frame in frames {
    if time_of(frame) is some(took) { found.push(Timing { offset, took }) }
  }

  found
}

pub fn has_timed_frame(frames: [Frame]) -> Bool {
  frames.any(frame => measured_time(frame) is not none)
}

// Returns a time for every frame, or none if there's nothing to go by. Until a frame has finished,
// the running ones give a lower bound. So does a frame that crashed, which counts if it took longer
// than the others suggest.
pub fn frame_times(frames: [Frame], now: Moment) -> List<RenderTime>? {
  var known = timings(frames, measured_time)
  if known.is_empty() { known = timings(frames, frame => time_so_far(frame, now)) }
  times = spread(known, frames.size)
  slow_crashes = timings(frames, time_to_crash).filter(crash => {
    times is not some(expected) or crash.took > expected[crash.offset]
  })

  if slow_crashes.is_empty() { return times }
  spread((known + slow_crashes).sorted_by(timing => timing.offset), frames.size)
}

// Fills in the times around those that are known, which are in order.
fn spread(known: [Timing], frame_count: Size) -> List<RenderTime>? {
  var previous = copy try known.first()
  var times = List.filled(previous.offset, previous.took)
  for next in known {
    for offset in previous.offset + 1..next.offset { times.push(between(previous, next, offset)) }
    times.push(next.took)
    previous = next
  }

  times.grow_to(frame_count, previous.took)
  times
}

// The time on a straight line from one timed frame to the next.
fn between(left: Timing, right: Timing, offset: Size) -> RenderTime {
  require left.offset < offset < right.offset
  claim min(left.took, right.took) <= result <= max(left.took, right.took)

  left.took + (right.took - left.took) * (offset - left.offset) / (right.offset - left.offset)
}
