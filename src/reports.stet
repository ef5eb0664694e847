// What the daemon says about its shots.
import ./estimates
import ./lateness
import ./plans { Plan }
import ./shots { FrameNumber, Notice, Order, RenderTime, Shot, Status, User }
import ./state { Queue }

pub data Counts { finished: Size, running: Size, waiting: Size, failed: Size, skipped: Size }

pub data Summary {
  order: Order,
  owner: Text,
  version: Int,
  plan: Plan,
  is_late: Bool = false,  // some planned frames are still to go, and won't be done by the deadline
  counts: Counts,
}

pub data FrameLine {
  frame: FrameNumber,
  status: Status,
  took: RenderTime? = none,
  estimate: RenderTime? = none,
  problem: Text? = none,
}

pub data Listing { summary: Summary, frames: List<FrameLine> }

// A shot with planned frames to go is listed as late from its deadline on, and before that if its
// owner has been told so since it was last on time.
pub spec fn describes(listed: Summary, shot: Shot, now: Moment) -> Bool {
  is_behind =
    shot.order.deadline <= now or (shot.plan.is_late() and shots.last_told(shot.notices).is_late())
  listed.order == shot.order
    and listed.version == shot.version
    and listed.plan == shot.plan
    and listed.is_late == (is_behind and shot.has_planned_frames_left())
}

// Every shot, in order of name.
pub fn overview(queue: Queue, now: Moment) -> List<Summary> {
  claim result.size == queue.shots.size
  claim every _, shot in queue.shots {
    any listed in result { describes(listed, shot, now) }
  }

  summaries = queue.shots.map((_, shot) => summary(shot, now))
  summaries.sorted_by(listed => listed.order.name[..])
}

pub fn summary(shot: Shot, now: Moment) -> Summary {
  claim describes(result, shot, now)

  counts = Counts {
    finished: shot.count(:finished),
    running: shot.count(:running),
    waiting: shot.count(:waiting),
    failed: shot.count(:failed),
    skipped: shot.count(:skipped),
  }

  Summary {
    order: shot.order,
    owner: shot.owner.name,
    version: shot.version,
    plan: shot.plan,
    is_late: lateness.is_listed_late(shot, now),
    counts,
  }
}

pub fn listing(shot: Shot, now: Moment) -> Listing {
  claim describes(result.summary, shot, now)

  // Each frame of the range is listed once, in order, with its status.
  claim result.frames.size == shot.order.range.last - shot.order.range.first + 1
  claim every offset, line in result.frames {
    line.frame == shot.order.range.first + offset and line.status == shot.status(offset)
  }

  // The time that a frame has run for so far is too rough an estimate to show.
  times = if estimates.has_timed_frame(shot.frames) {
    estimates.frame_times(shot.frames, now)
  } else {
    none
  }

  var frames = List<FrameLine>()
  for offset in 0..shot.frames.size {
    frames.push(frame_line(shot, offset, times.map(all => all[offset])))
  }

  Listing { summary: summary(shot, now), frames }
}

fn frame_line(shot: Shot, offset: Size, estimate: RenderTime?) -> FrameLine {
  var line = FrameLine { frame: shot.frame_number(offset), status: shot.status(offset) }
  match shot.frames[offset] {
    :finished(took) => line.took = took
    :failed(failure) | :failed_after(failure, _) => line.problem = failure.message()
    :pending | :running(_) => line.estimate = estimate
  }

  line
}

pub data NoticeLine { at: Moment, shot: Text, version: Int, message: Text }

// The notices about one user's shots, oldest first.
pub fn notices_for(queue: Queue, user: User) -> List<NoticeLine> {
  // An owner is shown every notice of every shot of theirs.
  claim every name, shot in queue.shots {
    shot.owner.id != user.id
      or every notice in shot.notices { result.has(notice_line(name, shot.version, notice)) }
  }

  var lines = List<NoticeLine>()
  for name, shot in queue.shots {
    if shot.owner.id != user.id { continue }
    for notice in shot.notices { lines.push(notice_line(name, shot.version, notice)) }
  }

  lines.sorted_by(line => line.at)
}

fn notice_line(name: Str, version: Int, notice: Notice) -> NoticeLine {
  NoticeLine { at: notice.at, shot: name, version, message: notice.news.message() }
}
