// What the daemon says about its shots.
import ./shots { FrameNumber, Order, RenderTime, Shot, Status }

pub data Counts { finished: Size, running: Size, waiting: Size, failed: Size }

pub data Summary { order: Order, owner: Text, version: Int, counts: Counts }

pub data FrameLine {
  frame: FrameNumber,
  status: Status,
  took: RenderTime? = none,
  problem: Text? = none,
}

pub data Listing { summary: Summary, frames: List<FrameLine> }

pub fn summary(shot: Shot) -> Summary {
  counts = Counts {
    finished: shot.count(:finished),
    running: shot.count(:running),
    waiting: shot.count(:waiting),
    failed: shot.count(:failed),
  }

  Summary { order: shot.order, owner: shot.owner.name, version: shot.version, counts }
}

pub fn listing(shot: Shot) -> Listing {
  var frames = List<FrameLine>()
  for offset in 0..shot.frames.size { frames.push(frame_line(shot, offset)) }
  Listing { summary: summary(shot), frames }
}

fn frame_line(shot: Shot, offset: Size) -> FrameLine {
  var line = FrameLine { frame: shot.frame_number(offset), status: shot.status(offset) }
  match shot.frames[offset] {
    :finished(took) => line.took = took
    :failed(failure) => line.problem = failure.message()
    :pending | :running(_) => {}
  }

  line
}
