// Chooses the frame that a free worker renders next.
import ./plans { Stride }
import ./sampling
import ./shots { FrameNumber, Shot }
import ./spacing
import ./state { Job, Queue }

// A shot's next frame, and its place in line. The fields are compared in order, and less is sooner.
type Turn {
  is_crowded_out: Bool,
  due: Moment,
  is_optional: Bool,  // if the estimates are wrong, it's these frames that go short
  unimportance: Int,
  closeness: Int,
  submitted: Moment,
  name: Text,
  version: Int,
  offset: Size,
  frame: FrameNumber,
  is_overdue: Bool,
}

Turn is Ordered

// A review that has been missed mustn't cost anyone else theirs.
pub fn due(shot: Shot, now: Moment) -> Moment {
  if now < shot.order.deadline { shot.order.deadline } else { now + plans.overdue_horizon }
}

fn turn_of(shot: Shot, now: Moment) -> Turn? {
  offset = try spacing.next_frame(shot)
  due_as_sample = sampling.due_ahead(shot, offset, shot.plan.is_late(), now)
  is_essential = shot.order.needs_every_frame or Stride.every_fourth.includes(offset)
  Turn {
    is_crowded_out: shot.plan.outlook is :crowded_out and due_as_sample is none,
    due: due_as_sample else due(shot, now),
    is_optional: shot.plan.is_late() or not is_essential,
    unimportance: -shot.order.priority,
    closeness: -spacing.widest(offset),
    submitted: shot.submitted,
    name: shot.order.name,
    version: shot.version,
    offset,
    frame: shot.frame_number(offset),
    is_overdue: shot.order.deadline <= now,
  }
}

// A shot whose first frame is waiting may turn out to need all the time that there is, however far
// off its review. So its first frame goes before any that the planner would then give up for it.
fn Turn.gives_way_to(self, other: Turn) -> Bool {
  other.offset == 0
    and not other.is_overdue
    and (@is_overdue or (@is_optional and other.unimportance < @unimportance))
}

// `passed_over` names the shots that no worker takes or waits for, because of their scenes.
pub fn next_job(queue: Queue, now: Moment, passed_over: Set<Text> = Set()) -> Job? {
  claim if result is some(job) { queue.is_current(job) and not passed_over.has(job.name) }

  // Whichever shots are passed over, a worker is only left free if no other has a frame waiting.
  claim if result is none {
    every name, shot in queue.shots {
      passed_over.has(name)
        or every offset in 0..shot.frames.size { shot.status(offset) is not :waiting }
    }
  }

  turns = queue.shots.filter_map((name, shot) => if passed_over.has(name) {
    none
  } else {
    turn_of(shot, now)
  })

  next = try turns.min()
  turn = turns.filter(other => next.gives_way_to(other)).min() else next
  Job { name: turn.name, version: turn.version, frame: turn.frame }
}
