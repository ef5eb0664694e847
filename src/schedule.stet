// Chooses the frame that a free worker renders next.
import ./plans { Stride }
import ./shots { Shot }
import ./spacing
import ./state { Job, Queue }

// A shot's samples are due a quarter of the way to its deadline. So tonight's shots are all sampled
// before any is filled in, but a shot for next week doesn't hold up one that's wanted in an hour.
pub fn samples_due(shot: Shot) -> Moment {
  shot.submitted + (shot.order.deadline - shot.submitted) / 4
}

// A shot's next frame, and its place in line. The fields are compared in order, and less is sooner.
type Turn {
  is_overdue: Bool,  // a review that has been missed mustn't cost anyone else theirs
  is_crowded_out: Bool,
  due: Moment,
  is_optional: Bool,  // if the estimates are wrong, it's these frames that go short
  unimportance: Int,
  closeness: Int,
  submitted: Moment,
  name: Text,
  version: Int,
  offset: Size,
}

Turn is Ordered

fn turn_of(shot: Shot, now: Moment) -> Turn? {
  offset = try spacing.next_frame(shot)
  is_sample = spacing.is_sample(shot, offset)
  is_essential = shot.order.needs_every_frame or Stride.every_fourth.includes(offset)
  Turn {
    is_overdue: shot.order.deadline <= now,
    is_crowded_out: shot.plan.outlook is :crowded_out and not is_sample,
    due: if is_sample { samples_due(shot) } else { shot.order.deadline },
    is_optional: shot.plan.is_late() or not is_essential,
    unimportance: -shot.order.priority,
    closeness: -spacing.widest(offset),
    submitted: shot.submitted,
    name: shot.order.name,
    version: shot.version,
    offset,
  }
}

pub fn next_job(queue: Queue, now: Moment) -> Job? {
  turns = queue.shots.filter_map((_, shot) => turn_of(shot, now))
  turn = try turns.min()
  Job { name: turn.name, version: turn.version, offset: turn.offset }
}
