// Whether a shot's samples go ahead of the other frames, and when they're then due. spacing.stet
// says which frames are samples.
import ./estimates
import ./shots { Shot }
import ./spacing

fn quarter(shot: Shot) -> Duration { (shot.order.deadline - shot.submitted) / 4 }

// A shot is sampled in the first quarter of its time. After that its frames compete by priority, so
// that sampling many heavy shots can't use up the night.
pub fn ends(shot: Shot) -> Moment { shot.submitted + quarter(shot) }

// Samples are due in the third quarter of a shot's time. So they go ahead of the other shots for
// the same review, but not of those for one that's over while this shot still has half of its time.
fn last_due(shot: Shot) -> Moment { shot.order.deadline - quarter(shot) }

// Returns when a frame is due if it goes ahead as a sample, or none if it waits like any other. The
// wider a sample's spacing, the sooner it's due, so tonight's shots take turns. The first frame
// goes ahead until the deadline, since a plan needs one time.
//
// `is_late` isn't read from the shot's plan, since the planner is about to decide that afresh.
pub fn due_ahead(shot: Shot, offset: Size, is_late: Bool, now: Moment) -> Moment? {
  if is_late and not goes_ahead_when_late(shot, offset) { return none }
  cutoff = if offset == 0 { shot.order.deadline } else { ends(shot) }
  if not spacing.is_sample(shot, offset) or now >= cutoff { return none }
  gaps = spacing.widest(offset) / spacing.between_samples(shot.frames.size)
  last_due(shot) - quarter(shot) + quarter(shot) / min(gaps, spacing.max_samples)
}

// A late shot gets only what's left, so its samples wait like its other frames. But it still needs
// a first frame to be judged by.
fn goes_ahead_when_late(shot: Shot, offset: Size) -> Bool {
  offset == 0 and not estimates.has_timed_frame(shot.frames)
}

// Whether a shot is still being sampled, and its next frame goes ahead of the work that's due then.
pub fn is_ahead_of(shot: Shot, due: Moment, now: Moment) -> Bool {
  if now >= ends(shot) or last_due(shot) > due { return false }

  // Samples are a shot's most widely spaced frames, so one that's waiting goes before its others.
  for offset in 0..shot.frames.size by spacing.between_samples(shot.frames.size) {
    if shot.status(offset) is :waiting {
      return not shot.plan.is_late() or goes_ahead_when_late(shot, offset)
    }
  }

  false
}
