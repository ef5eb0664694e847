import ./shots { Status }
import ./helpers/fixtures { evening, order, submission }

fn submit(name: Str, frames: Int) -> Change { :submitted(submission(order(name, frames))) }

fn job(version: Int, frame: Int) -> Job { Job { name: "a", version, frame } }

fn statuses(changes: [Change]) -> List<Status> {
  var queue = Queue.new()
  for change in changes { queue.apply(change) }
  shot = queue.shots["a"]
  List.filled_by(shot.frames.size, offset => shot.status(offset))
}

test "a frame waits, runs, and then finishes, fails or waits again" {
  expect statuses([
    submit("a", 5),
    :frame_started(job(1, 1), evening),
    :frame_started(job(1, 2), evening),
    :frame_started(job(1, 3), evening),
    :frame_started(job(1, 4), evening),
    :frame_ended(job(1, 1), :finished(1s), evening),
    :frame_ended(job(1, 2), :failed(:no_output), evening),
    :frame_ended(job(1, 3), :interrupted, evening),
  ]) == [:finished, :failed, :waiting, :running, :waiting]
}

test "a replaced version's frames don't count, even if they finish later" {
  expect statuses([
    submit("a", 2),
    :frame_started(job(1, 1), evening),
    :frame_started(job(1, 2), evening),
    :frame_ended(job(1, 1), :finished(1s), evening),
    submit("a", 2),
    :frame_started(job(2, 2), evening),
    :frame_ended(job(1, 2), :finished(1s), evening),
  ]) == [:waiting, :running]
}

test "an earlier build's jobs count from the first frame, and only for their own version" {
  second = LegacyJob { name: "a", version: 2, offset: 1 }
  expect statuses([
    submit("a", 3),
    submit("a", 3),
    :legacy_started(second, evening),
    :legacy_started(LegacyJob { ..second, version: 1, offset: 2 }, evening),
    :legacy_ended(LegacyJob { ..second, version: 1 }, :interrupted, evening),
    :legacy_ended(second, :finished(1s), evening),
  ]) == [:waiting, :finished, :waiting]
}
