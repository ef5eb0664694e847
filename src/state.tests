import ./samples { evening, order, submission }
import ./shots { Status }

fn submit(name: Str, frames: Int) -> Change { :submitted(submission(order(name, frames))) }

fn job(version: Int, offset: Size) -> Job { Job { name: "a", version, offset } }

fn statuses(changes: [Change]) -> List<Status> {
  var queue = Queue.new()
  for change in changes { queue.apply(change) }
  shot = queue.shots["a"]
  List.filled_by(shot.frames.size, offset => shot.status(offset))
}

test "a frame waits, runs, and then finishes, fails or waits again" {
  expect statuses([
    submit("a", 5),
    :started(job(1, 0), evening),
    :started(job(1, 1), evening),
    :started(job(1, 2), evening),
    :started(job(1, 3), evening),
    :ended(job(1, 0), :finished(1s), evening),
    :ended(job(1, 1), :failed(:no_output), evening),
    :ended(job(1, 2), :interrupted, evening),
  ]) == [:finished, :failed, :waiting, :running, :waiting]
}

test "a replaced version's frames don't count, even if they finish later" {
  expect statuses([
    submit("a", 2),
    :started(job(1, 0), evening),
    :started(job(1, 1), evening),
    :ended(job(1, 0), :finished(1s), evening),
    submit("a", 2),
    :started(job(2, 1), evening),
    :ended(job(1, 1), :finished(1s), evening),
  ]) == [:waiting, :running]
}
