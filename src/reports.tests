import ./shots { Failure }
import ./state { Change, Job }
import ./helpers/fixtures { bo, evening, order, submission, told_to_ann }

fn queue_after(changes: [Change]) -> Queue {
  var queue = Queue.new()
  queue.apply(:submitted(submission(order("a", 5))))
  for change in changes { queue.apply(change) }
  queue
}

test "the owner, and nobody else, is told of each new plan" {
  queue = queue_after([
    :planned("a", Plan { stride: :every_second }, evening),
    :planned("a", Plan { stride: :every_fourth, outlook: :late }, evening),
    :planned("a", Plan { stride: :every_fourth, outlook: :crowded_out }, evening),
    :planned("a", Plan {}, evening),
  ])
  expect told_to_ann(queue) == [
    "thinned to every second frame, which should be done by the deadline",
    "every fourth frame is planned, but won't be done by the deadline",
    "every frame is planned for now, but none has been timed yet",
  ]
  expect notices_for(queue, bo()).is_empty()
}

fn failing(offset: Size, failure: Failure) -> List<Change> {
  job = Job { name: "a", version: 1, frame: offset + 1 }
  [:frame_started(job, evening), :frame_ended(job, :failed(failure), evening)]
}

test "each kind of failure is told once" {
  queue =
    queue_after(failing(0, :timed_out(1s)) + failing(1, :timed_out(2s)) + failing(2, :exited(3)))
  expect told_to_ann(queue) == [
    "frame 1 failed, and others may: the render command took too long",
    "frame 3 failed, and others may: the render command exited with 3",
  ]
}
