import ./helpers/fixtures { ann, bo, evening, order, stamp, submission }

fn queue_with(orders: [Order]) -> Queue {
  var queue = Queue.new()
  for each_order in orders { queue.apply(:submitted(submission(each_order))) }

  queue
}

test "only a shot's owner or the operator can replace it" {
  queue = queue_with([order("a", 10)])
  expect submit(queue, Caller { user: bo() }, order("a", 5), stamp(), evening) fails :not_yours(
    "ann"
  )
  _ = submit(queue, Caller { user: bo() }, order("b", 5), stamp(), evening)
  _ = submit(queue, Caller { user: ann() }, order("a", 5), stamp(), evening)
  _ = submit(queue, Caller { user: bo(), is_operator: true }, order("a", 5), stamp(), evening)
}

test "a deadline has to be in the future" {
  expect submit(
    Queue.new(),
    Caller { user: ann() },
    order("a", 5),
    stamp(),
    evening + 10h,
  ) fails :deadline_passed
}

test "a full queue refuses a new shot, but takes a new version" {
  caller = Caller { user: ann() }
  long = queue_with([order("a", 999_999)])
  _ = submit(long, caller, order("b", 1), stamp(), evening)
  _ = submit(long, caller, order("a", 1_000_000), stamp(), evening)
  expect submit(long, caller, order("b", 2), stamp(), evening) fails :too_many_frames

  many = queue_with(List.filled_by(2000, i => order("s{i}", 1)))
  _ = submit(many, caller, order("s0", 1), stamp(), evening)
  expect submit(many, caller, order("b", 1), stamp(), evening) fails :too_many_shots
}

test "nobody else can amend, retry or remove a shot" {
  (queue, stranger) = (queue_with([order("a", 10)]), Caller { user: bo() })
  expect amend(queue, stranger, "a", Amendment { priority: 0 }, evening) fails :not_yours("ann")
  expect retry(queue, stranger, "a", []) fails :not_yours("ann")
  expect remove(queue, stranger, "a") fails :not_yours("ann")
  expect remove(queue, stranger, "b") fails :no_such_shot
}

test "a deadline can't be moved into the past" {
  queue = queue_with([order("a", 10)])
  expect amend(
    queue,
    Caller { user: ann() },
    "a",
    Amendment { deadline: evening },
    evening,
  ) fails :deadline_passed
}

test "a new range may fill the queue, and takes the room of the old one" {
  (queue, caller) = (queue_with([order("hero", 4), order("walk", 6)]), Caller { user: ann() })
  _ = amend(queue, caller, "walk", Amendment { range: order("walk", 999_996).range }, evening)
  too_long = Amendment { range: order("walk", 999_997).range }
  expect amend(queue, caller, "walk", too_long, evening) fails :too_many_frames
}
