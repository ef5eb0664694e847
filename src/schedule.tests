import ./shots { Order }
import ./helpers/fixtures { evening, order, queue_of, submission }

// The shot and the offset of each frame, in the order that they start.
fn starts(orders: [Order], now: Moment = evening) -> Text {
  var queue = Queue.new(), started = List<Text>()
  for each_order in orders { queue.apply(:submitted(submission(each_order))) }

  while next_job(queue, now) is some(job) {
    started.push("{job.name}{job.frame - 1}")
    queue.apply(:frame_started(job, now))
  }

  started.join(" ")
}

test "tonight's shots are all sampled first, and then the earlier deadline goes first" {
  later = Order { ..order("b", 5), deadline: evening + 11h, priority: 90 }
  expect starts([later, order("a", 5)]) == "a0 b0 a4 b4 a2 a1 a3 b2 b1 b3"
}

test "next week's samples wait for a shot that's wanted in an hour" {
  next_week = Order { ..order("b", 2), deadline: evening + 168h }
  urgent = Order { ..order("a", 3), deadline: evening + 1h }
  expect starts([next_week, urgent]) == "a0 a2 a1 b0 b1"
}

test "next week's first frame only goes before tonight's extra ones if it's more important" {
  next_week = Order { ..order("b", 5), deadline: evening + 168h }
  expect starts([next_week, order("a", 5)]) == "a0 a4 a2 a1 a3 b0 b4 b2 b1 b3"
  important = Order { ..next_week, priority: 90 }
  expect starts([important, order("a", 5)]) == "a0 a4 b0 a2 a1 a3 b4 b2 b1 b3"
}

test "a late shot's samples wait for another's frames, but for the first if none has been timed" {
  (letters, first_started) = each(("fwwww", "hero"), ("wwwwf", "hero"), ("wwwww", "crowd"))
  var queue = queue_of([("crowd", letters), ("hero", "fwwwf")])
  queue.apply(:amended_at("hero", shots.Amendment { needs_every_frame: true }, evening))
  expect next_job(queue, evening)?.name == "crowd"
  queue.apply(:planned("crowd", plans.Plan { outlook: each(:late, :crowded_out) }, evening))
  expect next_job(queue, evening)?.name == first_started
}

test "shots that are equally important fill in together" {
  expect starts([order("a", 4), order("b", 4)]) == "a0 b0 a2 b2 a1 a3 b1 b3"
}

test "a shot that has missed its review waits for tomorrow's, but not for next week's" {
  tomorrow = Order { ..order("b", 2), deadline: evening + 34h }
  expect starts([order("a", 2), tomorrow], evening + 11h) == "b0 b1 a0 a1"
  next_week = Order { ..order("b", 2), deadline: evening + 168h }
  expect starts([order("a", 2), next_week], evening + 11h) == "b0 a0 a1 b1"
}

test "every shot gets what it needs for review before any is filled in" {
  whole = Order { ..order("b", 3), priority: 10, needs_every_frame: true }
  expect starts([order("a", 3), whole]) == "a0 b0 b2 b1 a2 a1"
}
