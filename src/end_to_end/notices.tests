// What an owner is told when a shot gets its frames back.
import server/scenarios { read_file, wait, write_file }
import ../plans { Plan }
import ../requests { Caller }
import ../shots { Amendment }
import ../state { Job, Queue }
import ../helpers/fixtures { ann, evening, order, submission, told_to_ann }
import ../helpers/machine { frames, start_daemon, with_machine }
import ../helpers/printed { notices }

with scenarios

const as_asked = "every frame is now planned, as asked"
const untimed = "every frame is planned for now, but none has been timed yet"
const has_time = "there's now time for every frame"
const thinned = "thinned to every second frame, which should be done by the deadline"
const late = "every fourth frame is planned, but won't be done by the deadline"

test "an owner is told once that a thinned shot has its frames back as they asked" {
  with_machine(() => {
    write_file("scenes/a", "1s")
    _ = start_daemon("--workers 2 --notify mail")
    _ = frames("submit walk a --frames 1-80 --by 30s")
    wait(8s)
    expect notices() == [thinned]
    for _ in 1..=2 { _ = frames("amend walk --every-frame --by 1h") }
    wait(2s)
    expect notices() == [thinned, as_asked]
    expect read_file("mailbox") == "to root: walk v1: {thinned}\nto root: walk v1: {as_asked}\n"
  })
}

test "an owner isn't told that there's time before any of their frames has been timed" {
  with_machine(() => {
    write_file("scenes/a", "1s")
    write_file("scenes/b", "20s")
    _ = start_daemon()
    _ = frames("submit poster b --frames 1 --by 1h")
    _ = frames("submit walk a --frames 1-100 --by 30s")
    wait(0.5s)
    for _ in 1..=24 {
      wait(1s)
      _ = frames("status")
    }

    expect notices() == [late, untimed, late]
  })
}

type Step = planned(Plan) | amended(needs_every_frame: Bool?) | timed

test "whatever changes a plan, there's one notice of it, which is true" (steps: List<Step>) {
  var queue = Queue.new(), is_timed = false
  queue.apply(:submitted(submission(order("a", 8))))
  for step in steps {
    (before, told_before) = (queue.shots["a"].plan, told_to_ann(queue))
    match step {
      :planned(proposed) => queue.apply(:planned("a", proposed, evening))
      :amended(needs_every_frame) => {
        amendment = Amendment { needs_every_frame }
        queue.apply(requests.amend(queue, Caller { user: ann() }, "a", amendment, evening))
      }
      :timed => {
        job = Job { name: "a", version: 1, frame: 1 }
        queue.apply(:frame_started(job, evening))
        queue.apply(:frame_ended(job, :finished(1s), evening))
        is_timed = true
      }
    }

    plan = queue.shots["a"].plan
    if plan.stride == before.stride and plan.is_late() == before.is_late() {
      expect told_to_ann(queue) == told_before
      continue
    }

    expect told_to_ann(queue).size == told_before.size + 1
    notice = told_to_ann(queue)[told_before.size]
    expect notice.contains(plan.stride.words) and (notice == as_asked) == (step is :amended(_))
    if step is :planned(_) and plan == Plan {} {
      expect notice == if is_timed { has_time } else { untimed }
    }
  }
}
