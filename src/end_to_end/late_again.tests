// What becomes of a shot that was late once, and has finished.
import server/scenarios { read_file, wait, write_file }
import ../helpers/disk { frame_file, touch, write_coarsely }
import ../helpers/machine { frames, start_daemon, with_machine }
import ../helpers/printed { notices, strip }

with scenarios

const options = "--notify mail"
const late = "every frame is planned, but won't be done by the deadline"

fn is_listed_late() -> Bool { frames("status").contains(", late") }

fn with_finished_late_shot(scene: fn()) {
  with_machine(() => {
    write_file("scenes/s", "2s")
    _ = start_daemon(options)
    _ = frames("submit walk s --frames 5 --by 1s --every-frame")
    wait(3s)
    expect strip("walk") == "f" and notices() == [late]
    scene()
  })
}

fn restart() {
  scenarios.kill()
  _ = start_daemon(options)
}

test "an owner is told again if their shot gains frames and misses its new deadline" {
  has_restart = each(false, true)
  with_finished_late_shot(() => {
    _ = frames("amend walk --by 6s")
    if has_restart { restart() }
    _ = frames("amend walk --frames 5-12")
    wait(7s)
    expect is_listed_late() and notices() == [late, late]
    expect read_file("mailbox") == "to root: walk v1: {late}\n".repeat(2)
  })
}

test "the same holds if both amendments are answered before any plan is made" {
  with_finished_late_shot(() => {
    // They wait behind a submission, which is refused when its scene is touched.
    write_coarsely("scenes/new", "2s")
    commands = [
      "submit walk new --frames 1 --by 1h",
      "amend walk --by 6s",
      "amend walk --frames 5-12",
    ]
    clients = commands.map(command => {
      client = scenarios.start_command(command)
      wait(0.1s)
      client
    })

    touch("scenes/new")
    expect clients.map(client => client.wait_for_exit(3s)) == [1, 0, 0]
    wait(7s)
    expect notices() == [late, late]
  })
}

test "there's no second notice if one amendment gives a shot more time and too many frames" {
  with_finished_late_shot(() => {
    _ = frames("amend walk --by 6s --frames 5-12")
    wait(7s)
    expect is_listed_late() and notices() == [late]
  })
}

test "a shot that gains a frame with hours to go isn't late" {
  (is_sampling, is_retried) = (each(true, false), each(false, true))
  with_finished_late_shot(() => {
    if is_sampling { _ = frames("submit crowd a.scene --frames 1-40 --by 4h") }
    _ = frames("amend walk --by 8h")
    if is_retried { scenarios.remove_file(frame_file(5)) }
    _ = frames(if is_retried { "retry walk" } else { "amend walk --frames 4-5" })
    expect strip("walk").has(if is_sampling { 'w' } else { 'r' })
    expect scenarios.consistently(3s, () => not is_listed_late()) and notices() == [late]
  })
}

type Few = Int where 1 <= it <= 9
type Step = due_in(seconds: Few) | due_tomorrow | range_to(more: Few) | redone | restarted | idle

test "whatever is done to a shot, its owner is told of each deadline that it was on time for" (
  steps: [(Step, Few); 8],
) {
  set_time_limit(120s)
  with_finished_late_shot(() => {
    var deadline = Clock.now() - 2s
    var told_when_on_time: Size? = none
    for (step, seconds) in steps {
      match step {
        :due_in(_) | :due_tomorrow => {
          time = if step is :due_in(count) { 1s * count } else { 24h }
          deadline = Clock.now() + time
          _ = frames("amend walk --by {time.ms()}ms")
        }
        :range_to(more) => { _ = frames("amend walk --frames 5-{5 + more / 2}") }
        :redone => {
          if read_file(frame_file(5)) is not none { scenarios.remove_file(frame_file(5)) }

          _ = frames("retry walk")
        }
        :restarted => restart()
        :idle => {}
      }

      for _ in 0..seconds {
        (told, is_late) = (notices().count(notice => notice == late), is_listed_late())
        if is_late {
          expect deadline - Clock.now() < 1h
          expect told_when_on_time is not some(before)
            or notices().count(notice => notice == late) > before
        } else if Clock.now() < deadline {
          told_when_on_time = told
        }

        wait(0.7s)
      }
    }
  })
}
