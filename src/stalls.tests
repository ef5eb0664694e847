import system { FileTime }
import tasks
import ./marks { Mark }
import ./helpers/fixtures { order, submission }

fn shot(name: Str) -> Shot { Shot.new(submission(order(name, 1)), 1) }

// A scene that has been touched this many times.
fn touched(times: Int) -> Sighting {
  time = FileTime.from_seconds(times)
  Sighting { mark: Mark { device: 1, inode: 1, size: 1, modified: time, changed: time }, route: [] }
}

// Whether a free worker waits for this stalled shot, if it's next.
fn Stalls.wait_for(edit self, name: Str) -> Bool {
  @note_free_worker(name)
  not @is_passed_over(name)
}

test "workers wait for thirty seconds, however many shots have that scene" {
  var stalls = Stalls.new()
  stalls.add(shot("a"), :being_read(touched(1)))
  _ = tasks.sleep(5m)  // No worker is free.
  expect stalls.passed_over().is_empty() and stalls.wait_for("a")
  _ = tasks.sleep(29.9s)
  expect stalls.passed_over().is_empty() and stalls.wait_for("a")
  _ = tasks.sleep(0.1s)
  expect stalls.passed_over().has("a")

  stalls.add(shot("b"), :being_read(touched(1)))
  stalls.add(shot("c"), :being_read(touched(2)))
  expect not stalls.wait_for("b") and stalls.wait_for("c")
}

type Few = Int where 0 <= it <= 3

type Event =
  | found_whole(touches: Few)
  | found_unread(touches: Few)
  | found_missing
  | seconds_pass(Few)

test "whatever is found of a scene, it's waited for once between finished frames" (
  spells: [List<Event>; 2],
) {
  var stalls = Stalls.new(), touches = 0
  for events in spells {
    var began: MonotonicTime? = none, is_over = false
    touches += 1
    stalls.add(shot("a"), :being_read(touched(touches)))
    for event in events {
      if not stalls.passed_over().has("a") and stalls.wait_for("a") {
        began = began else Clock.monotonic()
        expect not is_over and Clock.monotonic() - (began else Clock.monotonic()) < 30s
      } else {
        expect began is not none
      }

      match event {
        :found_whole(more) | :found_unread(more) => {
          touches += more
          if more > 0 { is_over = true }
          now_seen = touched(touches)
          stalls.note_spoiled_render(
            shot("a"),
            if event is :found_whole(_) { :as_submitted(now_seen) } else { :being_read(now_seen) },
          )
        }
        :found_missing => {
          is_over = true
          stalls.add(shot("a"), :unreadable("it's missing"))
        }
        :seconds_pass(count) => { _ = tasks.sleep(7s * count) }
      }
    }

    stalls.note_finished_frame("a")
  }
}
