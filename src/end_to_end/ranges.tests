// `amend --frames`, with the real daemon and its clients on a simulated machine.
import tasks
import server/scenarios { HostProcess, read_file, run_command, wait }
import ../helpers/disk { files_in, frame_file, pictures }
import ../helpers/fake_programs { rendered }
import ../helpers/machine {
  frames, refused, send_raw, start_daemon, submit_with_scene, with_machine,
}
import ../helpers/printed { column, listed, notices, strip }
import ../helpers/reel_player { played }

with scenarios

fn with_walk(terms: Str, scene: Str, test_scene: fn(HostProcess)) {
  with_machine(() => {
    daemon = start_daemon(renderer: "number")
    submit_with_scene("walk", terms, scene)
    test_scene(daemon)
  })
}

// Runs a command that prints nothing, and returns the frames that are then rendered, sorted.
fn rendered_after(command: Str) -> List<Int> {
  before = rendered().size
  expect frames(command) == ""
  wait(20s)
  rendered()[before..].sorted()
}

test "a longer range renders just the frames that it adds" {
  with_walk("--frames 1001-1006 --by 8h", "0s", _ => {
    expect rendered_after("amend walk --frames 999-1008") == [999, 1000, 1007, 1008]
    all = List.filled_by(10, at => 999 + at)
    for _ in 1..=2 {
      expect column("walk", "VERSION") == "1"
        and listed("finished") == all
        and rendered().size == 10
      expect pictures() == all.map(frame => "{frame}")
      scenarios.kill()
      _ = start_daemon(renderer: "number")
      wait(2s)
    }
  })
}

test "frames that leave keep their files and their reels, and are rendered if they join again" {
  with_walk("--frames 1-8 --by 8h", "0s", _ => {
    _ = frames("reel dailies walk")
    expect rendered_after("amend walk --frames 3-6").is_empty()
    expect strip("walk") == "ffff" and listed("finished") == [3, 4, 5, 6] and pictures().size == 8
    _ = frames("reel dailies walk")
    expect read_file("q/reels/dailies/v2/cut.txt")?.starts_with("1 walk v1 3 3\n") == true

    expect rendered_after("amend walk --frames 1-8") == [1, 2, 7, 8]
    expect rendered_after("amend walk --frames 1-8").is_empty()
    expect rendered_after("amend walk --frames 20") == [20]
    expect strip("walk") == "f" and listed("finished") == [20] and column("walk", "VERSION") == "1"
    expect played(1) == "1 2 3 4 5 6 7 8" and played(2) == "3 4 5 6"
  })
}

test "a range goes with other terms on the socket, and a failed frame stays failed" {
  with_walk("--frames 1-6 --by 8h", "0s fail:2 fail:5", _ => {
    told = frames("notices")
    request = `{"amend":["walk",{"range":"4-8","priority":70}]}` + "\n"
    expect send_raw([request.replace("4-8", "8-4")]).contains("can't be read")
    expect send_raw([request.replace(`"range":"4-8",`, "").replace("70", "60")]) == `"done"` + "\n"
    expect column("walk", "PRIORITY") == "60" and strip("walk") == "fxffxf"

    expect send_raw([request]) == `"done"` + "\n"
    expect column("walk", "PRIORITY") == "70" and frames("notices") == told
    expect listed("failed") == [5] and listed("finished") == [4, 6, 7, 8]
    expect rendered_after("retry walk") == [5]
  })
}

test "spacing counts from the new first frame" {
  with_walk("--frames 1001-1010 --by 8s", "2s", _ => {
    wait(10s)
    expect strip("walk") == "fsssfsssfs"
    expect rendered_after("amend walk --frames 1003-1012") == [1003, 1007, 1011]
    expect listed("finished") == [1003, 1005, 1007, 1009, 1011] and listed("skipped").size == 5
    expect rendered_after("amend walk --frames 1007-1012").is_empty()
  })
}

test "a refused amendment changes nothing" {
  with_walk("--frames 1-6 --by 8h", "0s", _ => {
    submit_with_scene("hero", "--frames 1-4 --by 8h")
    before = frames("status walk")
    full = refused("the queue holds at most 1,000,000 frames, so remove an old shot")
    expect run_command("amend walk --frames 1-999997 --priority 90") == full
    expect run_command("amend walk --frames 0-999999999") == full
    expect run_command("amend walk --frames 1-8 --by 2020-01-01T00:00:00Z")
      == refused("that deadline has already passed")
    expect run_command("amend walk --frames 9-3").exit_code == 2

    scenarios.set_disk_fault(:full)
    expect run_command("amend walk --frames 2-8 --priority 90").stderr.contains("can't be saved")
    expect frames("status walk") == before
  })
}

test "a running frame goes on if it stays in the range, and is stopped if it leaves" {
  with_machine(() => {
    _ = start_daemon("--workers 2", "number")
    submit_with_scene("walk", "--frames 1-5 --by 8h", "10s")
    expect listed("running") == [1, 5]
    _ = frames("amend walk --frames 4-6")
    wait(0.5s)
    expect strip("walk") == "rrw"
    wait(8s)
    expect strip("walk") == "rfr" and pictures() == ["5"]
    wait(20s)
    expect rendered() == [1, 5, 4, 6] and pictures() == ["4", "5", "6"] and notices().is_empty()
  })
}

test "nothing comes of a render whose frame left, even if it joins again before that has ended" {
  (workers, length) = (each(1, 2), each(4s, 20s))
  with_machine(() => {
    _ = start_daemon("--workers {workers}", "stubborn")
    submit_with_scene("walk", "--frames 1-2 --by 8h", "{length}")
    while strip("walk") != "ff" { wait(1s) }
    _ = frames("amend walk --frames 0-2")
    wait(2s)
    for range in ["1-2", "0-2"] { _ = frames("amend walk --frames {range}") }
    wait(length - 1s)
    expect strip("walk") == "rff" and pictures() == ["1", "2"]
    wait(10s)
    expect strip("walk") == "fff" and rendered()[2..] == [0, 0] and notices().is_empty()
    expect files_in("drafts").is_empty()
  })
}

test "a frame whose end the journal hasn't yet taken is kept under its own number" {
  with_walk("--frames 3-4 --by 8h", "10s", _ => {
    scenarios.set_disk_fault(:full)
    wait(10s)
    expect strip("walk") == "rw" and pictures() == ["3"]
    wait(1s)
    scenarios.set_disk_fault(:ok)
    _ = frames("amend walk --frames 1-4")
    expect listed("finished") == [3]
    wait(2m)
    expect strip("walk") == "ffff" and rendered().sorted() == [1, 2, 3, 4]
  })
}

type Few = Int where 0 <= it <= 5

// A new range, and what happens before the next one.
data Recut { first: Few, more_frames: Few, seconds: Few, has_kill: Bool }

fn times_rendered(frame: Int) -> Int { rendered().count(other => other == frame) }

// How many times each frame of the range had been rendered when it joined, and when it was first
// listed as finished or failed.
type Witness { on_joining: Map<Int, Int>, on_ending: Map<Int, Int> = Map() }

fn Witness.follow(edit self, first: Int, last: Int) {
  @on_joining.retain((frame, _) => first <= frame <= last)
  @on_ending.retain((frame, _) => first <= frame <= last)
  for frame in first..=last { _ = @on_joining.get_or_insert(frame, times_rendered(frame)) }
}

fn Witness.look(edit self) {
  (finished, failed) = (listed("finished"), listed("failed"))
  expect failed.all(frame => frame == 3)
  expect finished.all(frame => read_file(frame_file(frame)) == "{frame}")
  ended = finished + failed
  expect @on_ending.all((frame, count) => ended.has(frame) and times_rendered(frame) == count)
  for frame in ended {
    @on_ending[frame] = times_rendered(frame)
    expect @on_ending[frame] > @on_joining[frame]
  }
}

test "however the range changes, a frame is rendered after it joins and is kept until it leaves" (
  recuts: [Recut; 5],
  more_workers: Few,
  is_stubborn: Bool,
) {
  set_time_limit(120s)
  (options, renderer) =
    ("--workers {1 + more_workers}", if is_stubborn { "stubborn" } else { "number" })
  with_machine(() => {
    _ = start_daemon(options, renderer)
    submit_with_scene("walk", "--frames 2 --by 8h", "2.5s fail:3")
    var witness = Witness { on_joining: Map.of_pairs([(2, 0)]) }
    for recut in recuts {
      last = recut.first + recut.more_frames
      witness.follow(recut.first, last)
      _ = frames("amend walk --frames {recut.first}-{last}")
      wait(1s * recut.seconds)
      witness.look()
      if recut.has_kill {
        scenarios.kill()
        _ = start_daemon(options, renderer)
      }
    }

    wait(30s)
    witness.look()
    expect witness.on_ending.size == witness.on_joining.size
  })
}

test "amendments that come at once each take effect whole, and cost no frame that they all keep" {
  with_machine(() => {
    _ = start_daemon("--workers 3", "number")
    submit_with_scene("walk", "--frames 4-5 --by 8h", "5s")
    terms = ["1-5 --priority 1", "5-6 --priority 5", "3-7 --priority 3"]
    _ = simulate(only: [], () => tasks.map(terms, one => frames("amend walk --frames {one}")))
    wait(1m)
    expect "{listed("finished")[0]}" == column("walk", "PRIORITY") and times_rendered(5) == 1
    expect strip("walk") == if column("walk", "PRIORITY") == "5" { "ff" } else { "fffff" }
  })
}
