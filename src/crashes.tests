// The daemon under kills, power cuts and a failing disk, at each point in its work.
import server/scenarios { read_file, run_command, wait, write_file }
import ./studio { files_in, frames, serve_arguments, strip, with_machine }

with scenarios

// The version that `status` lists, or none if the shot isn't in the queue.
fn listed_version() -> Int? {
  [_, version, ..] = (try frames("status").lines().get(1)).words().list() else return none
  version.to_int()
}

// Every frame that's listed as finished has a file, and every file is a whole frame of its version.
fn check_frames() {
  current = listed_version() else panic("the shot was accepted")
  letters = strip("a")
  for (version, scene) in [(1, "2s"), (2, "1s")] {
    for frame in 1..=2 {
      contents = read_file("q/frames/a/v{version}/a.000{frame}.exr")
      expect contents is none or contents == "frame {frame} of {scene}"
      if version == current and letters[frame - 1] == 'f' { expect contents is not none }
    }
  }
}

test "whatever fails, an accepted shot is kept, and only whole frames of it are finished" {
  set_time_limit(120s)
  with_machine(() => {
    write_file("scenes/old.scene", "2s")
    write_file("scenes/new.scene", "1s")

    // Only the time limit can tell a render that hangs from a long one.
    scenarios.main_host().start_service("{serve_arguments} --timeout 30s")
    wait(1s)
    _ = frames("submit a old.scene --frames 1-2 --by 8h")

    is_accepted = simulate(() => {
      wait(3s)
      replacing = run_command("submit a new.scene --frames 1-2 --by 8h")
      wait(3s)
      replacing.exit_code == 0
    })

    wait(1s)
    check_frames()
    wait(2m)
    _ = frames("retry a")
    wait(10s)
    scenarios.power_loss()
    scenarios.main_host().start()
    wait(1s)

    check_frames()
    expect strip("a") == "ff"
    expect listed_version() == 2 or (listed_version() == 1 and not is_accepted)
  })
}
