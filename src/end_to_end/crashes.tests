// The daemon under kills, power cuts and a failing disk, at each point in its work.
import server/scenarios { read_file, run_command, wait, write_file }
import ../helpers/disk { files_in, frame_file }
import ../helpers/machine {
  frames, serve_arguments, start_daemon, stop_daemon, submit_with_scene, with_machine,
}
import ../helpers/printed { column_in, letters_of, strip }
import ../helpers/reel_player { played, versions }

with scenarios

// Every frame that's listed as finished has a file, and every file is a whole frame of its version.
fn check_frames() {
  current = column_in(frames("status"), "VERSION")
  letters = strip("a")
  for (version, scene) in [(1, "2s"), (2, "1s")] {
    for frame in 1..=2 {
      contents = read_file("q/frames/a/v{version}/a.000{frame}.exr")
      expect contents is none or contents == "frame {frame} of {scene}"
      if "{version}" == current and letters[frame - 1] == 'f' { expect contents is not none }
    }
  }
}

test "whatever fails, an accepted shot is kept, and only whole frames of it are finished" {
  set_time_limit(120s)
  with_machine(() => {
    write_file("scenes/old.scene", "2s")
    write_file("scenes/new.scene", "1s")

    // Only the time limit can tell a render that hangs from a long one.
    scenarios.main_host().start_service("{serve_arguments} --timeout 30s")
    wait(1s)
    _ = frames("submit a old.scene --frames 1-2 --by 8h")

    is_accepted = simulate(() => {
      wait(3s)
      replacing = run_command("submit a new.scene --frames 1-2 --by 8h")
      wait(3s)
      replacing.exit_code == 0
    })

    wait(1s)
    check_frames()
    wait(2m)
    _ = frames("retry a")
    wait(10s)
    scenarios.power_loss()
    scenarios.main_host().start()
    wait(1s)

    check_frames()
    expect strip("a") == "ff"
    version = column_in(frames("status"), "VERSION")
    expect version == "2" or (version == "1" and not is_accepted)
  })
}

// Remembers each frame of the shot `a` that has been listed as finished, with how many times it had
// been rendered by then.
type Witness { renders: Map<Int, Int> = Map() }

fn times_rendered(frame: Int) -> Int { scenarios.count_writes_containing("frame {frame} of") }

fn Witness.see(edit self, listing: Str) {
  for offset, letter in letters_of(listing).bytes {
    frame = offset + 1
    if @renders.get(frame) is some(before) {
      expect letter == 'f' and times_rendered(frame) == before
      expect read_file("q/frames/a/v1/a.000{frame}.exr") == "frame {frame} of 1s"
    } else if letter == 'f' {
      @renders[frame] = times_rendered(frame)
      expect @renders[frame] > 0
    }
  }
}

// What a daemon that may still be starting lists, as soon as it answers.
fn first_listing() -> Text {
  scenarios.wait_for(10s, () => run_command("status a").exit_code == 0)
  frames("status a")
}

test "whatever fails, a frame that was listed as finished stays so, and isn't rendered again" {
  set_time_limit(120s)
  with_machine(() => {
    write_file("scenes/a.scene", "1s")
    scenarios.main_host().start_service("{serve_arguments} --timeout 30s")
    wait(1s)
    _ = frames("submit a a.scene --frames 1-3 --by 8h")

    var witness = Witness {}
    simulate(
      () => for _ in 0..3 {
        wait(1.1s)
        status = run_command("status a")
        if status.exit_code == 0 { witness.see(status.stdout) }
      }
    )

    witness.see(first_listing())
    scenarios.power_loss()
    scenarios.main_host().start()
    witness.see(first_listing())

    wait(2m)
    _ = frames("retry a")
    wait(10s)
    witness.see(frames("status a"))
    expect witness.renders.size == 3
  })
}

test "whatever fails, a reel is whole or not there, and one that was reported is kept" {
  set_time_limit(120s)
  with_machine(() => {
    scenarios.main_host().start_service("serve --render number --scenes scenes")
    wait(1s)
    submit_with_scene("a", "--frames 1-3 --by 8h", "0s fail:2")
    outcome = simulate(() => run_command("reel dailies a"))

    wait(1m)
    scenarios.power_loss()
    scenarios.main_host().start()
    expect letters_of(first_listing()) == "fxf"
    kept = versions()
    expect kept == ["v1"] or (kept.is_empty() and outcome.exit_code != 0)
    _ = frames("reel dailies a")
    for version in 1..=kept.size + 1 { expect played(version) == "1 1 3" }
    expect files_in("drafts").is_empty()
  })
}

test "whatever fails, an amendment is whole or not there, and costs no frame that it keeps" {
  set_time_limit(120s)
  with_machine(() => {
    write_file("scenes/a.scene", "1s")
    scenarios.main_host().start_service(serve_arguments)
    wait(1s)
    _ = frames("submit a a.scene --frames 1-2 --by 8h")
    wait(3s)
    outcome = simulate(() => run_command("amend a --frames 2-4 --priority 90"))

    wait(1m)
    scenarios.power_loss()
    scenarios.main_host().start()
    listing = first_listing()
    letters = letters_of(listing)
    if column_in(listing, "PRIORITY") == "90" {
      expect letters.size == 3 and listing.contains("\n\n2  finished")
    } else {
      expect letters == "ff" and outcome.exit_code != 0
    }

    expect times_rendered(2) == 1 and read_file("q/frames/a/v1/a.0001.exr") == "frame 1 of 1s"
  })
}

test "a damaged journal is refused, and it and the frames are left as they were" {
  with_machine(() => {
    daemon = start_daemon(renderer: "number")
    submit_with_scene("walk", "--frames 1-4 --by 1h")
    expect strip("walk") == "ffff"
    stop_daemon(daemon)

    var journal = scenarios.read_file_bytes("q/state/journal.0") else panic("it has been begun")
    last_written = journal.find_last_where(byte => byte != 0) else panic("it has records")
    journal[last_written / 2] ^= 1
    write_file("q/state/journal.0", journal)

    paths = ["q/state/journal.0", "q/state/journal.1"] + [1, 2, 3, 4].map(frame_file)
    before = paths.filter_map(path => scenarios.read_file_bytes(path))
    outcome = run_command(serve_arguments)
    expect outcome.exit_code == 1 and outcome.stderr.contains("journal")
    expect outcome.stderr.contains("damaged")
    expect before.size == 6 and paths.filter_map(path => scenarios.read_file_bytes(path)) == before
  })
}
