// `reel`, with the real daemon and its clients on a simulated machine.
import io
import tasks
import server/scenarios {
  HostProcess, main_host, read_file, remove_file, run_command, wait, write_file,
}
import ../helpers/disk { files_in, frame_file, rename }
import ../helpers/machine {
  frames, refused, start_daemon, stop_daemon, submit_with_scene, with_machine,
}
import ../helpers/printed { strip }
import ../helpers/reel_player { played, versions }

with scenarios

// Each frame holds its own number, and `hero` has frames 1-4, all finished.
fn with_hero(scene: fn(HostProcess)) {
  with_machine(() => {
    daemon = start_daemon(renderer: "number")
    submit_with_scene("hero", "--frames 1-4 --by 24h")
    scene(daemon)
  })
}

fn cut_line(number: Int) -> Text {
  cut = read_file("q/reels/dailies/v1/cut.txt") else panic("the reel was made")
  cut.lines()[number - 1]
}

fn row(printed: Str, number: Int) -> Text { printed.lines()[number].words().list().join(" ") }

test "a thinned shot plays at its full length, and the queue is left as it was" {
  with_hero(_ => {
    submit_with_scene("walk", "--frames 1001-1010 --by 8s", "2s")
    wait(10s)
    expect strip("walk") == "fsssfsssfs"
    before = ["status", "status walk", "notices"].map(command => frames(command))
    expect frames("reel dailies hero walk") == """
      SHOT  VERSION  START  END  RENDERED  HELD
      hero  1        1      4    4         0
      walk  1        5      14   3         7

      The reel is in q/reels/dailies/v1

      """
    expect played(1) == "1 2 3 4 1001 1001 1001 1001 1005 1005 1005 1005 1009 1009"
    expect [1, 6, 14].map(number => cut_line(number))
      == ["1 hero v1 1 1", "6 walk v1 1002 1001", "14 walk v1 1010 1009"]
    expect ["status", "status walk", "notices"].map(command => frames(command)) == before
  })
}

test "failed frames are held, and a shot may be named twice" {
  with_hero(_ => {
    submit_with_scene("walk", "--frames 1-8 --by 8h", "0s fail:1 fail:2 fail:5 fail:6")
    expect row(frames("reel dailies hero walk hero"), 2) == "walk 1 5 12 4 4"
    expect played(1) == "1 2 3 4 3 3 3 4 4 4 7 8 1 2 3 4" and cut_line(5) == "5 walk v1 1 3"
  })
}

test "neither a running frame nor a stray file is shown" {
  with_hero(_ => {
    submit_with_scene("walk", "--frames 1-6 --by 8h", "0s hang:3")
    write_file(frame_file(2), "2")
    _ = frames("reel dailies walk")
    expect played(1) == "1 1 1 1 5 5" and strip("walk") == "fwrwfw"
  })
}

test "a replaced version isn't shown, but its reel is kept" {
  with_hero(daemon => {
    submit_with_scene("walk", "--frames 1-6 --by 8h")
    _ = frames("reel dailies walk")
    submit_with_scene("walk", "--frames 1-6 --by 8h", "0s hang:1")
    expect run_command("reel dailies walk") == refused("there's no finished frame to show")
    expect row(frames("reel dailies walk hero"), 1) == "walk 2 - - 0 0" and played(2) == "1 2 3 4"

    _ = frames("remove walk")
    stop_daemon(daemon)
    _ = start_daemon(renderer: "number")
    expect frames("reel dailies hero").ends_with(" q/reels/dailies/v3\n")
    expect played(1) == "1 2 3 4 5 6" and cut_line(6) == "6 walk v1 6 6"
  })
}

test "lost frames are held, and a reel outlasts its frames and its queue's name" {
  with_hero(daemon => {
    submit_with_scene("walk", "--frames 1-6 --by 8h")
    remove_file(frame_file(2))
    write_file(frame_file(5), "")
    _ = frames("reel dailies walk")
    expect strip("walk") == "ffffff"
    _ = frames("retry walk")
    wait(2s)
    _ = frames("reel dailies walk")

    stop_daemon(daemon)
    main_host().run_function(() => io.remove_tree("q/frames") catch e { panic("it stays: {e}") })
    rename("q", "moved")
    expect played(1, "moved") == "1 1 3 4 4 6" and played(2, "moved") == "1 2 3 4 5 6"
  })
}

test "with no shot named, it takes those that are due within 12 hours" {
  with_hero(_ => {
    expect run_command("reel dailies")
      == refused("no shot is due within 12 hours of now, so name some")
    for (shot, due) in [("d", "1s"), ("b", "1h"), ("a", "11h"), ("c", "13h")] {
      submit_with_scene(shot, "--frames 1 --by {due}")
    }

    printed = frames("reel dailies")
    expect [1, 2, 3].map(at => row(printed, at)) == ["a 1 1 1 1 0", "b 1 2 2 1 0", "d 1 3 3 1 0"]
    expect played(1) == "1 1 1"
  })
}

test "a refusal gives its reason, and leaves no folder" {
  with_hero(daemon => {
    expect run_command("reel dailies hero nobody") == refused("there's no shot named nobody")
    expect run_command("reel ../x hero").exit_code == 2 and run_command("reel").exit_code == 2

    write_file("q/reels", "")
    expect run_command("reel dailies hero")
      == refused("the reel can't be written: it isn't a folder")
    expect strip("hero") == "ffff" and files_in("drafts").is_empty()
    remove_file("q/reels")

    stop_daemon(daemon)
    _ = start_daemon("--extension png", "number")
    expect run_command("reel dailies hero") == refused("there's no finished frame to show")
    expect versions().is_empty()
  })
}

test "a reel that the disk won't keep is refused, and leaves no folder" {
  fault: scenarios.DiskFault = if each(true, false) { :full } else { :error_after(each(0..6)) }
  with_hero(_ => {
    scenarios.set_disk_fault(fault)
    outcome = run_command("reel dailies hero")
    expect outcome.exit_code == 1 and outcome.stderr.contains("the reel can't be written")
    expect versions().is_empty()
    scenarios.set_disk_fault(:ok)
    _ = frames("reel dailies hero")
    scenarios.power_loss()
    expect played(1) == "1 2 3 4"
  })
}

test "animators who ask at once each get their own reel, while a shot is being replaced" {
  with_hero(_ => {
    submit_with_scene("walk", "--frames 7-8 --by 8h")
    scenarios.set_disk_fault(:slow(100ms))  // Each reel then uses up a turn.
    commands = [
      "reel dailies hero",
      "reel dailies walk walk",
      "reel dailies hero hero",
      "submit walk walk --frames 9 --by 8h",
    ]
    outcomes = simulate(only: [], () => tasks.map(commands, command => run_command(command)))
    shown = outcomes[..3].map(outcome => {
      version = outcome.stdout.trim().cut_last('v').1?.to_int() else return outcome.stderr
      played(version)
    })

    expect shown[0] == "1 2 3 4" and shown[2] == "1 2 3 4 1 2 3 4"
    expect shown[1] is "7 8 7 8" | "9 9" | "frames: there's no finished frame to show\n"
  })
}
