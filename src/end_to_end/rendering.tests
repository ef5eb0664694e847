// Running the render command, and what comes of each way that it can end.
import exec { Script }
import server/scenarios { read_file, wait, write_file }
import ../helpers/disk { files_in }
import ../helpers/machine { frames, start_daemon, with_machine }
import ../helpers/printed { strip }

with scenarios

test "widely spaced frames come first, and a frame only gets its name when it's whole" {
  with_machine(() => {
    _ = start_daemon("--workers 2 --extension png")
    _ = frames("submit a a.scene --frames 1-9 --by 8h")
    wait(90s)
    expect strip("a") == "fwrwrwwwf"
    expect frames("status a").contains("\n1  finished  1m00s\n2  waiting   about 1m00s\n")
    expect files_in("frames/a/v1") == ["a.0001.png", "a.0009.png"]
    wait(4m)
    expect strip("a") == "fffffffff" and files_in("drafts").is_empty()
    expect read_file("q/frames/a/v1/a.0002.png") == "frame 2 of 1m"
  })
}

test "frame numbers can have one to nine digits, and a scene's name a space and a dash" {
  with_machine(() => {
    for scene in ["s", "seq 1/-a"] { write_file("scenes/{scene}", "0s") }
    _ = start_daemon()
    _ = frames("submit zero s --frames 0 --by 1h")
    _ = frames("submit last s --frames 999999999 --by 1h")
    _ = frames(`submit walk "seq 1/-a" --frames 9999-10000 --by 1h`)
    wait(2s)
    expect ["zero", "last", "walk"].map(shot => strip(shot)) == ["f", "f", "ff"]
    expect files_in("frames") == [
      "last/v1/last.999999999.exr",
      "walk/v1/walk.10000.exr",
      "walk/v1/walk.9999.exr",
      "zero/v1/zero.0000.exr",
    ]
  })
}

table Trouble | message: Str {
  crashes     | "exited with 7"
  hangs       | "took too long"
  empty       | "wrote no frame"
  missing     | "wrote no frame"
}

test "a frame that goes wrong fails, leaves no file and doesn't hold up the rest" {
  trouble = each(Trouble.all)
  with_machine(() => {
    write_file("scenes/bad.scene", "1s {trouble.name}")
    _ = start_daemon("--timeout 10s")
    _ = frames("submit a bad.scene --frames 1-4 --by 8h")
    wait(30s)
    expect strip("a") == "fxff" and frames("status a").contains(trouble.message)
    expect files_in("frames/a/v1") == ["a.0001.exr", "a.0003.exr", "a.0004.exr"]
  })
}

test "a new version stops the old one's render, and starts from nothing" {
  with_machine(() => {
    write_file("scenes/new.scene", "5s")
    _ = start_daemon()
    _ = frames("submit a a.scene --frames 1-3 --by 8h")
    wait(90s)
    _ = frames("submit a new.scene --frames 1-3 --by 8h")
    wait(1s)
    expect strip("a") == "rww"
    wait(1m)
    expect strip("a") == "fff" and files_in("frames/a/v1") == ["a.0001.exr"]
    expect read_file("q/frames/a/v2/a.0003.exr") == "frame 3 of 5s"
  })
}

test "a full disk only fails the frame that was being written" {
  with_machine(() => {
    _ = start_daemon()
    _ = frames("submit a a.scene --frames 1-3 --by 8h")
    wait(1s)
    scenarios.set_disk_fault(:full)
    wait(5m)
    scenarios.set_disk_fault(:ok)
    wait(4m)
    expect strip("a") == "xff"
  })
}

test "a removed shot stops rendering, and its version is never used again" {
  with_machine(() => {
    _ = start_daemon()
    _ = frames("submit a a.scene --frames 1-3 --by 8h")
    wait(90s)
    _ = frames("remove a")
    wait(2m)
    expect frames("status") == "The queue is empty.\n" and files_in("frames/a/v1") == ["a.0001.exr"]
    scenarios.power_loss()
    _ = start_daemon()
    expect frames("submit a a.scene --frames 1-3 --by 8h") == "queued as version 2\n"
  })
}

test "a render command that won't start fails no frames" {
  with_machine(() => {
    daemon = start_daemon()
    Exec.register("render", Script { runnable: false })
    _ = frames("submit a a.scene --frames 1-2 --by 8h")
    wait(100s)
    expect strip("a") == "ww" and daemon.stderr().count("can't start") == 4
    Exec.scripts.clear()
    wait(3m)
    expect strip("a") == "ff"
  })
}
