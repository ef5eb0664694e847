// Which frames `retry` takes back.
import server/scenarios { remove_file, wait, write_file }
import ../helpers/disk { frame_file, pictures, rename }
import ../helpers/fake_programs { rendered }
import ../helpers/machine { frames, start_daemon, stop_daemon, with_machine }
import ../helpers/printed { strip }
import ../helpers/red_scenes { start_midway, with_red_scenes }

with scenarios

test "retry renders just the failed frames" {
  with_machine(() => {
    write_file("scenes/bad.scene", "1m crashes")
    _ = start_daemon()
    _ = frames("submit a bad.scene --frames 1-3 --by 8h")
    wait(4m)
    _ = frames("retry a")
    wait(1s)
    expect strip("a") == "frf"
  })
}

test "retry renders a finished frame again if its file is missing or empty" {
  with_red_scenes(() => {
    _ = start_midway()
    wait(5s)
    remove_file(frame_file(2))
    write_file(frame_file(5), "")
    wait(1m)
    expect strip("walk") == "ffffff"
    for _ in 1..=2 {
      _ = frames("retry walk")
      wait(5s)
      expect rendered()[6..] == [5, 2]
      expect strip("walk") == "ffffff" and pictures() == List.filled(6, "red")
    }
  })
}

test "every frame is lost with its folder, but not if the folder just can't be looked at" {
  trouble = each("moved", "forbidden", "replaced by a file")
  with_red_scenes(() => {
    _ = start_midway()
    wait(5s)
    if trouble == "forbidden" {
      scenarios.main_host().edit_disk(disk => disk.denied.push("q/frames/walk/v1"))
    } else {
      rename("q/frames/walk", "away")
      if trouble != "moved" { write_file("q/frames/walk", "") }
    }

    _ = frames("retry walk")
    expect strip("walk") == if trouble == "moved" { "rwwwww" } else { "ffffff" }
  })
}

test "a lost frame is skipped if its shot's spacing now leaves it out" {
  with_red_scenes(() => {
    _ = start_daemon(renderer: "copy")
    _ = frames("submit walk a --frames 1-16 --by 10m")
    wait(9.5s)
    _ = frames("amend walk --by 3s")
    wait(5s)
    expect strip("walk") == "fffffsfsfsfsfsfs"
    for frame in [2, 3] { remove_file(frame_file(frame)) }
    _ = frames("retry walk")
    expect strip("walk") == "fsrffsfsfsfsfsfs"
  })
}

table Fate     | is_lost: Bool {
  kept         | false
  painted_over | false
  forbidden    | false
  deleted      | true
  emptied      | true
  set_aside    | true
}

fn Fate.befall(self, frame: Int) {
  stem = "walk.000{frame}"
  match self {
    :kept => {}
    :painted_over => write_file(frame_file(frame), "x")
    :forbidden => scenarios.main_host().edit_disk(disk => disk.denied.push(frame_file(frame)))
    :deleted => remove_file(frame_file(frame))
    :emptied => write_file(frame_file(frame), "")
    :set_aside => rename("q/frames/walk/v1/{stem}.exr", "q/frames/walk/v1/{stem}.bad")
  }
}

test "whatever befalls the files, retry takes back just the lost ones, and for good" (
  fates: [Fate; 6],
  has_new_extension: Bool,
) {
  options = if has_new_extension { "--extension png" } else { "" }
  with_red_scenes(() => {
    daemon = start_midway()
    wait(5s)
    stop_daemon(daemon)
    _ = start_daemon(options, "copy")
    for at, fate in fates { fate.befall(at + 1) }
    _ = frames("retry walk")
    scenarios.kill()
    _ = start_daemon(options, "slow-copy")
    expect strip("walk").bytes.map(letter => letter != 'f') == fates.map(fate => fate.is_lost)

    wait(30s)
    _ = frames("retry walk")
    expect strip("walk") == "ffffff"
  })
}
