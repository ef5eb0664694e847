// What becomes of a shot whose scene is out of reach, and of the others meanwhile.
import server/scenarios { wait }
import ../helpers/disk { rename, touch }
import ../helpers/machine { frames, start_daemon, with_machine }
import ../helpers/printed { notices, strip }
import ../helpers/red_scenes { with_red_scenes }

with scenarios

// Returns ten seconds after the two shots were submitted.
fn move_away_midway() {
  _ = start_daemon(renderer: "copy")
  _ = frames("submit walk a --frames 1-6 --by 10m")
  _ = frames("submit hero b --frames 1-4 --by 1h")
  wait(2.5s)
  rename("scenes/a", "away")
  wait(7.5s)
  expect strip("walk") == "fwwwfw" and strip("hero") == "ffff"
}

test "a shot waits for a scene that's away for seconds, and the others go on" {
  with_red_scenes(() => {
    move_away_midway()
    rename("away", "scenes/a")
    wait(42s)
    expect strip("walk") == "ffffff" and notices().is_empty()
  })
}

test "a shot fails once its scene has been away for five minutes" {
  with_red_scenes(() => {
    move_away_midway()
    wait(290s)
    expect strip("walk") == "fwwwfw" and notices().is_empty()
    wait(10s)
    expect strip("walk") == "fxxxfx"
    expect notices() is [notice] and notice.contains("the scene can't be read")
  })
}

test "the five minutes begin afresh after a return, a retry or an outage of the whole folder" {
  between = each("return", "retry", "outage")
  with_red_scenes(() => {
    move_away_midway()
    _ = frames("amend walk --by 1h")  // Otherwise it would be thinned as its deadline came.
    wait(4m)
    match between {
      "return" => {
        rename("away", "scenes/a")
        wait(3s)
        rename("scenes/a", "away")
      }
      "retry" => {
        wait(2m)
        _ = frames("retry walk")
      }
      else => {
        rename("scenes", "unmounted")
        wait(6m)
        rename("unmounted", "scenes")
      }
    }

    wait(295s)
    expect strip("walk").has('w') and not strip("walk").has('x')
    wait(10s)
    expect strip("walk").has('x') and not strip("walk").has('w')
  })
}

test "the other shots' plans don't wait for the samples of one whose scene is away" {
  with_red_scenes(() => {
    _ = start_daemon(renderer: "copy")
    _ = frames("submit walk a --frames 1-40 --by 60s")
    rename("scenes/a", "away")
    _ = frames("submit hero b --frames 1-80 --by 60s")
    wait(10s)
    expect frames("notices").contains("hero v1  thinned to every second frame")
  })
}

test "a scene that's touched during every render doesn't keep the worker from another shot" {
  with_red_scenes(() => {
    _ = start_daemon(renderer: "copy")
    _ = frames("submit walk a --frames 1-6 --by 10m --priority 90")
    _ = frames("submit hero b --frames 1-4 --by 1h")
    for _ in 0..30 {
      touch("scenes/a")
      wait(0.4s)
    }

    expect strip("hero") == "ffff" and notices().is_empty()
  })
}

type Trouble = moved | forbidden | folder_in_its_place

fn Trouble.set(self, is_on: Bool) {
  if is_on and self is not :forbidden { rename("scenes/a", "away") }
  scenarios.main_host().edit_disk(disk => match self {
    :moved => {}
    :forbidden => disk.denied = if is_on { ["scenes/a"] } else { [] }
    :folder_in_its_place if is_on => disk.folders["scenes/a"] = true
    :folder_in_its_place => { _ = disk.folders.swap_remove("scenes/a") }
  })

  if not is_on and self is not :forbidden { rename("away", "scenes/a") }
}

type Tenths = Int where 0 <= it <= 100
type Spell = Int where 0 <= it <= 9

test "whenever a scene is out of reach, only its own shot waits, and fails after five minutes" (
  trouble: Trouble,
  begins: Tenths,
  spell: Spell,
  is_parallel: Bool,
) {
  with_red_scenes(() => {
    _ = start_daemon(if is_parallel { "--workers 2" } else { "" }, "slow-copy")
    _ = frames("submit walk a --frames 1-6 --by 1h --priority 90")
    _ = frames("submit hero b --frames 1-4 --by 8h")
    wait(100ms * begins)
    trouble.set(true)

    // That's time for the render that was running, and for all of hero's.
    wait(21s)
    expect strip("hero") == "ffff"
    wait(50s * spell)
    trouble.set(false)
    wait(35s + 6 * 4s)
    if 21s + 50s * spell < 5m {
      expect strip("walk") == "ffffff" and notices().is_empty()
    } else {
      expect strip("walk").has('x') and not strip("walk").has('w')
      expect notices() is [notice] and notice.contains("the scene can't be read")
    }
  })
}

test "a scene has to exist when it's submitted" {
  with_machine(() => {
    _ = start_daemon()
    expect scenarios.run_command("submit a typo.scene --frames 1 --by 8h").stderr
      == "frames: the scene typo.scene can't be read: no such file or folder\n"
  })
}

// Takes the scenes away for a while. If their folder is the mount point, it stays behind, empty.
fn without_scenes(is_mount_point: Bool, meanwhile: fn()) {
  rename("scenes", "away")
  if is_mount_point {
    scenarios.main_host().edit_disk(disk => disk.folders["scenes"] = true)
  }

  meanwhile()
  rename("away", "scenes")
}

test "no frame fails because the volume of scenes isn't mounted yet after a power cut" {
  with_machine(() => {
    _ = start_daemon()
    for name in ["a", "b"] { _ = frames("submit {name} a.scene --frames 1-3 --by 8h") }
    wait(90s)
    scenarios.power_loss()
    without_scenes(is_mount_point: true, () => {
      _ = start_daemon()
      wait(5s)
    })

    wait(10m)
    expect strip("a") == "fff" and strip("b") == "fff"
  })
}

type Seconds = Int where 0 <= it <= 200

fn check_outage(begins: Duration, lasts: Duration, is_mount_point: Bool) {
  with_machine(() => {
    _ = start_daemon("--workers 2")
    for name in ["a", "b"] { _ = frames("submit {name} a.scene --frames 1-3 --by 8h") }
    wait(begins)
    without_scenes(is_mount_point, () => wait(lasts))
    wait(6m)
    expect strip("a") == "fff" and strip("b") == "fff"
    expect frames("notices") == "There are no notices for you.\n"
  })
}

test "whenever all the scenes are out of reach, and for however long, it costs only time" (
  begins: Seconds,
  lasts: Seconds,
  is_mount_point: Bool,
) {
  check_outage(1s * begins, 1s * lasts, is_mount_point)
}

test "the scenes can come back just as the daemon is looking for one" {
  check_outage(0s, 90s + 1ms * each(0..30), is_mount_point: false)
}
