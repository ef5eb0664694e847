// What becomes of a shot whose scene is out of reach, and of the others meanwhile.
import server/scenarios { wait }
import ../helpers/disk { rename, touch }
import ../helpers/machine { frames, start_daemon }
import ../helpers/printed { notices, strip }
import ../helpers/red_scenes { with_red_scenes }

with scenarios

// Returns ten seconds after the two shots were submitted.
fn move_away_midway() {
  _ = start_daemon(renderer: "copy")
  _ = frames("submit walk a --frames 1-6 --by 10m")
  _ = frames("submit hero b --frames 1-4 --by 1h")
  wait(2.5s)
  rename("scenes/a", "away")
  wait(7.5s)
  expect strip("walk") == "fwwwfw" and strip("hero") == "ffff"
}

test "a shot waits for a scene that's away for seconds, and the others go on" {
  with_red_scenes(() => {
    move_away_midway()
    rename("away", "scenes/a")
    wait(42s)
    expect strip("walk") == "ffffff" and notices().is_empty()
  })
}

test "a shot fails once its scene has been away for five minutes" {
  with_red_scenes(() => {
    move_away_midway()
    wait(290s)
    expect strip("walk") == "fwwwfw" and notices().is_empty()
    wait(10s)
    expect strip("walk") == "fxxxfx"
    expect notices() is [notice] and notice.contains("the scene can't be read")
  })
}

test "the five minutes begin afresh after a return, a retry or an outage of the whole folder" {
  between = each("return", "retry", "outage")
  with_red_scenes(() => {
    move_away_midway()
    _ = frames("amend walk --by 1h")  // Otherwise it would be thinned as its deadline came.
    wait(4m)
    match between {
      "return" => {
        rename("away", "scenes/a")
        wait(3s)
        rename("scenes/a", "away")
      }
      "retry" => {
        wait(2m)
        _ = frames("retry walk")
      }
      else => {
        rename("scenes", "unmounted")
        wait(6m)
        rename("unmounted", "scenes")
      }
    }

    wait(295s)
    expect strip("walk").has('w') and not strip("walk").has('x')
    wait(10s)
    expect strip("walk").has('x') and not strip("walk").has('w')
  })
}

test "the other shots' plans don't wait for the samples of one whose scene is away" {
  with_red_scenes(() => {
    _ = start_daemon(renderer: "copy")
    _ = frames("submit walk a --frames 1-40 --by 60s")
    rename("scenes/a", "away")
    _ = frames("submit hero b --frames 1-80 --by 60s")
    wait(10s)
    expect frames("notices").contains("hero v1  thinned to every second frame")
  })
}

test "a scene that's touched during every render doesn't keep the worker from another shot" {
  with_red_scenes(() => {
    _ = start_daemon(renderer: "copy")
    _ = frames("submit walk a --frames 1-6 --by 10m --priority 90")
    _ = frames("submit hero b --frames 1-4 --by 1h")
    for _ in 0..30 {
      touch("scenes/a")
      wait(0.4s)
    }

    expect strip("hero") == "ffff" and notices().is_empty()
  })
}

type Trouble = moved | forbidden | folder_in_its_place

fn Trouble.set(self, is_on: Bool) {
  if is_on and self is not :forbidden { rename("scenes/a", "away") }
  scenarios.main_host().edit_disk(disk => match self {
    :moved => {}
    :forbidden => disk.denied = if is_on { ["scenes/a"] } else { [] }
    :folder_in_its_place if is_on => disk.folders["scenes/a"] = true
    :folder_in_its_place => { _ = disk.folders.swap_remove("scenes/a") }
  })

  if not is_on and self is not :forbidden { rename("away", "scenes/a") }
}

type Tenths = Int where 0 <= it <= 100
type Spell = Int where 0 <= it <= 9

test "whenever a scene is out of reach, only its own shot waits, and fails after five minutes" (
  trouble: Trouble,
  begins: Tenths,
  spell: Spell,
  is_parallel: Bool,
) {
  with_red_scenes(() => {
    _ = start_daemon(if is_parallel { "--workers 2" } else { "" }, "slow-copy")
    _ = frames("submit walk a --frames 1-6 --by 1h --priority 90")
    _ = frames("submit hero b --frames 1-4 --by 8h")
    wait(100ms * begins)
    trouble.set(true)

    // That's time for the render that was running, and for all of hero's.
    wait(21s)
    expect strip("hero") == "ffff"
    wait(50s * spell)
    trouble.set(false)
    wait(35s + 6 * 4s)
    if 21s + 50s * spell < 5m {
      expect strip("walk") == "ffffff" and notices().is_empty()
    } else {
      expect strip("walk").has('x') and not strip("walk").has('w')
      expect notices() is [notice] and notice.contains("the scene can't be read")
    }
  })
}
