// What becomes of a shot whose scene is out of reach, and of the others meanwhile.
import server/scenarios { wait }
import ./studio { frames, rename, start_daemon, strip }
import ./walk { notices, with_red_scenes }

with scenarios

// Returns ten seconds after the two shots were submitted.
fn move_away_midway() {
  _ = start_daemon(renderer: "copy")
  _ = frames("submit walk a --frames 1-6 --by 10m")
  _ = frames("submit hero b --frames 1-4 --by 1h")
  wait(2.5s)
  rename("scenes/a", "away")
  wait(7.5s)
  expect strip("walk") == "fwwwfw" and strip("hero") == "ffff"
}

test "a shot waits for a scene that's away for seconds, and the others go on" {
  with_red_scenes(() => {
    move_away_midway()
    rename("away", "scenes/a")
    wait(42s)
    expect strip("walk") == "ffffff" and notices().is_empty()
  })
}

test "a shot fails once its scene has been away for five minutes" {
  with_red_scenes(() => {
    move_away_midway()
    wait(290s)
    expect strip("walk") == "fwwwfw" and notices().is_empty()
    wait(10s)
    expect strip("walk") == "fxxxfx"
    expect notices() is [notice] and notice.contains("the scene can't be read")
  })
}
