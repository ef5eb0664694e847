// When free workers wait for a shot whose scene has been touched, and when they don't.
import server/scenarios { HostProcess, read_file, wait, write_file }
import ../helpers/disk { rename, save_over, touch, write_coarsely }
import ../helpers/fake_programs { rendered_files }
import ../helpers/machine { frames, start_daemon, stop_daemon, with_machine }
import ../helpers/printed { strip }

with scenarios

// The shots that have had renders started, in that order, once for each unbroken run of them.
fn turns() -> List<Text> {
  var names = rendered_files().map(name => Text(name.cut('.').0))
  names.dedup()
  names
}

// The new daemon takes a second or two to read the scene, as it would a large one.
fn restart_with_slow_reading(daemon: HostProcess, options: Str, scene: Path) -> HostProcess {
  stop_daemon(daemon)
  write_coarsely(scene, read_file(scene.display()) else panic("the scene is there"))
  start_daemon(options, "number")
}

test "a touch or a restart doesn't give tonight's workers to next week's shot" {
  is_restart = each(false, true)
  with_machine(() => {
    write_file("scenes/slow", "30s")
    write_file("scenes/quick", "1s")
    daemon = start_daemon("--workers 2", "number")
    _ = frames("submit hero quick --frames 1-24 --by 25s --priority 100 --every-frame")
    wait(1s)
    _ = frames("submit crowd slow --frames 1-20 --by 168h --priority 0")
    wait(2.5s)
    if is_restart {
      _ = restart_with_slow_reading(daemon, "--workers 2", "scenes/quick")
    } else {
      touch("scenes/quick")
    }

    wait(21s)
    expect strip("hero") == "f".repeat(24) and turns() == ["hero", "crowd"]
  })
}

fn submit_hero_and_walk() {
  write_file("scenes/a", "1s")
  write_file("scenes/b", "200ms")
  _ = start_daemon(renderer: "number")
  _ = frames("submit hero a --frames 1-8 --by 1h --priority 100")
  _ = frames("submit walk b --frames 1-8 --by 168h --priority 0")
}

test "a scene that keeps being touched isn't waited for again" {
  with_machine(() => {
    submit_hero_and_walk()
    for _ in 0..29 {
      touch("scenes/a")
      wait(0.5s)
    }

    expect strip("walk") == "ffffffff" and strip("hero").bytes.all(letter => letter is 'r' | 'w')
  })
}

test "a shot is passed over if its scene is touched again or taken away during the wait" {
  is_taken = each(false, true)
  with_machine(() => {
    submit_hero_and_walk()
    wait(0.5s)
    touch("scenes/a")
    wait(1s)
    expect strip("hero") == "wwwwwwww" and strip("walk") == "wwwwwwww"
    if is_taken { rename("scenes/a", "away") } else { touch("scenes/a") }
    wait(0.8s)
    expect turns() == ["hero", "walk"]
  })
}

test "a scene that's missing isn't waited for" {
  with_machine(() => {
    submit_hero_and_walk()
    wait(0.5s)
    rename("scenes/a", "away")
    wait(3s)
    expect strip("walk") == "ffffffff"
  })
}

type Accident = touched | replaced | restarted
type Workers = Int where 1 <= it <= 3
type Percent = Int where 0 <= it <= 100

// One touch spoils every running frame, and with long frames they end minutes apart.
test "whenever a scene is touched between finished frames, no worker goes to a later shot" (
  accidents: [(Percent, Accident); 3],
  workers: Workers,
  is_long: Bool,
  stagger: Percent,
) {
  set_time_limit(120s)
  (options, length) = ("--workers {workers}", if is_long { 100s } else { 2s })
  with_machine(() => {
    write_file("scenes/poster", "{(length * stagger / 100).ms()}ms")
    write_file("scenes/hero", "{length.ms()}ms")
    var daemon = start_daemon(options, "number")
    _ = frames("submit poster poster --frames 1 --by 8h")
    _ = frames("submit hero hero --frames 1-60 --by 8h --every-frame")
    _ = frames("submit crowd a.scene --frames 1-20 --by 168h --priority 0")
    for (percent, accident) in accidents {
      wait(length * percent / 100)
      match accident {
        :touched => touch("scenes/hero")
        :replaced => save_over("scenes/hero", "{length.ms()}ms", :by_rename)
        :restarted => daemon = restart_with_slow_reading(daemon, options, "scenes/hero")
      }

      finished = strip("hero").count("f")
      wait(length * 3 + 4s)
      expect strip("hero").count("f") > finished and not turns().has("crowd")
    }
  })
}
