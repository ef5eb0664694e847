// What becomes of a shot whose scene is touched or saved over.
import file_details
import server/scenarios { wait, write_file }
import ../helpers/disk { Saving, files_in, pictures, rename, save_over, touch, write_coarsely }
import ../helpers/fake_programs { rendered }
import ../helpers/machine { frames, start_daemon, stop_daemon, with_machine }
import ../helpers/printed { notices, strip }
import ../helpers/red_scenes { start_midway, with_red_scenes }

with scenarios

test "no frame finishes once its scene has been saved over or removed" {
  is_removed = each(false, true)
  with_machine(() => {
    write_file("scenes/other.scene", "1m")
    _ = start_daemon()
    _ = frames("submit a a.scene --frames 1-3 --by 8h")
    wait(90s)
    if is_removed {
      scenarios.remove_file("scenes/a.scene")
    } else {
      write_file("scenes/a.scene", "2m")
    }

    wait(if is_removed { 6m } else { 1m })
    expect strip("a") == "fxx" and files_in("frames/a/v1") == ["a.0001.exr"]
    expect frames("status a").contains(if is_removed { "can't be read" } else { "has changed" })
  })
}

test "a scene with other contents has changed, even if its size and time haven't" {
  (how, is_stopped) = (each(Saving.all), each(false, true))
  with_red_scenes(() => {
    daemon = start_midway()
    if is_stopped { stop_daemon(daemon) }
    save_over("scenes/a", "tan", how)
    if is_stopped { _ = start_daemon(renderer: "copy") }
    wait(10s)
    expect strip("walk") == "fxxxfx" and pictures() == ["red", "red"]
    expect notices() is [notice] and notice.contains("the scene has changed")
  })
}

test "a scene that's only touched, or replaced by a copy, hasn't changed" {
  is_replaced = each(false, true)
  with_red_scenes(() => {
    _ = start_midway()
    if is_replaced { save_over("scenes/a", "red", :by_rename) }
    touch("scenes/a")
    wait(10s)
    expect strip("walk") == "ffffff" and notices().is_empty()
  })
}

test "a shot can be retried once its scene's contents have been put back" {
  with_red_scenes(() => {
    _ = start_midway()
    write_file("scenes/a", "blue")
    wait(1s)
    expect strip("walk") == "fxxxfx"
    write_file("scenes/a", "red")
    _ = frames("retry walk")
    wait(5s)
    expect strip("walk") == "ffffff" and pictures() == List.filled(6, "red")
    expect rendered() == [1, 5, 3, 3, 2, 4, 6]
  })
}

test "a frame is rendered again if its scene had other contents for a part of its render" {
  with_red_scenes(() => {
    _ = start_daemon(renderer: "slow-copy")
    _ = frames("submit walk a --frames 1 --by 10m")
    wait(1s)
    save_over("scenes/a", "tan")
    wait(2s)
    save_over("scenes/a", "red")
    wait(42s)
    expect strip("walk") == "f" and pictures() == ["red"]
  })
}

fn link(target: Path, at: Path) {
  scenarios.main_host().run_function(() => {
    file_details.make_symlink(target, at) catch e { panic("it can't be linked: {e}") }
  })
}

test "a frame is rendered again if its scene's name led to another file for a while" {
  (scene, swapped, other) =
    each(("new/a", "new", "old"), ("to-new/a", "to-new", "to-old"), ("to-red", "to-red", "to-tan"))
  with_red_scenes(() => {
    write_file("scenes/new/a", "red")
    write_file("scenes/old/a", "tan")
    link("new", "scenes/to-new")
    link("old", "scenes/to-old")
    link("new/a", "scenes/to-red")
    link("old/a", "scenes/to-tan")
    _ = start_daemon(renderer: "slow-copy")
    _ = frames("submit walk {scene} --frames 1 --by 10m")
    for pause in [1s, 2s] {
      wait(pause)
      rename("scenes/{swapped}", "scenes/aside")
      rename("scenes/{other}", "scenes/{swapped}")
      rename("scenes/aside", "scenes/{other}")
    }

    wait(10s)
    expect strip("walk") == "f" and pictures() == ["red"]
  })
}

test "saving other files beside a scene, or above it, costs no render" {
  with_red_scenes(() => {
    write_file("scenes/seq/a", "red")
    _ = start_daemon(renderer: "slow-copy")
    _ = frames("submit walk seq/a --frames 1 --by 10m")
    wait(1s)
    rename("scenes/b", "scenes/seq/b")
    wait(10s)
    expect strip("walk") == "f" and rendered() == [1]
  })
}

type Color = red | tan | blue

type Accident =
  | touched
  | written(Color)
  | written_coarsely(Color)
  | disguised(Color, Saving)
  | restarted
  | retried

type Tenths = Int where 0 <= it <= 50
type Accidents = List<(Tenths, Accident)> where it.size <= 8

test "whatever is done to a scene, only its submitted contents finish, and only others fail" (
  accidents: Accidents,
  is_parallel: Bool,
) {
  with_red_scenes(() => {
    options = if is_parallel { "--workers 2" } else { "" }
    var daemon = start_daemon(options, "slow-copy"), has_differed = false
    _ = frames("submit walk a --frames 1-6 --by 1h")
    for (tenths, accident) in accidents {
      wait(100ms * tenths)
      match accident {
        :touched => touch("scenes/a")
        :written(color) => write_file("scenes/a", color.name)
        :written_coarsely(color) => write_coarsely("scenes/a", color.name)
        :disguised(color, how) => save_over("scenes/a", color.name, how)
        :retried => { _ = frames("retry walk") }
        :restarted => {
          stop_daemon(daemon)
          daemon = start_daemon(options, "slow-copy")
        }
      }

      if scenarios.read_file("scenes/a") != "red" { has_differed = true }
    }

    wait(40s)
    expect pictures() == List.filled(strip("walk").count("f"), "red")
    expect has_differed or (strip("walk") == "ffffff" and notices().is_empty())

    write_file("scenes/a", "red")
    _ = frames("retry walk")
    wait(40s)
    expect strip("walk") == "ffffff" and pictures() == List.filled(6, "red")
  })
}
