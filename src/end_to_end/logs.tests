// What becomes of the shots when one's logs can't be written.
import file_details
import io
import server/scenarios { main_host, wait, write_file }
import ../helpers/disk { files_in }
import ../helpers/machine { frames, start_daemon }
import ../helpers/printed { strip }
import ../helpers/red_scenes { with_red_scenes }

with scenarios

test "a shot whose folder of logs can't be made is rendered without them, and holds up no other" {
  with_red_scenes(() => {
    write_file("q/logs/walk", "")
    daemon = start_daemon("--workers 2", "copy")
    _ = frames("submit walk a --frames 1-4 --by 5m --priority 10")
    _ = frames("submit hero a --frames 1-4 --by 1h --priority 90")
    wait(10s)
    expect strip("walk") == "ffff" and strip("hero") == "ffff"
    expect files_in("logs/hero/v1").size == 4
    expect daemon.stderr().contains("walk") and not daemon.stderr().contains("hero")
  })
}

type Obstacle = forbidden_file | forbidden_folder | pipe | broken_link

fn Obstacle.put_at(self, path: Path) {
  match self {
    :forbidden_file => {
      io.save(path, "")
      file_details.chmod(path, 0o444)
    }
    :forbidden_folder => file_details.make_folder(path, 0o555)
    :pipe => file_details.make_pipe(path, 0o644)
    :broken_link => file_details.make_symlink("no/such/file", path)
  }
}

test "whatever is in the way of a log, at any depth, every frame is rendered with no time lost" {
  names = ["logs", "walk", "v1", "walk.0003.log"]
  (obstacle, depth) = (each(Obstacle.all), each(0..4))
  with_red_scenes(() => {
    main_host().run_function(() => {
      var folder: Path = "q"
      for name in names[..depth] { folder = "{folder}/{name}" }
      {
        io.make_folders(folder)
        obstacle.put_at("{folder}/{names[depth]}")
      } catch e {
        panic("it can't be put there: {e}")
      }
    })

    daemon = start_daemon(renderer: "copy")
    _ = frames("submit walk a --frames 1-4 --by 5m")
    _ = frames("submit hero a --frames 1-4 --by 1h")
    wait(9s)
    expect strip("walk") == "ffff" and strip("hero") == "ffff"
    expect daemon.stderr().contains("rendering frame 3 of walk without a log")
  })
}
