// Which finished frames `retry` takes back.
import server/scenarios { remove_file, wait, write_file }
import ./studio { frames, start_daemon, strip }
import ./walk { frame_file, pictures, rendered, with_red_scenes }

with scenarios

test "retry renders a finished frame again if its file is missing or empty" {
  with_red_scenes(() => {
    _ = walk.start_midway()
    wait(5s)
    remove_file(frame_file(2))
    write_file(frame_file(5), "")
    wait(1m)
    expect strip("walk") == "ffffff"
    for _ in 1..=2 {
      _ = frames("retry walk")
      wait(5s)
      expect rendered()[6..] == [5, 2]
      expect strip("walk") == "ffffff" and pictures() == List.filled(6, "red")
    }
  })
}
