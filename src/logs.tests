// What becomes of the shots when one's logs can't be written.
import file_details
import server/scenarios { main_host, wait, write_file }
import ./studio { files_in, frames, start_daemon, strip }
import ./walk { with_red_scenes }

with scenarios

test "a shot whose folder of logs can't be made is rendered without them, and holds up no other" {
  with_red_scenes(() => {
    write_file("q/logs/walk", "")
    daemon = start_daemon("--workers 2", "copy")
    _ = frames("submit walk a --frames 1-4 --by 5m --priority 10")
    _ = frames("submit hero a --frames 1-4 --by 1h --priority 90")
    wait(10s)
    expect strip("walk") == "ffff" and strip("hero") == "ffff"
    expect files_in("logs/hero/v1").size == 4
    expect daemon.stderr().contains("walk") and not daemon.stderr().contains("hero")
  })
}
