// Starting a queue in a folder that already has someone's files.
import io
import server/scenarios { read_file, wait, write_file }
import ./studio { files_in, frames, serve_arguments, start_daemon, with_machine }

with scenarios

// What's at the top of the queue's folder.
fn names() -> List<Text> {
  scenarios.main_host()
    .run_function(() => io.list_names("q") catch e { panic("it can't be listed: {e}") })
}

fn expect_refusal() {
  daemon = scenarios.start_command(serve_arguments)
  expect daemon.wait_for_exit(10s) == 1 and daemon.stderr().contains("drafts")
}

test "a folder's own drafts are refused, but a queue's are cleared away" {
  with_machine(() => {
    write_file("q/drafts/script-v3.txt", "mine")
    for _ in 1..=2 {
      expect_refusal()
      expect names() == ["drafts"] and files_in("drafts") == ["script-v3.txt"]
      expect read_file("q/drafts/script-v3.txt") == "mine"
    }

    studio.rename("q/drafts/script-v3.txt", "q/script-v3.txt")
    _ = start_daemon()
    _ = frames("submit a a.scene --frames 1 --by 8h")
    wait(1s)
    [half_written] = files_in("drafts") else panic("one frame is running")
    scenarios.kill()
    _ = start_daemon()
    expect not files_in("drafts").has(half_written)
  })
}
