// Passing notices to `--notify`, when that fails or hangs.
import server/scenarios { read_file, wait, write_file }
import ../helpers/machine { frames, start_daemon, with_machine }

with scenarios

test "a notice is sent once, after the mail has been down and the daemon restarted" {
  with_machine(() => {
    write_file("mail-is-down", "")
    _ = start_daemon("--notify mail")
    _ = frames("submit a a.scene --frames 1-8 --by 6m")
    wait(3m)
    scenarios.power_loss()
    _ = start_daemon("--notify mail")
    wait(1m)
    expect read_file("mailbox") is none
    scenarios.remove_file("mail-is-down")
    wait(6m)
    scenarios.power_loss()
    _ = start_daemon("--notify mail")
    wait(1m)
    expect read_file("mailbox")
      == "to root: a v1: thinned to every second frame, which should be done by the deadline\n"
  })
}

// Submits a shot whose only frame fails, so that it has a notice.
fn submit_failing(name: Str) {
  write_file("scenes/bad.scene", "1s crashes")
  _ = frames("submit {name} bad.scene --frames 2 --by 8h")
}

test "six notices that hang don't keep a seventh from being sent" {
  with_machine(() => {
    _ = start_daemon("--notify mail")
    for at in 1..=6 { submit_failing("stuck{at}") }
    submit_failing("walk")
    wait(1h)
    expect read_file("mailbox")?.starts_with("to root: walk v1: frame 2 failed") == true
  })
}

type Few = Int where 0 <= it <= 12

test "however many notices hang, each delays the others by at most its minute" (
  before: Few,
  after: Few,
  minutes_later: Few,
) {
  with_machine(() => {
    _ = start_daemon("--notify mail")
    for at in 0..before { submit_failing("stuck{at}") }
    _ = frames("submit walk a.scene --frames 1 --by 8h")
    for at in 0..after { submit_failing("stuck{before + at}") }
    wait(1m * (2 + minutes_later))
    submit_failing("walk")
    wait(1m * (before + after + 1))
    expect read_file("mailbox")?.starts_with("to root: walk v2: frame 2 failed") == true
  })
}
