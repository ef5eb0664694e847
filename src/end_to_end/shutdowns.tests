// What becomes of the running frames when the daemon, or the whole machine, is told to stop.
import unix
import server/scenarios { read_file, wait, write_file }
import ../helpers/disk { files_in }
import ../helpers/machine { frames, start_daemon, stop_daemon, with_machine }
import ../helpers/printed { strip }

with scenarios

test "a frame that was running when the daemon stopped is rendered again" {
  signal = each(unix.SignalKind.term, unix.SignalKind.kill)
  with_machine(() => {
    first = start_daemon()
    _ = frames("submit a a.scene --frames 1-3 --by 8h")
    wait(90s)
    stop_daemon(first, signal)
    _ = start_daemon()
    wait(1s)
    expect strip("a") == "fwr" and files_in("drafts").size == 1
    wait(3m)
    expect strip("a") == "fff"
  })
}

// Sends a signal to frame 2's render, which has left its process id in a file.
fn signal_render(signal: unix.SignalKind) {
  pid = read_file("pid")?.to_int() else panic("frame 2 has started")
  scenarios.process_with_pid(pid).signal(signal)
}

test "a frame doesn't fail because a shutdown reached its render just before the daemon" {
  with_machine(() => {
    write_file("scenes/a.scene", "1m signs")
    first = start_daemon()
    _ = frames("submit a a.scene --frames 1-2 --by 8h")
    wait(90s)
    signal_render(:term)
    wait(20ms)
    stop_daemon(first)
    _ = start_daemon()
    wait(2m)
    expect strip("a") == "ff"
  })
}

type Lag = Int where 0 <= it <= 50

test "a render that's signaled fails just if the daemon isn't stopped along with it" (
  lag_ms: Lag,
  is_stopped: Bool,
) {
  signal =
    each(unix.SignalKind.term, unix.SignalKind.int, unix.SignalKind.hup, unix.SignalKind.kill)
  with_machine(() => {
    write_file("scenes/a.scene", "1m signs")
    first = start_daemon("--workers 2")
    _ = frames("submit a a.scene --frames 1-3 --by 8h")
    wait(90s)
    signal_render(signal)
    wait(1ms * lag_ms)
    if is_stopped {
      stop_daemon(first, signal)
      _ = start_daemon()
    }

    wait(2m)
    expect strip("a") == if is_stopped { "fff" } else { "fxf" }
  })
}
