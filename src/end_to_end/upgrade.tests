// A queue that was saved before scenes had digests. In it, `crowd` was thinned, amended to need
// every frame, late, finished and retried, and its notices were sent. `walk` is midway.
import io
import system { FileTime }
import server/scenarios { wait, write_file }
import ../helpers/disk { save_over, set_modified, touch }
import ../helpers/machine { frames, start_daemon }
import ../helpers/printed { strip }
import ../helpers/red_scenes { with_red_scenes }

with scenarios

// The first file is kept without the zeros at its end.
const journal_0: [u8] = embed "old_queue/journal.0"
const journal_0_size = 69_632
const journal_1: [u8] = embed "old_queue/journal.1"

fn with_old_queue(scene: fn()) {
  with_red_scenes(() => {
    var padded = copy journal_0
    padded.grow_to(journal_0_size, 0)
    write_file("q/state/journal.0", padded)
    write_file("q/state/journal.1", journal_1)
    set_modified("scenes/a", FileTime.from_seconds(1_700_000_000))
    scenarios.main_host()
      .run_function(() => io.sync("scenes/a") catch e { panic("it can't be synced: {e}") })
    scene()
  })
}

test "an old queue's shot is judged by size and time, until it's submitted again" {
  is_touched = each(false, true)
  with_old_queue(() => {
    if is_touched { touch("scenes/a") } else { save_over("scenes/a", "tan") }
    _ = start_daemon(renderer: "copy")
    wait(10s)
    expect strip("walk") == if is_touched { "fxxxfx" } else { "ffffff" }

    _ = frames("submit walk a --frames 1-2 --by 10m")
    if is_touched { touch("scenes/a") } else { save_over("scenes/a", "red") }
    wait(10s)
    expect strip("walk") == if is_touched { "ff" } else { "xx" }
  })
}

test "retry finds an old queue's frames, whatever their extension was" {
  with_old_queue(() => {
    write_file("q/frames/walk/v1/walk.0001.png", "red")
    _ = start_daemon(renderer: "copy")
    wait(10s)
    _ = frames("retry walk")
    expect strip("walk") == "ffffrf"
  })
}

test "an old queue's amendment gains no notice, and none is sent again" {
  with_old_queue(() => {
    _ = start_daemon("--notify mail", "copy")
    wait(10s)
    expect frames("notices").lines().size == 2 and scenarios.read_file("mailbox") is none
  })
}

test "an old queue's shot can be given another range, and its journal still reads back" {
  with_old_queue(() => {
    _ = start_daemon(renderer: "copy")
    _ = frames("amend walk --frames 3-8")
    scenarios.power_loss()
    _ = start_daemon(renderer: "copy")
    expect strip("walk") == "rwfwww"
  })
}
