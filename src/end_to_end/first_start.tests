// Starting a queue in a folder that already has someone's files.
import file_details
import io
import server/scenarios { read_file, wait, write_file }
import ../helpers/disk { files_in, rename }
import ../helpers/machine { frames, serve_arguments, start_daemon, with_machine }

with scenarios

// The path of everything in the queue's folder.
fn contents() -> List<Text> {
  scenarios.main_host().run_function(() => {
    io.walk("q", _ => true).map(entry => copy entry.name) catch e {
      panic("it can't be listed: {e}")
    }
  })
}

fn expect_refusal() {
  daemon = scenarios.start_command(serve_arguments)
  expect daemon.wait_for_exit(10s) == 1 and daemon.stderr().contains("drafts")
}

test "a folder's own drafts are refused, but a queue's are cleared away" {
  with_machine(() => {
    write_file("q/drafts/script-v3.txt", "mine")
    for _ in 1..=2 {
      expect_refusal()
      expect contents() == ["drafts", "drafts/script-v3.txt"]
      expect read_file("q/drafts/script-v3.txt") == "mine"
    }

    rename("q/drafts/script-v3.txt", "q/script-v3.txt")
    _ = start_daemon()
    _ = frames("submit a a.scene --frames 1 --by 8h")
    wait(1s)
    [half_written] = files_in("drafts") else panic("one frame is running")
    scenarios.kill()
    _ = start_daemon()
    expect not files_in("drafts").has(half_written)
  })
}

// What a folder has that's named drafts.
type Drafts =
  | nothing
  | empty_folder
  | empty_file
  | hidden_file_inside
  | folder_inside
  | link_to_empty_folder
  | broken_link

fn Drafts.make(self) {
  io.make_folders("q/empty")
  match self {
    :nothing => {}
    :empty_folder => io.make_folders("q/drafts")
    :empty_file => io.save("q/drafts", "")
    :hidden_file_inside => {
      io.make_folders("q/drafts")
      io.save("q/drafts/.notes", "mine")
    }
    :folder_inside => io.make_folders("q/drafts/act1")
    :link_to_empty_folder => file_details.make_symlink("empty", "q/drafts")
    :broken_link => file_details.make_symlink("nowhere", "q/drafts")
  }
}

// These are all in the folders that a queue uses, or named like them.
const other_files: List<Text> = [
  "drafts.txt", "frames/a/v1/a.0001.exr", "logs/monday", "reels/cut/v1/cut.txt", "state/notes",
  "state/journal", "act1/drafts/script",
]

test "whatever a folder has, a new queue deletes none of it, and only refuses it for drafts" (
  drafts: Drafts,
  has_file: [Bool; 7],
) {
  with_machine(() => {
    scenarios.main_host()
      .run_function(() => drafts.make() catch e { panic("it can't be made: {e}") })
    files = List.filled_by(7, at => at).filter(at => has_file[at]).map(at => "q/{other_files[at]}")
    for file in files { write_file(file, "mine") }
    before = contents()
    if drafts is :nothing | :empty_folder {
      _ = start_daemon()
      expect Set.of(contents() + ["drafts"]).has_all(Set.of(before))
    } else {
      expect_refusal()
      expect contents() == before
    }

    expect files.all(file => read_file(file) == "mine")
  })
}
