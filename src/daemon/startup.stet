// Takes over the queue's folder, and picks up where the last daemon left off.
part of daemon

import error
import io
import system
import ../drafts
import ../renders { Setup }

// Serves until the task is canceled.
pub fn run(setup: Setup, notify_program: Setting?) {
  // A frame is only noted as finished or failed with the outcome of its own render.
  claim before Daemon.note_end(_, job, outcome) {
    outcome is :interrupted
      or (last Renders.next_ended returned some(ended)
        and ended.job == job
        and ended.outcome == outcome)
  }

  folder = setup.folder
  opened = take_over(folder)
  var daemon = Daemon {
    store: opened,
    sessions: Sessions.listen("{folder}/socket"),
    renders: Renders.new(setup),
    scenes: Scenes.new(setup.scenes),
    notifier: Notifier.new(notify_program),
    reels: Reels.new(folder, setup.extension),
    paused_until: Clock.monotonic(),
  }

  for job in daemon.store.queue.running_jobs() { daemon.note_end(job, :interrupted) }

  Log.line("listening at {folder.display()}/socket")
  daemon.serve()
  daemon.renders.stop_all()
}

// Opens the queue, or begins one, and clears away the last daemon's drafts.
fn take_over(folder: Path) -> Store {
  io.make_folders(folder)

  // This comes before the journal is begun, or a second try would take the drafts for its own.
  if not store.has_journal("{folder}/state") { drafts.check_unused(folder) }

  // The journal's lock comes next, so that a second daemon leaves the first one's files alone.
  opened = Store.open("{folder}/state") catch error.Error { cause: :busy, .. } {
    fail error.other("another daemon is using {folder.display()}")
  }

  drafts.clear(folder) catch e { Log.line("can't remove the old drafts: {e}") }
  opened
}
