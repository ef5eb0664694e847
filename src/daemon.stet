// The event loop, which owns the queue.
import error
import io
import tasks
import ./protocol { Reply, Request }
import ./reports
import ./requests { Caller }
import ./sessions { Sessions }
import ./store { Store }

type Daemon { store: Store, sessions: Sessions }

// Serves until the task is canceled.
pub fn run(folder: Path) {
  io.make_folders(folder)

  // The journal's lock comes first, so that a second daemon leaves the first one's files alone.
  store = Store.open("{folder}/state") catch error.Error { cause: :busy, .. } {
    fail error.other("another daemon is using {folder.display()}")
  }

  var daemon = Daemon { store, sessions: Sessions.listen("{folder}/socket") }
  Log.line("listening at {folder.display()}/socket")
  while not tasks.is_canceled() {
    daemon.sessions.wait()
    daemon.answer_calls()
  }
}

fn Daemon.answer_calls(edit self) {
  while @sessions.next_call() is some(call) {
    reply = @answer(call.caller, call.request) catch failure {
      :refused(match failure {
        requests.Refusal(refusal) => refusal.message()
        error.Error(e) => "the queue can't be saved: {e.operator_message()}"
      })
    }

    @sessions.reply(call.id, reply)
  }
}

fn Daemon.answer(edit self, caller: Caller, request: Request) -> Reply {
  match request {
    :submit(order) => {
      version = @store.queue.next_version(order.name)
      @store.record(requests.submit(@store.queue, caller, order, Clock.now()))
      :accepted(version)
    }
    :overview => {
      summaries = @store.queue.shots.map((_, shot) => reports.summary(shot))
      :overview(summaries.sorted_by(summary => summary.order.name[..]))
    }
    :list(name) => :listing(reports.listing(requests.find(@store.queue, name)))
  }
}
