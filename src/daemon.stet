// The event loop, which owns the queue.
import io
import tasks
import ./protocol { Reply, Request }
import ./reports
import ./requests { Caller }
import ./sessions { Sessions }
import ./state { Queue }

type Daemon { queue: Queue, sessions: Sessions }

// Serves until the task is canceled.
pub fn run(folder: Path) {
  io.make_folders(folder)
  var daemon = Daemon { queue: Queue.new(), sessions: Sessions.listen("{folder}/socket") }
  Log.line("listening at {folder.display()}/socket")
  while not tasks.is_canceled() {
    daemon.sessions.wait()
    daemon.answer_calls()
  }
}

fn Daemon.answer_calls(edit self) {
  while @sessions.next_call() is some(call) {
    reply = @answer(call.caller, call.request) catch refusal { :refused(refusal.message()) }
    @sessions.reply(call.id, reply)
  }
}

fn Daemon.answer(edit self, caller: Caller, request: Request) -> Reply {
  match request {
    :submit(order) => {
      version = @queue.next_version(order.name)
      @queue.apply(requests.submit(@queue, caller, order, Clock.now()))
      :accepted(version)
    }
    :overview => {
      summaries = @queue.shots.map((_, shot) => reports.summary(shot))
      :overview(summaries.sorted_by(summary => summary.order.name[..]))
    }
    :list(name) => :listing(reports.listing(requests.find(@queue, name)))
  }
}
