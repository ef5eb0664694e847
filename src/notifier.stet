// Passes each notice to the operator's command, which can mail it or post it to a chat. A notice is
// tried until that succeeds, or its shot is replaced, so after a crash it may be sent twice.
import children { Children }
import exec { any_argument }
import system
import ./state { Change, NoticeId, Queue }

const time_limit = 1m
const retry_delay = 5m

pub type Notifier {
  program: Setting?,
  commands: Children<NoticeId>,
  // The shots whose last notice couldn't be sent, and when to try again. The others go on
  // meanwhile.
  delayed: Map<Text, MonotonicTime> = Map(),
}

pub fn Notifier.new(take program: Setting?) -> Notifier {
  Notifier { program, commands: Children<NoticeId>.new(max_queued_bytes: 0) }
}

// Starts on the next notice, unless one is being sent.
pub fn Notifier.send_next(edit self, queue: Queue) {
  program = @program else return
  if not @commands.is_empty() { return }
  now = Clock.monotonic()
  @delayed.retain((name, _) => queue.shots.has(name))
  ready = queue.shots.filter_map((name, shot) => {
    is_ready = shot.notices_sent < shot.notices.size and (@delayed.get(name) else now) <= now
    if is_ready { copy name } else { none }
  })

  // First tries go first, and then the longest overdue, so notices that hang can't shut one out.
  name = ready.min_by(one => (@delayed.has(one), @delayed.get(one) else now)) else return
  shot = queue.shots[name]
  message = "{name} v{shot.version}: {shot.notices[shot.notices_sent].news.message()}"
  started = exec.start(
    "{program} {any_argument(shot.owner.name)} {any_argument(message)}",
    exec.Start { error: :inherit, group: :tree_until_exit },
  )
  id = NoticeId { name, version: shot.version, index: shot.notices_sent }
  if not @commands.add(id, started, time_limit) { panic("notices are sent one at a time") }
}

// Canceling this loses nothing.
pub fn Notifier.wait(edit self) { @commands.wait() }

// Returns the change that records a notice as sent, once it has been.
pub fn Notifier.collect(edit self) -> Change? {
  some(:exited(id, run)) = @commands.next() else return none
  if run.status is :exited(0) {
    _ = @delayed.swap_remove(id.name)
    return :notice_sent(id)
  }

  Log.line("can't send a notice about {id.name}, so trying again in {retry_delay}: {run.status}")
  @delayed[id.name] = Clock.monotonic() + retry_delay
  none
}
