// The event loop, which owns the queue. It waits for clients and for renders at the same time.
import error
import io
import system
import tasks
import ./cuts
import ./forecast
import ./frame_files
import ./holds { Holds }
import ./lateness { Eased }
import ./notifier { Notifier }
import ./protocol { Reply, Request }
import ./reel_files
import ./reels { Reels }
import ./renders { Ended, Renders, Setup }
import ./reports
import ./requests { Caller }
import ./scenes { Scenes }
import ./schedule
import ./sessions { Sessions }
import ./shots { Outcome }
import ./state { Change, Job, Queue }
import ./store { Store }

// Estimates go stale while frames run, so the plans are made at least this often.
const longest_sleep = 30s

// How long the daemon starts nothing after the machine has let it down. A full disk or a missing
// renderer would otherwise fail the whole night's frames in seconds.
const pause_after_trouble = 30s

// How long after its renders the daemon may hear of a shutdown.
const shutdown_lag = 100ms

type Daemon {
  store: Store,
  sessions: Sessions,
  renders: Renders,
  scenes: Scenes,
  holds: Holds = Holds.new(),
  notifier: Notifier,
  reels: Reels,
  // What has happened that the journal hasn't taken yet. Until it has, a frame is listed as
  // running.
  unsaved: Deque<Change> = Deque(),
  eased: Eased = Eased.new(),
  paused_until: MonotonicTime,
}
  claim every change in @unsaved { state.is_progress(change) }

// Serves until the task is canceled.
pub fn run(setup: Setup, notify_program: Setting?) {
  // A frame is only noted as finished or failed with the outcome of its own render.
  claim before Daemon.note_end(_, job, outcome) {
    outcome is :interrupted
      or (last Renders.next_ended returned some(ended)
        and ended.job == job
        and ended.outcome == outcome)
  }

  folder = setup.folder
  io.make_folders(folder)

  // This comes before the journal is begun, or a second try would take the drafts for its own.
  if not store.has_journal("{folder}/state") and frame_files.has_drafts(folder) {
    fail error.other("a new queue would delete {folder.display()}/drafts, so move that away first")
  }

  // The journal's lock comes next, so that a second daemon leaves the first one's files alone.
  opened = Store.open("{folder}/state") catch error.Error { cause: :busy, .. } {
    fail error.other("another daemon is using {folder.display()}")
  }

  reel_files.clear_drafts(folder) catch e { Log.line("can't remove the old drafts: {e}") }
  var daemon = Daemon {
    store: opened,
    sessions: Sessions.listen("{folder}/socket"),
    renders: Renders.new(setup),
    scenes: Scenes.new(setup.scenes),
    notifier: Notifier.new(notify_program),
    reels: Reels.new(folder, setup.extension),
    paused_until: Clock.monotonic(),
  }

  for job in daemon.store.queue.running_jobs() { daemon.note_end(job, :interrupted) }

  Log.line("listening at {folder.display()}/socket")
  daemon.serve()
  daemon.renders.stop_all()
}

fn Daemon.serve(edit self) {
  // The daemon never goes back to sleep without trying to bring the queue up to date.
  claim before wait_for_any(_, _, _, _) { Daemon.advance.calls.size > wait_for_any.calls.size }

  loop {
    (began, began_monotonic) = (Clock.now(), Clock.monotonic())
    @advance() catch e {
      if not tasks.is_canceled() { Log.line("starting nothing for {pause_after_trouble}: {e}") }
      @pause()
    }

    var limit = time_to_sleep(@store.queue, began, Clock.now())
    limit = min(limit, @holds.time_to_sleep(began_monotonic))
    if @reels.needs_turn() { limit = min(limit, reels.pause) }
    tasks.limit_waits(
      limit,
      () => wait_for_any(edit @sessions, edit @renders, edit @notifier, edit @scenes),
    )
    if tasks.is_canceled() { return }
    @reels.begin_turn()
    @answer_calls()
    @scenes.forget_unused(@store.queue)
    @renders.stop_outdated(@store.queue)
    has_failure = @collect_renders()

    // The signal that stops the daemon may have killed its renders too, which isn't their fault.
    if has_failure and tasks.sleep(shutdown_lag) is not :woke { return }
    if @notifier.collect() is some(change) { @unsaved.push_back(change) }
  }
}

// The daemon wakes at each deadline that hadn't passed when it last looked.
fn time_to_sleep(queue: Queue, looked: Moment, now: Moment) -> Duration {
  claim every _, shot in queue.shots {
    if shot.order.deadline > looked { result <= max(shot.order.deadline - now, 0s) }
  }

  var limit = longest_sleep
  for _, shot in queue.shots {
    if shot.order.deadline > looked { limit = min(limit, max(shot.order.deadline - now, 0s)) }
  }

  limit
}

fn wait_for_any(
  edit clients: Sessions,
  edit running: Renders,
  edit sending: Notifier,
  edit reading: Scenes,
) {
  tasks.cancel_when_with(
    edit reading,
    () => tasks.cancel_when_with(
      edit sending,
      () => tasks.cancel_when_with(edit running, () => clients.wait(), (edit all) => all.wait()),
      (edit one) => one.wait(),
    ),
    (edit all) => all.wait(),
  )
}

fn Daemon.pause(edit self) { @paused_until = Clock.monotonic() + pause_after_trouble }

fn Daemon.note_end(edit self, job: Job, outcome: Outcome) {
  @unsaved.push_back(:frame_ended(job, outcome, Clock.now()))
}

// Returns whether a render failed.
fn Daemon.collect_renders(edit self) -> Bool {
  var has_failure = false
  while @renders.next_ended(@store.queue, edit @scenes) is some(Ended { job, outcome, has_run }) {
    match outcome {
      :finished(_) => @holds.note_finished_frame(job.name)
      :failed(_) => has_failure = true
      // A render that ran was spoiled by its own scene. One that didn't is the machine's fault.
      :interrupted if has_run => {
        shot = @store.queue.shots[job.name]
        @holds.add(shot, @scenes.check(shot))
      }
      :interrupted => @pause()
    }

    @note_end(job, outcome)
  }

  has_failure
}

// Saves what has happened, brings the plans up to date, and gives each free worker a frame.
fn Daemon.advance(edit self) {
  // Nothing but a failure puts off the look for missed reviews.
  claim if succeeds { Daemon.replan returned _ }

  // Unless someone asks, the daemon records nothing but progress.
  claim before Store.record(_, change) { state.is_progress(change) }

  while copy @unsaved.first() is some(change) {
    // A frame that ends after the deadline was still running at it.
    if change is :frame_ended(_, _, at) { lateness.record_missed_reviews(edit @store, at) }
    @store.record(change)
    _ = @unsaved.pop_front()
  }

  for change in @holds.review(@store.queue, edit @scenes) { @store.record(change) }

  @replan(Clock.now())
  if Clock.monotonic() < @paused_until { return }
  while @renders.has_free_worker() and not tasks.is_canceled() {
    (now, held) = (Clock.now(), @holds.passed_over())
    job = schedule.next_job(@store.queue, now, held) else return
    if @holds.has(job.name) {
      if @holds.wait_for(job.name) { return }
      continue
    }

    were_plans_waiting = forecast.is_sampling(@store.queue, now, held)
    @start(job, now)
    if were_plans_waiting { @replan(Clock.now()) }  // That may have been the last sample.
  }
}

fn Daemon.replan(edit self, now: Moment) {
  // A new plan never takes back the notice of a missed review.
  claim if succeeds {
    every _, shot in @store.queue.shots { not lateness.has_missed_unnoticed(shot, now) }
  }

  // A shot with nothing left to render and its deadline ahead is on time.
  claim if succeeds {
    every _, shot in @store.queue.shots {
      shot.order.deadline <= now or shot.has_planned_frames_left() or not shot.plan.is_late()
    }
  }

  lateness.record_missed_reviews(edit @store, now)
  spec planned = @store.queue
  held = @holds.passed_over()
  for change in forecast.replans(@store.queue, @renders.setup.workers, now, @eased, held) {
    invariant every name, shot in @store.queue.shots {
      planned.shots.get(name)?.order == shot.order and not lateness.has_missed_unnoticed(shot, now)
    }

    @store.record(change)
  }

  @eased = Eased.new()
  lateness.record_caught_up(edit @store, now)
  @notifier.send_next(@store.queue)
}

fn Daemon.start(edit self, job: Job, now: Moment) {
  proved require @store.queue.is_current(job)

  shot = @store.queue.shots[job.name]
  verdict = @scenes.check(shot)
  sighting = match verdict {
    :as_submitted(found) => found
    :changed => return @store.record(:abandoned(job.name, :scene_changed, now))
    :being_read(_) | :unreadable(_) => return @holds.add(shot, verdict)
  }

  extension = @renders.setup.extension
  if not shot.extensions.has(extension) { @store.record(:extension_used(job.name, extension)) }
  @store.record(:frame_started(job, now))
  @renders.start(@store.queue, job, sighting) catch e {
    @note_end(job, :interrupted)
    fail e
  }
}

fn Daemon.answer_calls(edit self) {
  // A request is answered for the caller that it came from.
  claim before Daemon.answer(_, caller, request) {
    last Sessions.next_call returned some(call)
      and call.caller == caller
      and call.request == request
  }

  @sessions.resume()
  while @sessions.next_call() is some(call) {
    if @sessions.would_overtake(call.request) {
      @sessions.defer(call)
      continue
    }

    answer = @catch_up_and_answer(call.caller, call.request) catch failure {
      :refused(match failure {
        requests.Refusal(refusal) => refusal.message()
        error.Error(e) => "the queue can't be saved: {e.operator_message()}"
      })
    }

    if answer is some(reply) { @sessions.reply(call.id, reply) } else { @sessions.defer(call) }
  }
}

// The plans may not have been made since the last request, and this one may add frames.
fn Daemon.catch_up_and_answer(edit self, caller: Caller, request: Request) -> Reply? {
  if request.subject() is not none { lateness.record_caught_up(edit @store, Clock.now()) }
  @answer(caller, request)
}

spec fn is_asked_for(change: Change, request: Request) -> Bool {
  match request {
    :submit(order) => change is :submitted(submission) and submission.order == order
    :amend(name, amendment) =>
      change is :amended_at(amended, terms, _) and amended == name and terms == amendment
    :retry(name) => change is :retried_with(retried, _) and retried == name
    :remove(name) => change is :removed(removed, _) and removed == name
    :overview | :notices | :list(_) | :reel(_, _) => false
  }
}

// Returns none if the request has to wait until its scene has been read, or its reel made.
fn Daemon.answer(edit self, caller: Caller, request: Request) -> Reply? {
  // Whatever is asked, nobody else's shot is touched, unless the operator asks.
  claim every name, shot in old @store.queue.shots {
    caller.is_operator or shot.owner.id == caller.user.id or @store.queue.shots.get(name) == shot
  }

  // Nothing is written to the journal but a change to the shot that was named and checked.
  claim before Store.record(store, change) {
    is_asked_for(change, request)
      and requests.may_change(store.queue, caller, state.subject(change))
  }

  // Making a reel changes no shot.
  claim if request is :reel(_, _) { identical(@store.queue, old @store.queue) }

  // An amendment takes effect whole or not at all.
  claim if request is :amend(name, terms) {
    if succeeds and result is some(:done) {
      (old @store.queue).shots.get(name) is some(was)
        and @store.queue.shots.get(name) is some(shot)
        and shots.is_amended(shot, was, terms)
    } else {
      identical(@store.queue, old @store.queue)
    }
  }

  // A request is only reported as carried out once it has been saved.
  claim if succeeds and result is some(:accepted(_) | :done) { Store.record returned _ }
  claim if succeeds and result is some(:accepted(version)) {
    request is :submit(order)
      and @store.queue.shots.get(order.name) is some(shot)
      and shot.order == order
      and shot.owner == caller.user
      and shot.version == version
  }

  match request {
    :submit(order) => {
      found = @scenes.stamp_for(order) catch e {
        return :refused("the scene {order.scene} can't be read: {e.reason}")
      }

      stamp = try found
      version = @store.queue.next_version(order.name)
      @store.record(requests.submit(@store.queue, caller, order, stamp, Clock.now()))
      :accepted(version)
    }
    :amend(name, amendment) => {
      change = requests.amend(@store.queue, caller, name, amendment, Clock.now())
      was = copy @store.queue.shots[name].order
      @store.record(change)
      @eased.note_amendment(@store.queue.shots[name], was)
      :done
    }
    :retry(name) => {
      lost = frame_files.lost_frames(@renders.setup.folder, requests.find(@store.queue, name))
      @carry_out(requests.retry(@store.queue, caller, name, lost))
    }
    :remove(name) => @carry_out(requests.remove(@store.queue, caller, name))
    :overview => :overview(reports.overview(@store.queue, Clock.now()))
    :notices => :notices(reports.notices_for(@store.queue, caller.user))
    :list(name) => :listing(reports.listing(requests.find(@store.queue, name), Clock.now()))
    :reel(name, named) => @make_reel(name, named.map(shot => Text(shot)))
  }
}

fn Daemon.make_reel(edit self, name: Str, named: [Text]) -> Reply? {
  made = @reels.make(@store.queue, name, named) catch failure {
    return :refused(match failure {
      cuts.Refusal(refusal) => refusal.message()
      io.Error(e) => "the reel can't be written: {e.reason}"
    })
  }

  :reel(try made)
}

fn Daemon.carry_out(edit self, change: Change) -> Reply {
  @store.record(change)
  :done
}
