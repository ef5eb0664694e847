// The event loop, which owns the queue. It waits for clients and for renders at the same time.
part daemon/startup, daemon/answers

import tasks
import ./forecast
import ./stalls { Stalls }
import ./lateness { Eased }
import ./notifier { Notifier }
import ./reels { Reels }
import ./renders { Ended, Renders }
import ./scenes { Scenes }
import ./schedule
import ./sessions { Sessions }
import ./shots { Outcome }
import ./state { Change, Job, Queue }
import ./store { Store }

// Estimates go stale while frames run, so the plans are made at least this often.
const longest_sleep = 30s

// How long the daemon starts nothing after the machine has let it down. A full disk or a missing
// renderer would otherwise fail the whole night's frames in seconds.
const pause_after_trouble = 30s

// How long after its renders the daemon may hear of a shutdown.
const shutdown_lag = 100ms

type Daemon {
  store: Store,
  sessions: Sessions,
  renders: Renders,
  scenes: Scenes,
  stalls: Stalls = Stalls.new(),
  notifier: Notifier,
  reels: Reels,
  // What has happened that the journal hasn't taken yet. Until it has, a frame is listed as
  // running.
  unsaved: Deque<Change> = Deque(),
  eased: Eased = Eased.new(),
  paused_until: MonotonicTime,
}
  claim every change in @unsaved { state.is_progress(change) }

fn Daemon.serve(edit self) {
  // The daemon never goes back to sleep without trying to bring the queue up to date.
  claim before wait_for_any(_, _, _, _) { Daemon.advance.calls.size > wait_for_any.calls.size }

  loop {
    (began, began_monotonic) = (Clock.now(), Clock.monotonic())
    @advance() catch e {
      if not tasks.is_canceled() { Log.line("starting nothing for {pause_after_trouble}: {e}") }
      @pause()
    }

    var limit = time_to_sleep(@store.queue, began, Clock.now())
    limit = min(limit, @stalls.time_to_sleep(began_monotonic))
    if @reels.needs_turn() { limit = min(limit, reels.pause) }
    tasks.limit_waits(
      limit,
      () => wait_for_any(edit @sessions, edit @renders, edit @notifier, edit @scenes),
    )
    if tasks.is_canceled() { return }
    @reels.begin_turn()
    @answer_calls()
    @scenes.forget_unused(@store.queue)
    @renders.stop_outdated(@store.queue)
    has_failure = @collect_renders()

    // The signal that stops the daemon may have killed its renders too, which isn't their fault.
    if has_failure and tasks.sleep(shutdown_lag) is not :woke { return }
    if @notifier.collect() is some(change) { @unsaved.push_back(change) }
  }
}

// The daemon wakes at each deadline that hadn't passed when it last looked.
fn time_to_sleep(queue: Queue, looked: Moment, now: Moment) -> Duration {
  claim every _, shot in queue.shots {
    if shot.order.deadline > looked { result <= max(shot.order.deadline - now, 0s) }
  }

  var limit = longest_sleep
  for _, shot in queue.shots {
    if shot.order.deadline > looked { limit = min(limit, max(shot.order.deadline - now, 0s)) }
  }

  limit
}

fn wait_for_any(
  edit clients: Sessions,
  edit running: Renders,
  edit sending: Notifier,
  edit reading: Scenes,
) {
  tasks.cancel_when_with(
    edit reading,
    () => tasks.cancel_when_with(
      edit sending,
      () => tasks.cancel_when_with(edit running, () => clients.wait(), (edit all) => all.wait()),
      (edit one) => one.wait(),
    ),
    (edit all) => all.wait(),
  )
}

fn Daemon.pause(edit self) { @paused_until = Clock.monotonic() + pause_after_trouble }

fn Daemon.note_end(edit self, job: Job, outcome: Outcome) {
  @unsaved.push_back(:frame_ended(job, outcome, Clock.now()))
}

// Returns whether a render failed.
fn Daemon.collect_renders(edit self) -> Bool {
  var has_failure = false
  while @renders.next_ended(@store.queue, edit @scenes) is some(Ended { job, outcome, has_run }) {
    match outcome {
      :finished(_) => @stalls.note_finished_frame(job.name)
      :failed(_) => has_failure = true
      // A render that ran was spoiled by its own scene. One that didn't is the machine's fault.
      :interrupted if has_run => {
        shot = @store.queue.shots[job.name]
        @stalls.note_spoiled_render(shot, @scenes.check(shot))
      }
      :interrupted => @pause()
    }

    @note_end(job, outcome)
  }

  has_failure
}

// Saves what has happened, brings the plans up to date, and gives each free worker a frame.
fn Daemon.advance(edit self) {
  // Nothing but a failure puts off the look for missed reviews.
  claim if succeeds { Daemon.replan returned _ }

  // Unless someone asks, the daemon records nothing but progress.
  claim before Store.record(_, change) { state.is_progress(change) }

  while copy @unsaved.first() is some(change) {
    // A frame that ends after the deadline was still running at it.
    if change is :frame_ended(_, _, at) { lateness.record_missed_reviews(edit @store, at) }
    @store.record(change)
    _ = @unsaved.pop_front()
  }

  for change in @stalls.look_at_scenes(@store.queue, edit @scenes) { @store.record(change) }

  @replan(Clock.now())
  if Clock.monotonic() < @paused_until { return }
  while @renders.has_free_worker() and not tasks.is_canceled() {
    (now, passed_over) = (Clock.now(), @stalls.passed_over())
    job = schedule.next_job(@store.queue, now, passed_over) else return
    if @stalls.is_stalled(job.name) {
      @stalls.note_free_worker(job.name)
      if @stalls.is_passed_over(job.name) { continue }
      return  // The free workers wait for it.
    }

    were_plans_waiting = forecast.is_sampling(@store.queue, now, passed_over)
    @start(job, now)
    if were_plans_waiting { @replan(Clock.now()) }  // That may have been the last sample.
  }
}

fn Daemon.replan(edit self, now: Moment) {
  // A new plan never takes back the notice of a missed review.
  claim if succeeds {
    every _, shot in @store.queue.shots { not lateness.has_missed_unnoticed(shot, now) }
  }

  // A shot with nothing left to render and its deadline ahead is on time.
  claim if succeeds {
    every _, shot in @store.queue.shots {
      shot.order.deadline <= now or shot.has_planned_frames_left() or not shot.plan.is_late()
    }
  }

  lateness.record_missed_reviews(edit @store, now)
  spec planned = @store.queue
  passed_over = @stalls.passed_over()
  for change in forecast.replans(@store.queue, @renders.setup.workers, now, @eased, passed_over) {
    invariant every name, shot in @store.queue.shots {
      planned.shots.get(name)?.order == shot.order and not lateness.has_missed_unnoticed(shot, now)
    }

    @store.record(change)
  }

  @eased = Eased.new()
  lateness.record_caught_up(edit @store, now)
  @notifier.send_next(@store.queue)
}

fn Daemon.start(edit self, job: Job, now: Moment) {
  proved require @store.queue.is_current(job)

  shot = @store.queue.shots[job.name]
  verdict = @scenes.check(shot)
  sighting = match verdict {
    :as_submitted(found) => found
    :changed => return @store.record(:abandoned(job.name, :scene_changed, now))
    :being_read(_) | :unreadable(_) => return @stalls.add(shot, verdict)
  }

  extension = @renders.setup.extension
  if not shot.extensions.has(extension) { @store.record(:extension_used(job.name, extension)) }
  @store.record(:frame_started(job, now))
  @renders.start(@store.queue, job, sighting) catch e {
    @note_end(job, :interrupted)
    fail e
  }
}
