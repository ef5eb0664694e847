// Runs the render command, and judges how each run ended.
import children { Children }
import exec
import system
import tasks
import ./frame_files { FrameDraft, Extension }
import ./marks { Sighting }
import ./scenes { Scenes }
import ./shots { Failure, FrameNumber, Outcome, RenderTime, Shot }
import ./state { Job, Queue }

pub type Workers = Int where 1 <= it <= 1024

pub data Setup {
  folder: Path,
  scenes: Path,
  program: Setting,
  extension: Extension,
  workers: Workers,
  time_limit: Duration,
}

// How long a command has to clean up, between SIGTERM and SIGKILL.
const grace = 5s

// How long a process may outlive the command, as a `tee` of its output does. Nobody checks how such
// a process ends, so this mustn't be time enough to render in.
const linger_limit = 500ms

pub type Renders {
  pub readonly setup: Setup,
  // These are by id, since a frame can start again while an outdated render of it is being stopped.
  commands: Children<Int>,
  attempts: Map<Int, Attempt> = Map(),
  last_id: Int = 0,
}
  // Each render's frame is bound for the folder of the version that it was started for.
  claim every _, attempt in @attempts {
    attempt.draft.is_for(@setup.folder, attempt.job.name, attempt.job.version)
  }

type Attempt {
  job: Job,
  draft: FrameDraft,
  began: MonotonicTime,
  sighting: Sighting,
  is_outdated: Bool = false,
}

// `has_run` is false if the command couldn't be started.
pub data Ended { job: Job, outcome: Outcome, has_run: Bool }

pub fn Renders.new(take setup: Setup) -> Renders {
  Renders { setup, commands: Children<Int>.new(max_queued_bytes: 0) }
}

// A render that's being stopped keeps its worker until it has gone.
pub fn Renders.has_free_worker(self) -> Bool { @attempts.size < @setup.workers }

// If this succeeds, `next_ended` will return the job, even if the command didn't start.
pub fn Renders.start(edit self, queue: Queue, job: Job, take sighting: Sighting) {
  proved require queue.is_current(job)

  shot = queue.shots[job.name]
  frame = job.frame
  draft = FrameDraft.create(@setup.folder, shot, frame, @setup.extension)
  scene = scenes.path_of(@setup.scenes, shot.order.scene)
  options = exec.Start {
    output: log_for(@setup.folder, shot, frame),
    error: :same_as_output,
    // A tree has only ended once all of its processes have, so none can still be writing the draft.
    group: :tree(linger_limit),
  }

  began = Clock.monotonic()
  started = exec.start(
    "{@setup.program} {exec.any_argument(scene)} {frame} {exec.any_argument(draft.file)}",
    options,
  )
  @last_id += 1
  if not @commands.add(@last_id, started, @setup.time_limit, exec.StopOptions { grace }) {
    panic("an id is only used once")
  }

  @attempts[@last_id] = Attempt { job, draft, began, sighting }
}

fn log_for(top: Path, shot: Shot, frame: FrameNumber) -> exec.Stdio {
  log = frame_files.make_log(top, shot, frame) catch e {
    Log.line("rendering frame {frame} of {shot.order.name} without a log: {e}")
    return :discard
  }

  :file(log, :truncate)
}

// Canceling this loses nothing.
pub fn Renders.wait(edit self) { @commands.wait() }

// Stops the renders whose frames could no longer count. Call it after any request and before the
// next `start`, which could make such a frame run again.
pub fn Renders.stop_outdated(edit self, queue: Queue) {
  for id in @attempts.keys() {
    if queue.is_running(@attempts[id].job) { continue }
    @attempts[id].is_outdated = true
    @commands.stop(id)
  }
}

pub fn Renders.stop_all(edit self) { @commands.stop_all() }

// Returns the next render that has ended and isn't outdated. If it finished, its frame is in place.
pub fn Renders.next_ended(edit self, queue: Queue, edit sources: Scenes) -> Ended? {
  // A render only finishes if its version is still queued, and its frame is in that one's folder.
  claim if result?.outcome is some(:finished(_)) { FrameDraft.publish returned true }
  claim every FrameDraft.publish(draft) returned _ {
    result?.job is some(job)
      and queue.is_current(job)
      and draft.is_for(@setup.folder, job.name, job.version)
  }

  // Nothing comes of a render unless its frame is in its shot's range, and running.
  claim if result is some(ended) { queue.is_running(ended.job) }

  // Nor does it finish without a look at its scene.
  claim before FrameDraft.publish(_) { last Scenes.check returned :as_submitted(_) }

  while @commands.next() is some(event) {
    :exited(id, run) = event else continue
    attempt = @attempts.swap_remove(id) else panic("every command has an attempt")
    (job, took) = (attempt.job, Clock.monotonic() - attempt.began)
    judged: Outcome? = if queue.is_running(job) and not attempt.is_outdated {
      attempt.judge(run, took, queue.shots[job.name], edit sources)
    } else {
      none
    }

    attempt.draft.discard() catch e { Log.line("can't remove a draft: {e}") }
    outcome = judged else continue
    return Ended { job, outcome, has_run: run.status is not :not_runnable | :failed(_) }
  }

  none
}

fn Attempt.judge(
  self,
  run: exec.RunResult,
  took: RenderTime,
  shot: Shot,
  edit sources: Scenes,
) -> Outcome {
  // A frame only finishes if its scene is as it was submitted, and untouched since the start.
  claim if result is :finished(_) {
    last Scenes.check(_, checked) returned :as_submitted(sighting)
      and identical(checked, shot)
      and sighting.mark == @sighting.mark
  }

  // No frame fails while its scene is out of reach.
  claim if Scenes.check returned :unreadable(_) { result is :interrupted }

  match sources.check(shot) {
    :as_submitted(sighting) if sighting.is_undisturbed_since(@sighting) =>
      conclude(@draft, run, took, none)
    :changed => conclude(@draft, run, took, :scene_changed)
    // There's no telling what the render read, or whether it failed for lack of its scene.
    :as_submitted(_) | :being_read(_) | :unreadable(_) => :interrupted
  }
}

fn conclude(
  draft: FrameDraft,
  run: exec.RunResult,
  took: RenderTime,
  scene_problem: Failure?,
) -> Outcome {
  // Only a render that ended cleanly, and whose scene is unchanged, can leave a finished frame.
  claim before FrameDraft.publish(_) {
    run.status is :exited(0) and run.complete and scene_problem is none
  }

  claim every FrameDraft.publish(published) returned _ { identical(published, draft) }
  claim (result is :finished(_)) == (FrameDraft.publish returned true)

  match run.status {
    // A process that had to be killed may have been the one that was writing the frame.
    :exited(0) if not run.complete => :failed(:left_processes)
    :exited(0) => {
      if scene_problem is some(failure) { return :failed(failure) }
      was_written = draft.publish() catch e {
        return if tasks.is_canceled() { :interrupted } else { :failed(:not_saved("{e.reason}")) }
      }

      if was_written { :finished(took) } else { :failed(:no_output) }
    }
    :exited(code) => :failed(:exited(code))
    :killed(signal) => :failed(:killed(signal))
    :timed_out => :failed(:timed_out(took))
    :needs_terminal => :failed(:needs_terminal)
    :canceled => :interrupted
    :not_runnable => not_started("it isn't a program")
    :failed(reason) => not_started("{reason}")
    :too_large => panic("a render's output goes to a file, which has no limit")
  }
}

fn not_started(reason: LogLine) -> Outcome {
  Log.line("can't start the render command: {reason}")
  :interrupted
}
