// All that the daemon knows about its shots, and the one path by which that changes.
import bytes { Bytes }
import ./plans { Plan }
import ./shots { Amendment, Failure, FrameNumber, Outcome, Shot, Submission }

pub type Queue {
  pub readonly shots: Map<Text, Shot> = Map(),
  // A removed shot's frames stay on the disk, so its name mustn't get the same version again.
  removed_versions: Map<Text, Int> = Map(),
}
  claim every name, shot in @shots { shot.order.name == name }

// One frame of one version of a shot.
pub data Job { name: Text, version: Int, frame: FrameNumber }

// A job as earlier builds saved it, when a shot's first frame couldn't change.
pub data LegacyJob { name: Text, version: Int, offset: Size }

pub data NoticeId { name: Text, version: Int, index: Size }

pub type Change =
  | submitted(Submission)
  | frame_started(job: Job, at: Moment)
  | frame_ended(job: Job, outcome: Outcome, at: Moment)
  | abandoned(name: Text, failure: Failure, at: Moment)
  | planned(name: Text, plan: Plan, at: Moment)
  | caught_up(name: Text)
  | notice_sent(NoticeId)
  | extension_used(name: Text, extension: Text)
  | retried_with(name: Text, lost: List<Size>)
  | amended_at(name: Text, amendment: Amendment, at: Moment)
  | removed(name: Text, version: Int)
  | restored(Shot)  // only in a checkpoint of the journal
  // Earlier builds wrote these. They're still read, but never written.
  | legacy_started(job: LegacyJob, at: Moment)
  | legacy_ended(job: LegacyJob, outcome: Outcome, at: Moment)
  | legacy_retried(name: Text)
  | legacy_amended(name: Text, amendment: Amendment)

// A journal knows each case by the name that it was first saved under.
pub Change is Bytes {
  is_saved = true
  legacy_started as "started"
  legacy_ended as "ended"
  legacy_retried as "retried"
  legacy_amended as "amended"
}

// The name of the shot that a change is for.
pub spec fn subject(change: Change) -> Str {
  match change {
    :submitted(submission) => submission.order.name
    :frame_started(job, _) | :frame_ended(job, _, _) => job.name
    :notice_sent(id) => id.name
    :abandoned(name, _, _) | :planned(name, _, _) | :extension_used(name, _) => name
    :caught_up(name) | :retried_with(name, _) | :amended_at(name, _, _) | :removed(name, _) => name
    :restored(shot) => shot.order.name
    :legacy_started(job, _) | :legacy_ended(job, _, _) => job.name
    :legacy_retried(name) | :legacy_amended(name, _) => name
  }
}

// Whether a change only records how the work on a shot is going.
pub spec fn is_progress(change: Change) -> Bool {
  change is :frame_started(_, _)
    | :frame_ended(_, _, _)
    | :abandoned(_, _, _)
    | :planned(_, _, _)
    | :caught_up(_)
    | :notice_sent(_)
    | :extension_used(_, _)
    | :legacy_started(_, _)
    | :legacy_ended(_, _, _)
}

pub fn Queue.new() -> Queue { Queue {} }

// The highest version that a name has had, or 0.
fn Queue.last_version(self, name: Str) -> Int {
  claim if @shots.get(name) is some(shot) { result >= shot.version }

  max(@shots.get(name)?.version else 0, @removed_versions.get(name) else 0)
}

// The version that a shot gets if it's submitted now.
pub fn Queue.next_version(self, name: Str) -> Int { @last_version(name) + 1 }

fn Queue.offset_of(self, job: Job) -> Size? {
  shot = try @shots.get(job.name)
  if shot.version == job.version { shot.order.range.offset_of(job.frame) } else { none }
}

// Whether the job's version of its shot is queued, and has its frame.
pub fn Queue.is_current(self, job: Job) -> Bool { @offset_of(job) is not none }

// A frame that has left its range and joined it again isn't running, until it's started afresh.
pub fn Queue.is_running(self, job: Job) -> Bool {
  @offset_of(job) is some(offset) and @shots[job.name].frames[offset] is :running(_)
}

spec fn is_finished(queue: Queue, job: Job) -> Bool {
  queue.shots.get(job.name) is some(shot)
    and shot.version == job.version
    and shot.frames.get(job.frame - shot.order.range.first) is some(:finished(_))
}

// Whether a change says that this job's render has finished.
spec fn finishes(change: Change, job: Job, queue: Queue) -> Bool {
  match change {
    :frame_ended(ended, :finished(_), _) => ended == job
    :legacy_ended(ended, :finished(_), _) => ended.name == job.name
      and ended.version == job.version
      and queue.offset_of(job) == ended.offset
    else => false
  }
}

pub fn Queue.apply(edit self, change: Change) {
  // A frame only becomes finished when a render of that very frame and version does.
  claim every job: Job {
    if is_finished(self, job) and not is_finished(old self, job) {
      change is :restored(_) or finishes(change, job, old self)
    }
  }

  // It then stays finished until its shot is replaced or removed, a retry names it as lost, or a
  // new range leaves it out.
  claim every job: Job {
    if is_finished(old self, job) and not is_finished(self, job) {
      change is :restored(_)
        or (change is :submitted(submission) and submission.order.name == job.name)
        or (change is :removed(name, _) and name == job.name)
        or (change is :retried_with(name, lost)
          and name == job.name
          and @offset_of(job) is some(offset)
          and lost.has(offset))
        or (change is :amended_at(name, terms, _) | :legacy_amended(name, terms)
          and name == job.name
          and terms.range is some(range)
          and (job.frame < range.first or job.frame > range.last))
    }
  }

  // A name's highest version is never forgotten, even when its shot is removed.
  claim change is :restored(_)
    or every name: Text { @last_version(name) >= (old self).last_version(name) }

  // A new version has a higher number than that, and starts with every frame to do.
  claim if change is :submitted(submission) {
    @shots.get(submission.order.name) is some(shot)
      and shot.version > (old self).last_version(submission.order.name)
      and every frame in shot.frames { frame is :pending }
  }

  // Progress never removes or replaces a shot, or changes its owner or what they asked for.
  claim not is_progress(change) or every name, was in old @shots {
    @shots.get(name) is some(shot)
      and shot.version == was.version
      and shot.owner == was.owner
      and shot.order == was.order
  }

  match change {
    :submitted(submission) => {
      name = submission.order.name
      @shots[name] = Shot.new(submission, @next_version(name))
    }
    :frame_started(job, at) => if @offset_of(job) is some(offset) {
      @shots[job.name].start(offset, at)
    }
    :frame_ended(job, outcome, at) => if @offset_of(job) is some(offset) {
      @shots[job.name].end(offset, outcome, at)
    }
    :abandoned(name, failure, at) => if edit @shots.get(name) is some(shot) {
      shot.abandon(failure, at)
    }
    :planned(name, plan, at) => if edit @shots.get(name) is some(shot) { shot.adopt(plan, at) }
    :caught_up(name) => if edit @shots.get(name) is some(shot) { shot.catch_up() }
    :notice_sent(id) => if edit @shots.get(id.name) is some(shot) and shot.version == id.version {
      shot.mark_sent(id.index)
    }
    :extension_used(name, extension) => if edit @shots.get(name) is some(shot) {
      shot.note_extension(extension)
    }
    :retried_with(name, lost) => if edit @shots.get(name) is some(shot) { shot.retry(lost) }
    :amended_at(name, amendment, at) => if edit @shots.get(name) is some(shot) {
      shot.amend(amendment, at)
    }
    :removed(name, version) => {
      @removed_versions[name] = max(version, @last_version(name))
      @shots.retain((other, _) => other != name)
    }
    :restored(shot) => @shots[shot.order.name] = shot

    // The rest are only in earlier builds' journals, and have to read back as they did then.
    :legacy_started(job, at) => if @shots.get(job.name)?.version == job.version {
      @shots[job.name].start(job.offset, at)
    }
    :legacy_ended(job, outcome, at) => if @shots.get(job.name)?.version == job.version {
      @shots[job.name].end(job.offset, outcome, at)
    }
    :legacy_retried(name) => if edit @shots.get(name) is some(shot) { shot.retry([]) }
    :legacy_amended(name, amendment) => if edit @shots.get(name) is some(shot) {
      shot.amend_without_notice(amendment)
    }
  }
}

// Returns the changes that make this queue from an empty one.
pub fn Queue.as_changes(self) -> List<Change> {
  claim every name, version in @removed_versions { result.has(:removed(name, version)) }
  claim every _, shot in @shots { result.has(:restored(shot)) }

  // The removals come first, since a removed name may have been submitted again.
  claim every at, change in result {
    if at < @removed_versions.size {
      change is :removed(name, _) and @removed_versions.has(name)
    } else {
      change is :restored(shot) and @shots.get(shot.order.name) == shot
    }
  }

  removals = @removed_versions.map((name, version) => Change.removed(name, version))
  removals + @shots.map((_, shot) => Change.restored(shot))
}

// What a restart makes of a checkpoint. It's here for its claims, since a lemma can't edit a queue.
pub fn Queue.after_checkpoint(self) -> Queue {
  // A checkpoint loses no shot, and no removed shot's version.
  claim every name: Text { result.shots.get(name) == @shots.get(name) }
  claim every name: Text { result.last_version(name) >= @last_version(name) }

  var rebuilt = Queue.new()
  changes = @as_changes()
  for at, change in changes {
    invariant every name, shot in rebuilt.shots { @shots.get(name) == shot }
    invariant every name, _ in rebuilt.removed_versions { @removed_versions.has(name) }
    invariant every earlier in 0..at {
      if changes[earlier] is :restored(shot) { rebuilt.shots.has(shot.order.name) }
    }

    invariant every earlier in 0..at {
      if changes[earlier] is :removed(name, version) {
        rebuilt.removed_versions.get(name) is some(kept) and kept >= version
      }
    }

    rebuilt.apply(change)
  }

  prove every name, version in @removed_versions {
    rebuilt.removed_versions.get(name) is some(kept) and kept >= version
  }

  rebuilt
}

pub fn Queue.running_jobs(self) -> List<Job> {
  var jobs = List<Job>()
  for name, shot in @shots {
    for offset, frame in shot.frames {
      if frame is :running(_) {
        jobs.push(Job { name, version: shot.version, frame: shot.frame_number(offset) })
      }
    }
  }

  jobs
}
