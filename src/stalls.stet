// A shot is stalled while it can't start a frame because of its scene. Free workers wait for such a
// shot once, if it's next and its scene is there. Otherwise it's passed over.
import system
import ./marks { Sighting }
import ./scenes { Scenes, Verdict }
import ./shots { Failure, Shot }
import ./state { Change, Queue }

const look_interval = 1s

// How long a scene that can't be read is looked for.
const patience = 5m

// How long free workers are kept for a shot.
const longest_wait = 30s

pub type Stalls { by_name: Map<Text, Trouble> = Map() }

// All that's known of one version of a shot whose scene has given trouble. The wait outlasts its
// stall, until another of the shot's frames finishes, so that there's only one in that time.
type Trouble { version: Int, stall: Stall? = none, wait: Wait? = none }

type Stall { prospect: Prospect, next_look: MonotonicTime, unreadable_since: MonotonicTime? = none }

// A scene is worth a wait if it is, or may turn out to be, as it was submitted.
type Prospect = worth_a_wait(Sighting) | not_worth_a_wait

// `sighting` is of the scene as it was when the wait began.
type Wait { sighting: Sighting, ends: MonotonicTime }

fn prospect_of(verdict: Verdict) -> Prospect {
  match verdict {
    :as_submitted(sighting) | :being_read(some(sighting)) => :worth_a_wait(sighting)
    :being_read(none) | :changed | :unreadable(_) => :not_worth_a_wait
  }
}

// Whether the scene is still the one that's waited for.
fn Wait.covers(self, verdict: Verdict) -> Bool {
  prospect_of(verdict) is :worth_a_wait(latest) and latest.is_undisturbed_since(@sighting)
}

fn Stall.note_look(edit self, verdict: Verdict, is_folder_away: Bool, now: MonotonicTime) {
  @next_look = now + look_interval
  if is_folder_away { @unreadable_since = none }
  if verdict is :unreadable(_) { @unreadable_since = @unreadable_since else now }
}

// Why the shot's frames have to fail, if the latest look at its scene says that they do.
fn Stall.failure(self, verdict: Verdict, now: MonotonicTime) -> Failure? {
  match verdict {
    :changed => :scene_changed
    :unreadable(reason) if @unreadable_since is some(since) and now - since >= patience =>
      :scene_unreadable(reason)
    :as_submitted(_) | :being_read(_) | :unreadable(_) => none
  }
}

fn Trouble.is_passed_over(self, now: MonotonicTime) -> Bool {
  stall = @stall else return false
  stall.prospect is :not_worth_a_wait or (@wait is some(wait) and wait.ends <= now)
}

// A scene that's touched again or taken away during the wait leaves the workers to the others.
fn Trouble.is_wait_cut_short_by(self, verdict: Verdict, now: MonotonicTime) -> Bool {
  @wait is some(wait) and now < wait.ends and not wait.covers(verdict)
}

// Stalls the shot, or keeps it stalled. A stall lasts until its first look at least, so a shot
// whose scene is touched during every render takes turns with the others.
fn Trouble.stall_for(edit self, verdict: Verdict, now: MonotonicTime) {
  prospect = prospect_of(verdict)
  if edit @stall is some(stall) {
    stall.prospect = prospect
  } else {
    @stall = Stall { prospect, next_look: now + look_interval }
  }

  if @is_wait_cut_short_by(verdict, now) and edit @wait is some(wait) { wait.ends = now }
}

fn Trouble.note_look(edit self, verdict: Verdict, is_folder_away: Bool, now: MonotonicTime) {
  if verdict is :as_submitted(_) and not @is_wait_cut_short_by(verdict, now) {
    @stall = none
    return
  }

  @stall_for(verdict, now)
  if edit @stall is some(stall) { stall.note_look(verdict, is_folder_away, now) }
}

pub fn Stalls.new() -> Stalls { Stalls {} }

pub fn Stalls.is_stalled(self, name: Str) -> Bool {
  @by_name.get(name) is some(trouble) and trouble.stall is not none
}

pub fn Stalls.is_passed_over(self, name: Str) -> Bool {
  @by_name.get(name) is some(trouble) and trouble.is_passed_over(Clock.monotonic())
}

pub fn Stalls.passed_over(self) -> Set<Text> {
  now = Clock.monotonic()
  Set.of(@by_name.keys().filter(name => @by_name[name].is_passed_over(now)))
}

// Afterward the shot is stalled, whatever the verdict on its scene.
pub fn Stalls.add(edit self, shot: Shot, verdict: Verdict) {
  (name, now) = (shot.order.name, Clock.monotonic())
  if @by_name.get(name)?.version != shot.version {
    @by_name[name] = Trouble { version: shot.version }
  }

  if not @is_stalled(name) { Log.line("waiting for the scene of {name}") }
  @by_name[name].stall_for(verdict, now)
}

// One touch spoils all the running frames, which may end long after the wait for it. So a spoiled
// render stalls its shot, unless its scene is as submitted and workers have waited for that touch.
pub fn Stalls.note_spoiled_render(edit self, shot: Shot, verdict: Verdict) {
  is_same_touch = @by_name.get(shot.order.name) is some(trouble)
    and trouble.wait is some(wait)
    and wait.covers(verdict)
  if verdict is not :as_submitted(_) or not is_same_touch { @add(shot, verdict) }
}

// Call this when a worker is free and a stalled shot is next. That begins the shot's one wait, if
// it hasn't had it and is worth it.
pub fn Stalls.note_free_worker(edit self, name: Str) {
  require @is_stalled(name)

  Trouble { stall: some(stall), wait: none, .. } = @by_name[name] else return
  :worth_a_wait(sighting) = stall.prospect else return
  ends = @end_of_wait_for(sighting) else (Clock.monotonic() + longest_wait)
  @by_name[name].wait = Wait { sighting, ends }
}

// Stalled shots that share a scene share the wait, or one vast file could idle the workers for
// hours.
fn Stalls.end_of_wait_for(self, scene: Sighting) -> MonotonicTime? {
  ends = @by_name.filter_map((_, trouble) => {
    Trouble { stall: some(_), wait: some(wait), .. } = trouble else return none
    if wait.sighting.mark == scene.mark { wait.ends } else { none }
  })

  ends.min()
}

pub fn Stalls.note_finished_frame(edit self, name: Str) {
  if edit @by_name.get(name) is some(trouble) { trouble.wait = none }
}

// Workers that are waiting lose no time to a late look. What fell due before the daemon last
// `looked` is left out, or it would never sleep while the journal can't be written.
pub fn Stalls.time_to_sleep(self, looked: MonotonicTime) -> Duration {
  now = Clock.monotonic()
  var limit = forever
  for _, trouble in @by_name {
    stall = trouble.stall else continue
    limit = min(limit, look_interval)
    wait = trouble.wait else continue
    due = min(stall.next_look, wait.ends)
    if due > looked { limit = min(limit, max(due - now, 0s)) }
  }

  limit
}

// Looks again at the scenes that are due for that, and ends the stalls of the shots that can go on.
// Returns a change for each one that has to fail.
pub fn Stalls.look_at_scenes(edit self, queue: Queue, edit sources: Scenes) -> List<Change> {
  claim every change in result { change is :abandoned(_, _, _) }

  @forget_outdated(queue)
  now = Clock.monotonic()
  due = @by_name.keys()
    .filter(name => @by_name[name].stall is some(stall) and stall.next_look <= now)
  if due.is_empty() { return [] }
  is_folder_away = sources.is_folder_away()
  var changes = List<Change>()
  for name in due {
    shot = queue.shots[name]
    verdict = sources.check(shot)
    @by_name[name].note_look(verdict, is_folder_away, now)
    failure = @by_name[name].stall?.failure(verdict, now) else continue
    if shot.count(:waiting) > 0 { changes.push(:abandoned(name, failure, Clock.now())) }
  }

  changes
}

// A shot with nothing left to render isn't stalled, and a version that has gone is forgotten.
fn Stalls.forget_outdated(edit self, queue: Queue) {
  @by_name.retain((name, trouble) => {
    queue.shots.get(name)?.version == trouble.version
      and (trouble.stall is not none or trouble.wait is not none)
  })

  for name, edit trouble in @by_name {
    if trouble.stall is not none and not queue.shots[name].has_planned_frames_left() {
      trouble.stall = none
    }
  }
}
