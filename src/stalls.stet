// The shots that can't start a frame for now because of their scenes. Free workers wait for such a
// shot once, if it's next and its scene is there. Otherwise it's passed over.
import system
import ./marks { Sighting }
import ./scenes { Scenes, Verdict }
import ./shots { Failure, Shot }
import ./state { Change, Queue }

const look_interval = 1s

// How long a scene that can't be read is waited for.
const patience = 5m

// How long free workers are kept for a shot.
const longest_wait = 30s

pub type Stalls {
  by_name: Map<Text, Stall> = Map(),
  // The shots that workers have waited for. Each stays here until another of its frames finishes.
  waits: Map<Text, Wait> = Map(),
}

type Stall {
  version: Int,
  next_look: MonotonicTime,
  sighting: Sighting?,  // none if the scene isn't worth waiting for
  unreadable_since: MonotonicTime? = none,
}

// `sighting` is of the scene as it was when the wait began.
type Wait { version: Int, sighting: Sighting, ends: MonotonicTime }

fn Wait.covers(self, verdict: Verdict) -> Bool {
  verdict.sighting() is some(latest) and latest.is_undisturbed_since(@sighting)
}

pub fn Stalls.new() -> Stalls { Stalls {} }

pub fn Stalls.has(self, name: Str) -> Bool { @by_name.has(name) }

pub fn Stalls.passed_over(self) -> Set<Text> {
  now = Clock.monotonic()
  Set.of(@by_name.keys().filter(name => {
    @by_name[name].sighting is none or (@waits.get(name) is some(wait) and wait.ends <= now)
  }))
}

// A stall lasts until its first look at least. So a shot whose scene is touched during every render
// takes turns with the others.
pub fn Stalls.add(edit self, shot: Shot, verdict: Verdict) {
  (name, now) = (shot.order.name, Clock.monotonic())

  // One touch spoils all the running frames, which may end long after the wait for it.
  if verdict is :as_submitted(_) and @waits.get(name)?.covers(verdict) == true { return }
  if @by_name.get(name)?.version != shot.version {
    Log.line("waiting for the scene of {name}")
    @by_name[name] = Stall { version: shot.version, next_look: now + look_interval, sighting: none }
  }

  _ = @see(name, verdict, now)
}

// Notes what a look at a stalled shot's scene found. Returns whether that cut a wait for it short.
fn Stalls.see(edit self, name: Str, verdict: Verdict, now: MonotonicTime) -> Bool {
  @by_name[name].sighting = verdict.sighting()
  edit wait = @waits.get(name) else return false
  if wait.ends <= now or wait.covers(verdict) { return false }
  wait.ends = now
  true
}

// Call this when a worker is free and a stalled shot is next. Returns false if it's now passed
// over.
pub fn Stalls.wait_for(edit self, name: Str) -> Bool {
  require @has(name)

  (stall, now) = (@by_name[name], Clock.monotonic())
  sighting = stall.sighting else return false
  if not @waits.has(name) {
    // Shots that share a scene share the wait, or one vast file could idle the workers for hours.
    shared_ends = @waits.filter_map((other, wait) => {
      if @has(other) and wait.sighting.mark == sighting.mark { wait.ends } else { none }
    })

    ends = shared_ends.min() else (now + longest_wait)
    @waits[name] = Wait { version: stall.version, sighting, ends }
  }

  now < @waits[name].ends
}

pub fn Stalls.note_finished_frame(edit self, name: Str) { _ = @waits.swap_remove(name) }

// Workers that are waiting lose no time to a late look. What fell due before the daemon last
// `looked` is left out, or it would never sleep while the journal can't be written.
pub fn Stalls.time_to_sleep(self, looked: MonotonicTime) -> Duration {
  if @by_name.is_empty() { return forever }
  now = Clock.monotonic()
  var limit = look_interval
  for name, stall in @by_name {
    wait = @waits.get(name) else continue
    due = min(stall.next_look, wait.ends)
    if due > looked { limit = min(limit, max(due - now, 0s)) }
  }

  limit
}

// Looks at the scenes again, and lets go of the shots that can go on. Returns a change for each one
// that has to fail.
pub fn Stalls.review(edit self, queue: Queue, edit sources: Scenes) -> List<Change> {
  claim every change in result { change is :abandoned(_, _, _) }

  @waits.retain((name, wait) => queue.shots.get(name)?.version == wait.version)
  @by_name.retain((name, stall) => {
    queue.shots.get(name) is some(shot)
      and shot.version == stall.version
      and shot.has_planned_frames_left()
  })

  now = Clock.monotonic()
  due = @by_name.keys().filter(name => @by_name[name].next_look <= now)
  if due.is_empty() { return [] }
  is_folder_away = sources.is_folder_away()
  var changes = List<Change>()
  for name in due {
    shot = queue.shots[name]
    verdict = sources.check(shot)

    // A scene that's touched again during the wait leaves the workers to the others for a turn.
    was_cut_short = @see(name, verdict, now)
    if verdict is :as_submitted(_) and not was_cut_short {
      _ = @by_name.swap_remove(name)
    } else if @by_name[name].note(verdict, is_folder_away, now) is some(failure) {
      if shot.count(:waiting) > 0 { changes.push(:abandoned(name, failure, Clock.now())) }
    }
  }

  changes
}

// Returns the failure that ends the stall, if this look at the scene does.
fn Stall.note(edit self, verdict: Verdict, is_folder_away: Bool, now: MonotonicTime) -> Failure? {
  @next_look = now + look_interval
  if is_folder_away { @unreadable_since = none }
  match verdict {
    :as_submitted(_) | :being_read(_) => none
    :changed => :scene_changed
    :unreadable(reason) => {
      since = @unreadable_since else now
      @unreadable_since = since
      if now - since >= patience { :scene_unreadable(reason) } else { none }
    }
  }
}
