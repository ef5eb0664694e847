// The shots that are passed over for now because of their scenes, while the others use the workers.
import system
import ./scenes { Scenes }
import ./shots { Failure, Shot }
import ./state { Change, Queue }

pub const look_interval = 1s

// How long a scene that can't be read is waited for.
const patience = 5m

pub type Holds { by_name: Map<Text, Hold> = Map() }

type Hold { version: Int, next_look: MonotonicTime, unreadable_since: MonotonicTime? = none }

pub fn Holds.new() -> Holds { Holds {} }

pub fn Holds.is_empty(self) -> Bool { @by_name.is_empty() }

pub fn Holds.names(self) -> Set<Text> { Set.of(@by_name.keys()) }

// A hold lasts until its first look at least. So a shot whose scene is touched during every render
// takes turns with the others.
pub fn Holds.add(edit self, shot: Shot) {
  name = shot.order.name
  if @by_name.get(name)?.version == shot.version { return }
  Log.line("waiting for the scene of {name}")
  @by_name[name] = Hold { version: shot.version, next_look: Clock.monotonic() + look_interval }
}

// Looks at the scenes again, and lets go of the shots that can go on. Returns a change for each one
// that has to fail.
pub fn Holds.review(edit self, queue: Queue, edit sources: Scenes) -> List<Change> {
  claim every change in result { change is :abandoned(_, _, _) }

  @by_name.retain((name, hold) => {
    queue.shots.get(name) is some(shot)
      and shot.version == hold.version
      and shot.has_planned_frames_left()
  })

  now = Clock.monotonic()
  due = @by_name.keys().filter(name => @by_name[name].next_look <= now)
  if due.is_empty() { return [] }
  is_folder_away = sources.is_folder_away()
  var changes = List<Change>()
  for name in due {
    shot = queue.shots[name]
    verdict = sources.check(shot)
    if verdict is :as_submitted(_) {
      _ = @by_name.swap_remove(name)
    } else if @by_name[name].note(verdict, is_folder_away, now) is some(failure) {
      if shot.count(:waiting) > 0 { changes.push(:abandoned(name, failure, Clock.now())) }
    }
  }

  changes
}

// Returns the failure that ends the wait, if this look at the scene does.
fn Hold.note(
  edit self,
  verdict: scenes.Verdict,
  is_folder_away: Bool,
  now: MonotonicTime,
) -> Failure? {
  @next_look = now + look_interval
  if is_folder_away { @unreadable_since = none }
  match verdict {
    :as_submitted(_) | :being_read => none
    :changed => :scene_changed
    :unreadable(reason) => {
      since = @unreadable_since else now
      @unreadable_since = since
      if now - since >= patience { :scene_unreadable(reason) } else { none }
    }
  }
}
