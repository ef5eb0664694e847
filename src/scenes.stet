// Notices when a scene's file no longer holds what was submitted. The file isn't copied, since a
// scene finds its textures and caches by paths from where it is.
import file_details
import io
import ./digests { Digests }
import ./marks { Mark, Sighting, Step }
import ./shots { Order, SceneName, SceneStamp, Shot }
import ./state { Queue }

pub type Scenes {
  folder: Path,
  digests: Digests = Digests.new(),
  // The scenes that are being read for a submission, by the name of its shot.
  arriving: Map<Text, Arrival> = Map(),
}

type Arrival { scene: Text, mark: Mark }

// What a look at a shot's scene finds.
pub type Verdict =
  | as_submitted(Sighting)
  | changed
  | being_read(Sighting?)  // none if it was touched during the look
  | unreadable(reason: Text)

pub fn Scenes.new(take folder: Path) -> Scenes { Scenes { folder } }

pub fn path_of(scenes: Path, scene: SceneName) -> Path {
  scenes.inside(scene) else panic("a scene's name stays inside its folder")
}

// Fails if the file can't be read.
fn mark_of(path: Path) -> Mark {
  found = io.stat(path) else fail io.error(path, :missing)
  if found.kind is not :file { fail io.error(path, :not_file) }
  Mark.of(file_details.open_regular_file(path))
}

// Returns none if the order has to be asked about again after `wait`. Fails if its scene is touched
// meanwhile, since what was submitted can then no longer be known.
pub fn Scenes.stamp_for(edit self, order: Order) -> SceneStamp? {
  earlier = @arriving.swap_remove(order.name)
  path = path_of(@folder, order.scene)
  mark = mark_of(path)
  if earlier is some(arrival) and arrival.mark != mark { fail io.error(path, :changed) }
  digest = @digests.of(order.scene, path, mark) else {
    @arriving[order.name] = Arrival { scene: order.scene, mark }
    return none
  }

  SceneStamp { size: mark.size, modified: mark.modified, digest }
}

pub fn Scenes.check(edit self, shot: Shot) -> Verdict {
  // A scene is only as it was submitted if it has the digest that was saved, whatever its times.
  claim if shot.stamp.digest is some(submitted) and result is :as_submitted(sighting) {
    last Digests.of(_, name, _, mark) returned some(found)
      and name == shot.order.scene
      and mark == sighting.mark
      and found == submitted
  }

  // It has only changed if it has another.
  claim if shot.stamp.digest is some(submitted) and result is :changed {
    last Digests.of returned some(found) and found != submitted
  }

  @compare(shot.order.scene, shot.stamp) catch e {
    if e.reason is :changed { :being_read(none) } else { :unreadable("{e.reason}") }
  }
}

fn Scenes.compare(edit self, scene: SceneName, stamp: SceneStamp) -> Verdict {
  path = path_of(@folder, scene)
  mark = mark_of(path)
  is_same = if stamp.digest is some(submitted) {
    submitted == (@digests.of(scene, path, mark) else return :being_read(@sight(scene, mark)))
  } else {
    mark.size == stamp.size and mark.modified == stamp.modified
  }

  if is_same { :as_submitted(@sight(scene, mark)) } else { :changed }
}

fn Scenes.sight(self, scene: SceneName, mark: Mark) -> Sighting {
  var route: List<Step> = [Step.at(@folder, follow: true)], names = List<Str>()
  for name in scene.split('/') {
    names.push(name)

    // allow(slow-guard): a scene's name is short
    route.push(Step.at(path_of(@folder, names.join("/")), follow: false))
  }

  Sighting { mark, route }
}

// Reads until one of the scenes is done. Canceling this loses nothing.
pub fn Scenes.wait(edit self) { @digests.wait() }

// Whether the whole folder is out of reach, as it is until its volume is mounted.
pub fn Scenes.is_folder_away(self) -> Bool {
  io.list_names(@folder).is_empty() catch _ { true }
}

pub fn Scenes.forget_unused(edit self, queue: Queue) {
  queued = queue.shots.map((_, shot) => Text(shot.order.scene))
  @digests.keep_only(Set.of(queued + @arriving.map((_, arrival) => copy arrival.scene)))
}
