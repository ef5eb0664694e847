// Notices when a scene's file no longer holds what was submitted. The file isn't copied, since a
// scene finds its textures and caches by paths from where it is.
import file_details
import io
import ./digests { Digests }
import ./marks { Mark }
import ./shots { SceneName, SceneStamp, Shot }
import ./state { Queue }

pub type Scenes { folder: Path, digests: Digests = Digests.new() }

// What a look at a shot's scene finds.
pub type Verdict = as_submitted(Mark) | changed | unreadable(reason: Text)

pub fn Scenes.new(take folder: Path) -> Scenes { Scenes { folder } }

pub fn path_of(scenes: Path, scene: SceneName) -> Path {
  scenes.inside(scene) else panic("a scene's name stays inside its folder")
}

fn Scenes.look(edit self, scene: SceneName, needs_digest: Bool) -> (SceneStamp, Mark) {
  path = path_of(@folder, scene)
  found = io.stat(path) else fail io.error(path, :missing)
  if found.kind is not :file { fail io.error(path, :not_file) }
  file = file_details.open_regular_file(path)
  mark = Mark.of(file)
  digest = if needs_digest { @digests.of(scene, file, mark) } else { none }
  (SceneStamp { size: mark.size, modified: mark.modified, digest }, mark)
}

pub fn Scenes.stamp_of(edit self, scene: SceneName) -> SceneStamp { @look(scene, true).0 }

pub fn Scenes.check(edit self, shot: Shot) -> Verdict {
  (stamp, mark) = @look(shot.order.scene, needs_digest: shot.stamp.digest is not none) catch e {
    return :unreadable("{e.reason}")
  }

  if shot.stamp.matches(stamp) { :as_submitted(mark) } else { :changed }
}

// Whether the whole folder is out of reach, as it is until its volume is mounted.
pub fn Scenes.is_folder_away(self) -> Bool {
  io.list_names(@folder).is_empty() catch _ { true }
}

pub fn Scenes.forget_unused(edit self, queue: Queue) {
  @digests.keep_only(Set.of(queue.shots.map((_, shot) => Text(shot.order.scene))))
}
