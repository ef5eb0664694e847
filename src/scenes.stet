// Notices when a scene's file is no longer the one that was submitted. The file isn't copied, since
// a scene finds its textures and caches by paths from where it is.
import io
import ./shots { Failure, SceneName, SceneStamp, Shot }

pub fn path_of(scenes: Path, scene: SceneName) -> Path {
  scenes.inside(scene) else panic("a scene's name stays inside its folder")
}

pub fn stamp_of(scenes: Path, scene: SceneName) -> SceneStamp {
  path = path_of(scenes, scene)
  found = io.stat(path) else fail io.error(path, :missing)
  if found.kind is not :file { fail io.error(path, :not_file) }
  SceneStamp { size: found.size, modified: found.modified }
}

// Returns why a frame that's rendered now might not be of this version of the shot. Fails if the
// whole folder is out of reach, as it is until its volume is mounted, since that's no shot's fault.
pub fn problem(scenes: Path, shot: Shot) -> Failure? {
  stamp = stamp_of(scenes, shot.order.scene) catch e {
    if io.list_names(scenes).is_empty() { fail e }

    // The folder may have only just come back.
    stamp_of(scenes, shot.order.scene) catch again { return :scene_unreadable("{again.reason}") }
  }

  if stamp == shot.stamp { none } else { :scene_changed }
}
