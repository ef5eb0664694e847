// The setting for accidents with files. The scenes `a` and `b` both hold "red", and a render copies
// its scene, so each frame shows what it was rendered from.
import server/scenarios { HostProcess, wait, write_file }
import ./machine { frames, start_daemon, with_machine }
import ./printed { strip }

pub fn with_red_scenes(scene: fn()) {
  with_machine(() => {
    for name in ["a", "b"] { write_file("scenes/{name}", "red") }
    scene()
  })
}

// Submits `walk`, and returns during its third render.
pub fn start_midway() -> HostProcess {
  daemon = start_daemon(renderer: "copy")
  _ = frames("submit walk a --frames 1-6 --by 10m")
  wait(2.5s)
  expect strip("walk") == "fwrwfw"
  daemon
}
