// A simulated machine with the program and the fake commands on it. Its clock starts at 09:00 UTC
// on 2027-03-01.
import net
import tasks
import unix
import server/scenarios {
  CommandResult, HostProcess, becomes_true, run_command, start_command, wait, write_file,
}
import ../main
import ./fake_programs { run_other_program }

pub const serve_arguments = "serve --render render --scenes scenes"

pub fn with_machine(scene: fn()) {
  files: [(Str, [u8])] = [("/etc/passwd", "root:x:0:0::/root:/bin/sh\n"), ("scenes/a.scene", "1m")]
  scenarios.run(
    main.main,
    autostart: false,
    settings: ["FRAMES_QUEUE=q"],
    files: files,
    other_programs: run_other_program,
    scene,
  )
}

pub fn start_daemon(options: Str = "", renderer: Str = "render") -> HostProcess {
  process = start_command("serve --render {renderer} --scenes scenes {options}")
  expect becomes_true(10s, () => process.stderr().contains("listening"))
  process
}

pub fn stop_daemon(daemon: HostProcess, signal: unix.SignalKind = :term) {
  daemon.signal(signal)
  expect daemon.wait_for_exit(10s) is not none
}

// Returns what a command prints, and expects it to succeed.
pub fn frames(arguments: Str) -> Text {
  outcome = run_command(arguments)
  expect outcome.stderr == "" and outcome.exit_code == 0
  outcome.stdout
}

// How a command ends if the daemon refuses it.
pub fn refused(reason: Str) -> CommandResult {
  CommandResult { exit_code: 1, stderr: "frames: {reason}\n" }
}

// Submits a shot with a scene of its own, and gives it two seconds to get under way.
pub fn submit_with_scene(shot: Str, terms: Str, scene: Str = "0s") {
  write_file("scenes/{shot}", scene)
  _ = frames("submit {shot} {shot} {terms}")
  wait(2s)
}

// Sends text straight to the socket, and returns all that comes back.
pub fn send_raw(pieces: [Text], then_closes: Bool = false) -> Text {
  scenarios.main_host().run_function(() => {
    var received = List<u8>()
    {
      connection = net.connect_at("q/socket")
      for piece in pieces {
        connection.add(piece)
        _ = tasks.sleep(1s)
      }

      if then_closes { Net.shutdown(connection) }
      while connection.next() is some(bytes) { received.append(bytes) }
    } catch e {
      panic("the connection failed: {e}")
    }

    received.utf8_lossy()
  })
}
