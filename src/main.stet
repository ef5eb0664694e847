// The command line. `frames serve` is the daemon, and every other command sends it one request.
import cli
import error
import exec
import io
import settings
import sockets
import system
import zone
import ./client
import ./daemon
import ./deadlines { Deadline }
import ./frame_files { Extension }
import ./lateness
import ./protocol { Request }
import ./reel_files
import ./renders { Setup, Workers }
import ./shots { Amendment, FrameRange, Order, Priority, SceneName, ShotName }
import ./state
import ./store
import ./views

// The queue only changes where there's a claim about who may change it.
claim never uses store.Store.record except [
  daemon.Daemon.answer,
  daemon.Daemon.advance,
  lateness.record_caught_up,
]

claim never uses daemon.Daemon.answer except [daemon.Daemon.answer_calls]
claim never uses state.Queue.apply except [store.Store.record, store.Store.open]

// A render queue that has something to watch by the morning review.
data Frames {
  queue: cli.File?,  // the queue's folder, if it isn't the one in FRAMES_QUEUE
  command: Action,
}

Frames is cli.Cli { queue as "--queue FOLDER", command as "COMMAND" }

type Action =
  | serve(Serve)  // run the daemon
  // queue a shot, or replace it with a new version
  | submit(shot: ShotName, scene: SceneName, Submit)
  | amend(shot: ShotName, Amend)  // change a shot's terms, and keep its frames
  | retry(shot: ShotName)         // render a shot's failed, missing and empty frames again
  | remove(shot: ShotName)        // take a shot off the queue, and leave its files
  | status(shot: ShotName?)       // list the shots, or every frame of one
  | notices                       // show what has happened to your shots
  // join these shots, or those due within 12 hours of now, into one sequence of pictures
  | reel(name: ShotName, shot: List<ShotName>)

data Serve {
  render: cli.Setting,  // the render command, which is given a scene, a frame and a file to write
  scenes: cli.File,  // the folder that has the animators' scenes
  workers: Workers = 1,  // how many frames to render at once
  extension: Extension = "exr",  // what each frame's file name ends with
  timeout: Timeout?,  // fail a frame that takes longer than this
  notify: cli.Setting?,  // a command that sends notices, which is given a user and a message
}

Serve is cli.Cli {
  render as "--render PROGRAM", scenes as "--scenes FOLDER", notify as "--notify PROGRAM"
}

type Timeout = Duration where it > 0s

data Submit {
  frames: FrameRange,  // the frames to render, such as 1001-1240
  by: Deadline,  // when the shot will be reviewed, such as 09:00, 8h or 2027-03-02T09:00:00Z
  priority: Priority = 50,  // higher is more important
  every_frame: Bool,  // never thin this shot
}

Submit is cli.Cli { frames as "--frames RANGE", by as "--by TIME" }

data Amend {
  frames: FrameRange?,  // a new range, such as 997-1248
  by: Deadline?,        // a new deadline
  priority: Priority?,  // a new priority
  every_frame: Bool,    // never thin this shot
  may_thin: Bool,       // undo --every-frame
} where not (every_frame and may_thin), "--every-frame and --may-thin contradict each other"

Amend is cli.Cli { frames as "--frames RANGE", by as "--by TIME" }

const exit_refused: u8 = 1
const exit_usage: u8 = 2
const exit_no_daemon: u8 = 3

fn report(exit_code: u8, message: Str) -> u8 {
  io.report(exit_code, "frames: {system.unquoted_line(message)}")
}

fn serve(folder: Path, options: Serve) -> u8 {
  program = options.render.setting()
  exec.check_exists("{program}") catch e { return report(exit_usage, "can't run {program}: {e}") }
  notify = options.notify?.setting()
  if notify is some(sender) {
    exec.check_exists("{sender}") catch e { return report(exit_usage, "can't run {sender}: {e}") }
  }

  setup = Setup {
    folder,
    scenes: options.scenes.path(),
    program,
    extension: options.extension,
    workers: options.workers,
    time_limit: options.timeout else forever,
  }

  (exit_code, received) = sockets.until_signal([:int, :term, :hup], 30s, () => {
    daemon.run(setup, notify) catch failure {
      return report(exit_refused, match failure {
        error.Error(e) => e.operator_message()
        io.Error(e) => "{e}"
      })
    }

    0
  })

  if received is some(signal) { Signals.exit_with_signal(signal) }
  exit_code
}

fn local_zone() -> zone.Zone { zone.local(system.time_zone()) }

fn send(folder: Path, request: Request) -> u8 {
  reply = client.ask(folder, request) catch failure {
    return report(exit_no_daemon, match failure {
      error.Error(e) => "can't reach the daemon in {folder.display()}: {e}"
      client.NoReply(_) => "the daemon didn't reply, so check whether it did what you asked"
    })
  }

  match reply {
    :refused(reason) => return report(exit_refused, reason)
    :accepted(version) => Console.print("queued as version {version}")
    :done => {}
    :overview(summaries) => io.write_stdout(views.overview(summaries, local_zone()))
    :notices(lines) => io.write_stdout(views.notices(lines, local_zone()))
    :listing(listing) => {
      finished =
        frame_files.finished_folder(folder, listing.summary.order.name, listing.summary.version)
      io.write_stdout(views.listing(listing, finished.display(), local_zone()))
    }
    :reel(reel) => {
      finished = reel_files.finished_folder(folder, reel.name, reel.version)
      io.write_stdout(views.reel(reel.rows, finished.display()))
    }
  }

  0
}

fn moment_of(deadline: Deadline) -> Moment {
  deadline.moment(Clock.now(), local_zone()) else fail error.other("that deadline is too far away")
}

fn order_of(name: ShotName, scene: SceneName, options: Submit) -> Order {
  Order {
    name,
    scene,
    range: options.frames,
    priority: options.priority,
    deadline: moment_of(options.by),
    needs_every_frame: options.every_frame,
  }
}

fn amendment_of(options: Amend) -> Amendment {
  claim if succeeds { (result.needs_every_frame == false) == options.may_thin }
  claim if succeeds { (result.needs_every_frame == true) == options.every_frame }
  claim if succeeds { result.range == options.frames }

  Amendment {
    range: options.frames,
    priority: options.priority,
    deadline: options.by.map(by => moment_of(by)),
    needs_every_frame: if options.every_frame or options.may_thin {
      options.every_frame
    } else {
      none
    },
  }
}

fn main() -> u8 {
  options = cli.read<Frames>("frames") catch e { return cli.report(e) }
  folder = options.queue?.path()
    else settings.path("FRAMES_QUEUE")
    else return report(exit_usage, "name the queue's folder with --queue or FRAMES_QUEUE")
  request: Request = match options.command {
    :serve(serving) => return serve(folder, serving)
    :submit(name, scene, terms) => :submit(order_of(name, scene, terms))
    :amend(name, terms) => :amend(name, amendment_of(terms))
    :retry(name) => :retry(name)
    :remove(name) => :remove(name)
    :status(some(name)) => :list(name)
    :status(none) => :overview
    :notices => :notices
    :reel(name, named) => :reel(name, named)
  }

  send(folder, request)
}
