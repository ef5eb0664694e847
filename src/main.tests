// These tests run the real daemon and its clients on a simulated machine.
import tasks
import server/scenarios { CommandResult, run_command }
import ./helpers/disk { write_coarsely }
import ./helpers/machine {
  frames, refused, send_raw, serve_arguments, start_daemon, submit_with_scene, with_machine,
}
import ./helpers/printed { letters_of }

with scenarios

test "submitting a name again makes a new version" {
  with_machine(() => {
    _ = start_daemon()
    for version in 1..=2 {
      expect frames("submit a a.scene --frames 1-9 --by 08:00") == "queued as version {version}\n"
    }
  })
}

test "each kind of failure has its exit code" {
  with_machine(() => {
    expect run_command("submit a a.scene --frames 1-9 --by 08:00").exit_code == 3
    _ = start_daemon()
    expect run_command("submit a a.scene --frames 9-1 --by 08:00").exit_code == 2
    expect run_command("submit a a.scene --frames 1-9 --by 2027-03-01T08:00:00Z")
      == refused("that deadline has already passed")
  })
}

test "the queue's folder has to be named" {
  scenarios.run(main, autostart: false, () => {
    stderr = "frames: name the queue's folder with --queue or FRAMES_QUEUE\n"
    expect run_command("status") == CommandResult { exit_code: 2, stderr }
  })
}

test "--queue comes before FRAMES_QUEUE" {
  scenarios.run(main, autostart: false, settings: ["FRAMES_QUEUE=elsewhere"], () => {
    daemon = scenarios.start_command("--queue q {serve_arguments}")
    scenarios.wait_for(10s, () => daemon.stderr().contains("listening"))
    expect frames("--queue q status") == "The queue is empty.\n"
  })
}

test "an amendment that contradicts itself, or has no terms, changes nothing" {
  with_machine(() => {
    _ = start_daemon(renderer: "number")
    submit_with_scene("walk", "--frames 1-4 --by 1h")
    before = frames("status walk")
    expect letters_of(before) == "ffff"
    outcome = run_command("amend walk --every-frame --may-thin")
    expect outcome.exit_code == 2 and outcome.stderr.contains("contradict each other")
    expect frames("amend walk") == "" and frames("status walk") == before
  })
}

test "a request that ends without a newline is refused" {
  with_machine(() => {
    _ = start_daemon()
    expect send_raw([`"overview"`], then_closes: true)
      == `{"refused":"a request has to end with a newline"}` + "\n"
  })
}

test "a request can arrive in pieces, and a bad one is refused" {
  with_machine(() => {
    _ = start_daemon()
    head = `{"submit":{"name":"a","scene":"a.scene","range":"1-9",`
    tail = `"priority":50,"deadline":"2027-03-02T09:00:00Z"}}` + "\n"
    expect send_raw([head, tail]) == `{"accepted":1}` + "\n"
    expect send_raw([head.replace(`"a"`, `"../a"`), tail]).contains("can't be read")
    expect send_raw(["hello\n"]).contains("can't be read")
    expect send_raw(["x".repeat(70_000)]).contains("too long")
  })
}

test "a reel can be asked for on the socket" {
  with_machine(() => {
    _ = start_daemon()
    _ = frames("submit a a.scene --frames 1-2 --by 8h")
    scenarios.wait(90s)
    row = `{"shot":"a","version":1,"start":1,"end":2,"rendered":1,"held":1}`
    request = `{"reel":["r",["a"]]}` + "\n"
    expect send_raw([request]) == `{"reel":{"name":"r","version":1,"rows":[` + row + "]}}\n"
    expect send_raw([request.replace(`"r"`, `"../r"`)]).contains("can't be read")
  })
}

test "status lists the shots, or the frames of one" {
  with_machine(() => {
    _ = start_daemon()
    expect frames("status") == "The queue is empty.\n"
    _ = frames("submit b a.scene --frames 1-100 --by 2h --priority 90")
    _ = frames("submit a a.scene --frames 9-11 --by 08:00")
    expect frames("status") == """
      SHOT  VERSION  OWNER  PRIORITY  DUE               FINISHED  RUNNING  WAITING  FAILED  SKIPPED  PLAN
      a     1        root   50        2027-03-02 08:00  0         0        3        0       0        every frame
      b     1        root   90        2027-03-01 11:00  0         1        99       0       0        every frame

      """
    expect frames("status a").ends_with(" q/frames/a/v1\n\n9   waiting\n10  waiting\n11  waiting\n")
    expect run_command("status c").stderr == "frames: there's no shot of that name\n"
  })
}

test "an accepted shot outlasts a power cut" {
  with_machine(() => {
    _ = start_daemon()
    _ = frames("submit a a.scene --frames 1-9 --by 08:00")
    scenarios.wait(1s)
    before = frames("status a")
    scenarios.power_loss()
    _ = start_daemon()
    scenarios.wait(1s)
    expect frames("status a") == before
  })
}

test "a shot that can't be saved is refused" {
  with_machine(() => {
    _ = start_daemon()
    scenarios.set_disk_fault(:full)
    outcome = run_command("submit a a.scene --frames 1-9 --by 08:00")
    expect outcome.exit_code == 1 and outcome.stderr.contains("can't be saved")
    scenarios.set_disk_fault(:ok)
    expect frames("status") == "The queue is empty.\n"
  })
}

test "a second daemon refuses to start, and leaves the first one working" {
  with_machine(() => {
    _ = start_daemon()
    second = run_command(serve_arguments)
    expect second.exit_code == 1 and second.stderr.contains("another daemon is using")
    expect frames("status") == "The queue is empty.\n"
  })
}

test "animators who submit at once each get a version of their own" {
  with_machine(() => {
    _ = start_daemon()
    replies = simulate(only: [], () => {
      tasks.map_index(3, _ => frames("submit a a.scene --frames 1-9 --by 08:00"))
    })

    expect replies.sorted() == [1, 2, 3].map(version => "queued as version {version}\n")
  })
}

test "while a submitted scene is being read, only the requests to change its shot wait" {
  with_machine(() => {
    _ = start_daemon()
    scenarios.write_file("scenes/b.scene", "1m")
    write_coarsely("scenes/slow.scene", "1m")
    first = scenarios.start_command("submit a slow.scene --frames 1-9 --by 8h")
    scenarios.wait(100ms)
    _ = frames("submit b b.scene --frames 1 --by 8h")
    expect frames("status").lines().size == 2 and first.exit_code() is none
    expect frames("submit a b.scene --frames 1 --by 8h") == "queued as version 2\n"
    expect first.wait_for_exit(1s) == 0 and first.stdout() == "queued as version 1\n"
  })
}
