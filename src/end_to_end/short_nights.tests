// Which shots are thinned when there isn't time for all, and when they get their frames back.
import server/scenarios { wait, write_file }
import ../helpers/fake_programs { mail }
import ../helpers/machine { frames, start_daemon, with_machine }
import ../helpers/mail_wording { on_time_again, thinned }
import ../helpers/printed { strip }

with scenarios

test "a short night leaves the less important shot with evenly spaced frames" {
  with_machine(() => {
    _ = start_daemon()
    _ = frames("submit crowd a.scene --frames 1-13 --by 10m --priority 10")
    _ = frames("submit hero a.scene --frames 1-4 --by 10m --priority 90")
    wait(10m)
    expect strip("hero") == "ffff" and strip("crowd") == "fsssfsssfsssf"
    expect frames("status").contains("9        every fourth frame\n")
    expect frames("notices") == """
      2027-03-01 09:02  crowd v1  thinned to every fourth frame, which should be done by the deadline

      """
  })
}

test "an amended shot keeps its frames, and gets the ones that were skipped" {
  amendment = each("--by 1h", "--every-frame")
  with_machine(() => {
    _ = start_daemon()
    _ = frames("submit a a.scene --frames 1-8 --by 6m")
    wait(7m)
    expect strip("a") == "fsfsfsfs"
    _ = frames("amend a {amendment}")
    wait(90s)
    expect strip("a") == "fffrfwfw"
  })
}

test "a shot that needs every frame is late and not thinned, until its owner allows that" {
  with_machine(() => {
    _ = start_daemon()
    _ = frames("submit a a.scene --frames 1-12 --by 8m --every-frame")
    wait(150s)
    expect strip("a") == "fwwwrwwwfwww" and frames("status").contains("every frame, late")
    expect frames("notices")
      .ends_with("every frame is planned, but won't be done by the deadline\n")
    _ = frames("amend a --may-thin")
    wait(5m)
    expect strip("a") == "fsfsfsfsfsfs"
  })
}

test "a shot is thinned for a later, more important one only while that's queued" {
  with_machine(() => {
    write_file("scenes/quick", "2s")
    _ = start_daemon("--workers 2 --notify mail")
    _ = frames("submit crowd quick --frames 1-80 --by 100s --priority 10")
    wait(10s)
    expect mail().is_empty()
    hero = "submit hero quick --frames 1-40 --priority 90"
    _ = frames("{hero} --by 90s")
    wait(10s)
    _ = frames("remove hero")
    wait(2s)
    _ = frames("{hero} --by 78s")
    wait(78s)
    expect strip("hero") == "f".repeat(40) and strip("crowd") == "fs".repeat(40)
    restored = "crowd v1: there's now time for every frame"
    expect mail() == [thinned("crowd", "second"), restored, thinned("crowd", "second")]
  })
}

test "a longer range can thin a shot, and a shorter one give its frames back" {
  with_machine(() => {
    _ = start_daemon("--notify mail")
    _ = frames("submit walk a.scene --frames 1-8 --by 20m")
    wait(90s)
    _ = frames("amend walk --frames 1-32")
    wait(5m)
    expect mail() == [thinned("walk", "second")]
    _ = frames("amend walk --frames 2-11")
    wait(13m)
    expect strip("walk") == "f".repeat(10) and mail() == [thinned("walk", "second"), on_time_again]
  })
}

test "a shot whose frames all crash after a while doesn't take the important shot's night" {
  with_machine(() => {
    write_file("scenes/quick", "2s")
    write_file("scenes/broken", "4s crashes all")
    _ = start_daemon("--notify mail")
    _ = frames("submit hero quick --frames 1-40 --by 160s --priority 90")
    _ = frames("submit broken broken --frames 1-40 --by 150s --priority 10")
    wait(160s)
    expect strip("hero") == "f".repeat(40) and not mail().any(line => line.starts_with("hero"))
  })
}
