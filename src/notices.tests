// What an owner is told when a shot gets its frames back.
import server/scenarios { read_file, wait, write_file }
import ./studio { frames, start_daemon, strip, with_machine }
import ./walk { notices }

with scenarios

const as_asked = "every frame is now planned, as asked"
const untimed = "every frame is planned for now, but none has been timed yet"
const thinned = "thinned to every second frame, which should be done by the deadline"
const late = "every fourth frame is planned, but won't be done by the deadline"

test "an owner is told once that a thinned shot has its frames back as they asked" {
  with_machine(() => {
    write_file("scenes/a", "1s")
    _ = start_daemon("--workers 2 --notify mail")
    _ = frames("submit walk a --frames 1-80 --by 30s")
    wait(8s)
    expect notices() == [thinned]
    for _ in 1..=2 { _ = frames("amend walk --every-frame --by 1h") }
    wait(2s)
    expect notices() == [thinned, as_asked]
    expect read_file("mailbox") == "to root: walk v1: {thinned}\nto root: walk v1: {as_asked}\n"
  })
}

test "an owner isn't told that there's time before any of their frames has been timed" {
  with_machine(() => {
    write_file("scenes/a", "1s")
    write_file("scenes/b", "20s")
    _ = start_daemon()
    _ = frames("submit poster b --frames 1 --by 1h")
    _ = frames("submit walk a --frames 1-100 --by 30s")
    wait(0.5s)
    for _ in 1..=24 {
      wait(1s)
      _ = frames("status")
    }

    expect notices() == [late, untimed, late]
  })
}
