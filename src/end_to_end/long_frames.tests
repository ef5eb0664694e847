// How the other shots are planned around a frame that runs long.
import server/scenarios { wait, write_file }
import ../helpers/fake_programs { mail }
import ../helpers/machine { frames, start_daemon, with_machine }
import ../helpers/mail_wording { thinned }
import ../helpers/printed { column, strip }

with scenarios

test "a slow still doesn't cost the important shot its frames" {
  set_time_limit(120s)
  has_poster = each(true, false)
  with_machine(() => {
    write_file("scenes/slow", "90s")
    write_file("scenes/quick", "1s")
    _ = start_daemon("--workers 4 --notify mail")
    if has_poster {
      _ = frames("submit poster slow --frames 1 --by 200s --priority 1")
    }

    _ = frames("submit crowd quick --frames 1-360 --by 50s --priority 10")
    _ = frames("submit hero quick --frames 1-64 --by 60s --priority 90")
    wait(15s)
    expect mail() == [thinned("crowd", "fourth")]
    wait(45s)
    expect strip("hero") == "f".repeat(64) and strip("crowd") == "fsss".repeat(90)
    expect column("crowd", "PLAN") == "every fourth frame"
      and mail() == [thinned("crowd", "fourth")]
    if has_poster { expect strip("poster") == "r" }
  })
}

test "the other shots are planned as soon as a still has started" {
  with_machine(() => {
    write_file("scenes/slow", "90s")
    write_file("scenes/walk", "2s")
    _ = start_daemon("--notify mail")
    _ = frames("submit walk walk --frames 1-4 --by 7s")
    _ = frames("submit poster slow --frames 1 --by 9s")
    wait(3s)
    expect mail() == [thinned("walk", "second")] and strip("poster") == "r"
  })
}

test "a still that has held its worker for long isn't expected to give it up at once" {
  with_machine(() => {
    write_file("scenes/slow", "90s")
    write_file("scenes/walk", "300ms")
    _ = start_daemon("--workers 2 --notify mail")
    _ = frames("submit poster slow --frames 1 --by 1h")
    wait(30s)
    _ = frames("submit walk walk --frames 1-100 --by 24s")
    wait(4s)
    expect mail() == [thinned("walk", "second")]
    wait(20s)
    expect strip("walk") == "fs".repeat(50) and mail() == [thinned("walk", "second")]
  })
}

test "extra frames leave an important shot time for its long frames, which workers can't share" {
  set_time_limit(120s)
  with_machine(() => {
    write_file("scenes/slow", "60s")
    write_file("scenes/quick", "6s")
    _ = start_daemon("--workers 4 --notify mail")
    _ = frames("submit hero slow --frames 1-7 --by 240s --priority 90")
    _ = frames("submit crowd quick --frames 1-80 --by 190s --priority 10")
    wait(240s)
    expect strip("hero") == "fffffff" and not mail().any(line => line.starts_with("hero"))
    expect strip("crowd").bytes.chunks(2).all(letters => letters[0] == 'f')
  })
}
