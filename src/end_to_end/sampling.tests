// Whose time a shot's samples may take.
import server/scenarios { wait, write_file }
import ../helpers/fake_programs { mail, rendered_files }
import ../helpers/machine { frames, start_daemon, with_machine }
import ../helpers/mail_wording { thinned }
import ../helpers/printed { strip }

with scenarios

test "a shot whose samples take all the workers is thinned once, when one has been timed" {
  with_machine(() => {
    write_file("scenes/slow", "3m")
    _ = start_daemon("--workers 8 --notify mail")
    _ = frames("submit walk slow --frames 1-128 --by 14m")
    wait(4m)
    expect mail() == [thinned("walk", "fourth")]
  })
}

test "next week's samples don't cost tonight's shot its review" {
  priority = each(0, 50)
  with_machine(() => {
    write_file("scenes/quick", "5s")
    write_file("scenes/heavy", "20s")
    _ = start_daemon("--notify mail")
    _ = frames("submit hero quick --frames 1-20 --by 150s --every-frame")
    for at in 1..=6 {
      _ = frames("submit week{at} heavy --frames 1-9 --by 28m --priority {priority}")
    }

    wait(150s)
    expect strip("hero") == "f".repeat(20) and mail().is_empty()
  })
}

test "a hopeless shot's samples don't cost an important one its review" {
  thinning = each("--every-frame", "")
  with_machine(() => {
    write_file("scenes/slow", "6s")
    write_file("scenes/quick", "400ms")
    _ = start_daemon("--notify mail", "number")
    _ = frames("submit crowd slow --frames 1-32 --by 40s --priority 0")
    wait(5s)
    _ = frames("submit hero quick --frames 1-24 --by 14s --priority 100 {thinning}")
    wait(13.5s)
    expect strip("hero") == "f".repeat(24) and not mail().any(line => line.starts_with("hero"))
    expect rendered_files()[..25].filter(name => name.starts_with("crowd")) == ["crowd.0001.exr"]
  })
}
