// Plays back the reels named `dailies`.
import io
import server/scenarios { main_host }

// The names in q/reels/dailies.
pub fn versions() -> List<Text> {
  main_host().run_function(() => io.list_names("q/reels/dailies") catch e {
    if e.reason is :missing | :not_folder { [] } else { panic("it can't be listed: {e}") }
  })
}

// What the pictures of a version of `dailies` hold. They have to agree with its cut.txt.
pub fn played(version: Int, top: Path = "q") -> Text {
  main_host().run_function(() => {
    play("{top}/reels/dailies/v{version}") catch e { panic("it can't be played: {e}") }
  })
}

fn play(folder: Path) -> Text {
  cut = io.read_text("{folder}/cut.txt")
  expect io.list_names(folder).size == cut.lines().size + 1
  var pictures = List<Text>()
  for at, line in cut.lines() {
    picture = io.read_text("{folder}/dailies.{(at + 1).zero_pad(5)}.exr")
    expect line.starts_with("{at + 1} ") and line.ends_with(" {picture}")
    pictures.push(picture)
  }

  pictures.join(" ")
}
