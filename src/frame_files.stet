// Where frames are written. A render writes a draft in a folder of its own, and only a rename gives
// the draft a finished frame's name, so nobody finds half a frame there.
import io
import ./drafts
import ./shots { FrameNumber, Shot }

pub type Extension = Text
  where not it.is_empty() and it.bytes.all(byte => byte.is_letter() or byte.is_digit()),
    "has to be letters and digits, such as exr"

// The folder that has one version's finished frames. No other version's ever go there.
pub fn finished_folder(top: Path, name: Str, version: Int) -> Path {
  "{top}/frames/{name}/v{version}"
}

test "each version of each shot has a folder of its own" (shot: Size, version: Size) {
  expect finished_folder("q", "sh{shot}", version).display() == "q/frames/sh{shot}/v{version}"
}

fn name_of(shot: Str, frame: Int, extension: Str) -> Text {
  "{shot}.{frame.zero_pad(4)}.{extension}"
}

pub fn finished_file(top: Path, name: Str, version: Int, frame: Int, extension: Str) -> Path {
  "{finished_folder(top, name, version)}/{name_of(name, frame, extension)}"
}

// Whether there's a regular file here that isn't empty. Fails if the disk does.
pub fn has_picture(file: Path) -> Bool {
  claim if succeeds and result {
    last io.stat_no_follow(looked_at) returned some(seen)
      and looked_at.bytes == file.bytes
      and seen.kind is :file
      and seen.size != 0
  }

  found = io.stat_no_follow(file) catch e {
    if e.reason is :denied | :not_folder | :invalid { none } else { fail e }
  }

  found is some(stat) and stat.kind is :file and stat.size != 0
}

// Returns an empty file for what a frame's render prints. Fails if that can't be written.
pub fn make_log(top: Path, shot: Shot, frame: FrameNumber) -> Path {
  folder: Path = "{top}/logs/{shot.order.name}/v{shot.version}"
  io.make_folders(folder, durable: false)
  path: Path = "{folder}/{name_of(shot.order.name, frame, "log")}"
  file = io.open_to_write(path, durable: false)
  file.write_at(0, "\n")  // A full disk or a pipe can still be opened.
  file.resize(0)
  path
}

// The offsets of a shot's finished frames whose files are missing or empty.
pub fn lost_frames(top: Path, shot: Shot) -> List<Size> {
  folder = finished_folder(top, shot.order.name, shot.version)
  names = io.list_names(folder) catch e {
    if e.reason is :missing { [] } else { return [] }
  }

  // The daemon may have had another extension when a frame was rendered.
  endings = Set.of(names.filter_map(name => copy name.cut_last('.').1))
  extensions = endings.keys().filter(ending => shot.may_have_used(ending))
  var lost = List<Size>()
  for offset, frame in shot.frames {
    if frame is not :finished(_) { continue }
    number = shot.frame_number(offset)
    if extensions.all(
      extension => is_lost("{folder}/{name_of(shot.order.name, number, extension)}")
    ) {
      lost.push(offset)
    }
  }

  lost
}

fn is_lost(file: Path) -> Bool {
  // A file that's there and isn't empty, or that can't be looked at, is never taken for lost.
  claim if result {
    last io.stat returned seen and (seen is none or seen?.size == 0)
  }

  found = io.stat(file) catch _ { return false }
  found is not some(stat) or (stat.kind is :file and stat.size == 0)
}

// The files of one attempt at one frame.
pub type FrameDraft {
  pub readonly file: Path,
  folder: Path,
  destination: Path,
  above_destination: List<Path>,
  file_name: Text,
}

// Whether publishing a draft puts it in the folder of this version of a shot.
pub spec fn FrameDraft.is_for(self, top: Path, name: Str, version: Int) -> Bool {
  @destination.bytes == finished_folder(top, name, version).bytes
}

pub fn FrameDraft.create(
  top: Path,
  shot: Shot,
  frame: FrameNumber,
  extension: Extension,
) -> FrameDraft {
  claim if succeeds { result.is_for(top, shot.order.name, shot.version) }

  folder = drafts.make_folder(top)
  name = shot.order.name
  file_name = name_of(name, frame, extension)
  FrameDraft {
    file: "{folder}/{file_name}",
    folder,
    destination: finished_folder(top, name, shot.version),
    above_destination: [top, "{top}/frames", "{top}/frames/{name}"],
    file_name,
  }
}

// This is only for the claim below, which can't write out a path itself.
fn file_in(folder: Path, name: Str) -> Path { "{folder}/{name}" }

// Returns false if the render wrote nothing. Otherwise the frame will now outlast a power cut.
pub fn FrameDraft.publish(self) -> Bool {
  claim if succeeds and result { io.rename returned _ }
  claim before io.rename(from, to, durable) {
    durable
      and to.bytes == file_in(@destination, @file_name).bytes
      and from.bytes == @file.bytes
      and last io.stat_no_follow(looked_at) returned some(found)
      and looked_at.bytes == @file.bytes
      and found.kind is :file
      and found.size != 0
  }

  written = io.stat_no_follow(@file) else return false
  if written.kind is not :file or written.size == 0 { return false }

  // An earlier attempt may have made these folders and then failed to sync them.
  io.make_folders(@destination, durable: false)
  io.sync_all(@above_destination)
  io.rename(@file, "{@destination}/{@file_name}")
  true
}

pub fn FrameDraft.discard(self) { io.remove_tree(@folder, durable: false) }
