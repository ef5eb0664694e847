// Where reels are written. A reel is put together among the drafts, and only a rename gives it a
// vN folder. Its pictures are hard links, which take no room and outlast the frames' own names.
import file_details
import io
import ./cuts { Picture }
import ./drafts
import ./frame_files

pub type ReelDraft {
  top: Path,
  folder: Path,
  name: Text,
  extension: Text,
  pictures: List<Picture>,
  placed: Size = 0,
  // The number of the first picture that shows each frame, by shot and frame.
  originals: Map<(Text, Int), Int> = Map(),
  was_withdrawn: Bool = false,
}

pub type Progress = unfinished | whole | frame_gone

pub fn ReelDraft.create(
  top: Path,
  name: Str,
  extension: Str,
  take pictures: List<Picture>,
) -> ReelDraft {
  ReelDraft { top, folder: drafts.make_folder(top), name, extension, pictures }
}

// The names that reels have been made under.
pub fn reel_names(top: Path) -> List<Text> { io.list_names("{top}/reels") }

pub fn versions_folder(top: Path, name: Str) -> Path { "{top}/reels/{name}" }

pub fn finished_folder(top: Path, name: Str, version: Int) -> Path {
  "{versions_folder(top, name)}/v{version}"
}

fn ReelDraft.name_of(self, number: Int) -> Text { "{@name}.{number.zero_pad(5)}.{@extension}" }

fn ReelDraft.file_of(self, number: Int) -> Path { "{@folder}/{@name_of(number)}" }

pub spec fn ReelDraft.is_whole(self) -> Bool { @placed >= @pictures.size }

// Places pictures until they're all there, or the time is up.
pub fn ReelDraft.advance(edit self, until: MonotonicTime) -> Progress {
  claim if succeeds and result is :whole { @is_whole() }

  while @placed < @pictures.size {
    if Clock.monotonic() >= until { return :unfinished }
    (picture, number) = (@pictures[@placed], @placed + 1)
    if @originals.get((picture.shot, picture.shown)) is some(original) {
      @repeat(original, number)
    } else {
      if not @place(picture, number) { return :frame_gone }
      @originals[(picture.shot, picture.shown)] = number
    }

    @placed = number
  }

  :whole
}

// Returns false if the frame is no longer usable.
fn ReelDraft.place(self, picture: Picture, number: Int) -> Bool {
  frame = frame_files.finished_file(@top, picture.shot, picture.version, picture.shown, @extension)
  file = @file_of(number)
  link_or_copy(frame, file) catch e {
    if frame_files.has_picture(frame) { fail e }
    return false
  }

  frame_files.has_picture(file)
}

fn link_or_copy(frame: Path, file: Path) {
  file_details.make_hard_link(frame, file) catch e {
    // The frame may have all the links that a file can have, or belong to another user.
    if e.reason is not :invalid | :denied { fail e }
    io.copy_file(frame, file)
  }
}

fn ReelDraft.repeat(self, original: Int, number: Int) {
  file_details.make_hard_link(@file_of(original), @file_of(number)) catch e {
    // On ext4 a file can have 65,000 hard links, which two long reels use up.
    if e.reason is not :invalid { fail e }
    folder = io.Folder.open_to_edit(@folder)
    file_details.make_symlink_below(folder, @name_of(number), @name_of(original))
  }
}

fn cut_list(pictures: [Picture]) -> Text {
  var lines = ""
  for at, picture in pictures {
    lines += "{at + 1} {picture.shot} v{picture.version} {picture.frame} {picture.shown}\n"
  }

  lines
}

fn next_version(names: [Text]) -> Int? {
  versions = names.filter_map(name => (try name.strip_prefix("v")).parse_digits(10))
  Int(versions.max() else 0).checked_add(1)
}

expect next_version([]) == 1
expect next_version(["v10", "v9", "v", "v99.old", "77"]) == 11

// Returns the reel's version. The reel will now outlast a power cut.
pub fn ReelDraft.publish(edit self) -> Int {
  proved require @is_whole()

  // A reel is only reported once it has been durably renamed to a name that was free.
  claim if succeeds {
    last io.rename_new(from, to, durable) returned _
      and durable
      and from.bytes == @folder.bytes
      and to.bytes == finished_folder(@top, @name, result).bytes
  }

  (cut_file, versions): (Path, Path) = ("{@folder}/cut.txt", versions_folder(@top, @name))
  io.save(cut_file, cut_list(@pictures), durable: false)
  io.make_folders(versions, durable: false)
  io.sync_all([cut_file, @top, "{@top}/reels"])
  version = next_version(io.list_names(versions)) else fail io.error(versions, :too_large)
  destination = finished_folder(@top, @name, version)
  io.rename_new(@folder, destination) catch e {
    @withdraw(destination)
    fail e
  }

  version
}

// A rename whose sync fails has still moved the draft. If it hasn't moved, this does nothing.
fn ReelDraft.withdraw(edit self, destination: Path) {
  io.rename_new(destination, @folder, durable: false) catch _ { return }
  @was_withdrawn = true
}

// Removes a draft that won't be published. Returns false if the time is up first.
pub fn ReelDraft.discard(edit self, until: MonotonicTime) -> Bool {
  if replace(edit @was_withdrawn, false) { drafts.settle_withdrawals(@top, [@name]) }
  while @placed > 0 {
    if Clock.monotonic() >= until { return false }
    io.remove(@file_of(@placed), durable: false)
    @placed -= 1
  }

  io.remove_tree(@folder, durable: false)
  true
}
