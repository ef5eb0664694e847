// Sums up what files hold, and only reads one again once it has been touched. A large file is read
// a slice at a time, while the daemon has nothing else to do.
import file_details
import io
import sha256 { Sha256 }
import system { FsError }
import tasks
import ./marks { Mark }

const slice_bytes = 1 << 20

// How long a file is read for as soon as it's asked about. Most then need no waiting for, so after
// a restart their shots never stall.
const head_start = 250ms

pub type Digest = [u8; 32]

pub type Digests { by_name: Map<Text, Reading> = Map() }

// One reading of a file, which is only good while the file has this mark.
type Reading {
  path: Path,
  mark: Mark,
  begins: MonotonicTime,
  bytes_wasted: Int,  // by the readings just before this one, which were cut short
  bytes_read: Int = 0,
  hash: Sha256 = Sha256.new(),
  progress: Progress = :unfinished,
}

type Progress = unfinished | finished(Digest) | failed(FsError)

pub fn Digests.new() -> Digests { Digests {} }

// Returns the digest of what a file holds while it has this mark, or none if `wait` has more of it
// to read.
pub fn Digests.of(edit self, name: Str, path: Path, mark: Mark) -> Digest? {
  if @by_name.get(name)?.mark != mark { @begin(name, path, mark) }
  match copy @by_name[name].progress {
    :unfinished => none
    :finished(digest) => digest
    :failed(reason) => {
      _ = @by_name.swap_remove(name)
      fail io.error(path, reason)
    }
  }
}

fn Digests.begin(edit self, name: Str, path: Path, mark: Mark) {
  bytes_wasted = match @by_name.swap_remove(name) {
    some(last) if last.progress is not :finished(_) => last.bytes_wasted + last.bytes_read
    else => 0
  }

  (now, delay) = (Clock.monotonic(), mark.time_to_settle(Clock.now()))
  var reading = Reading { path, mark, begins: now + delay, bytes_wasted }

  // Otherwise many large files, or one that keeps being written, would each hold up the daemon.
  is_next =
    bytes_wasted == 0 and @unfinished().all(other => reading.cost() < @by_name[other].cost())
  if is_next and delay < head_start and tasks.sleep(delay) is :woke {
    while reading.progress is :unfinished and Clock.monotonic() < now + head_start {
      reading.advance()
      if not tasks.yield_now() { break }
    }
  }

  @by_name[name] = reading
}

fn Digests.unfinished(self) -> List<Text> {
  @by_name.filter_map((name, reading) => if reading.progress is :unfinished {
    copy name
  } else {
    none
  })
}

// Reads until one of the files is done. Canceling this loses nothing.
pub fn Digests.wait(edit self) {
  loop {
    now = Clock.monotonic()
    names = @unfinished()
    name = names.min_by(one => (max(@by_name[one].begins, now), @by_name[one].cost())) else {
      _ = tasks.sleep(forever)
      return
    }

    edit reading = @by_name[name]
    if reading.begins > now and tasks.sleep(reading.begins - now) is not :woke { return }
    reading.advance()
    if reading.progress is not :unfinished or not tasks.yield_now() { return }
  }
}

pub fn Digests.keep_only(edit self, names: Set<Text>) {
  @by_name.retain((name, _) => names.has(name))
}

// The cheapest reading goes first, so neither a vast file nor one that keeps being written can shut
// out the others.
fn Reading.cost(self) -> i128 { i128(@mark.size) - @bytes_read + @bytes_wasted }

fn Reading.advance(edit self) {
  slice = @next_slice() catch e {
    @progress = :failed(e.reason)
    return
  }

  @hash.add(slice)
  @bytes_read += slice.size
  if @bytes_read == @mark.size { @progress = :finished(@hash.digest()) }
}

// The file isn't kept open, since after a restart there may be thousands to read.
fn Reading.next_slice(self) -> List<u8> {
  file = file_details.open_regular_file(@path)
  slice = file.read_exact(@bytes_read, min(slice_bytes, @mark.size - @bytes_read))
  if Mark.of(file) != @mark { fail file.error(:changed) }
  slice else fail file.error(:changed)
}
