// Sums up what files hold, and only reads one again once it has been touched.
import io
import sha256 { Sha256 }
import tasks
import ./marks { Mark }

pub type Digest = [u8; 32]

pub type Digests { by_name: Map<Text, Entry> = Map() }

type Entry { mark: Mark, digest: Digest }

pub fn Digests.new() -> Digests { Digests {} }

// The digest of what a file holds for as long as it has this mark.
pub fn Digests.of(edit self, name: Str, file: io.File, mark: Mark) -> Digest {
  if @by_name.get(name) is some(entry) and entry.mark == mark { return entry.digest }
  _ = tasks.sleep(mark.time_to_settle(Clock.now()))
  var hash = Sha256.new()
  file.read_with(chunk => hash.add(chunk))
  if Mark.of(file) != mark { fail file.error(:changed) }
  @by_name[name] = Entry { mark, digest: hash.digest() }
  hash.digest()
}

pub fn Digests.keep_only(edit self, names: Set<Text>) {
  @by_name.retain((name, _) => names.has(name))
}
