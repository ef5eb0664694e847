import system { FakeDisk }

with Fs, Disk, FileInfo, FileControl = FakeDisk.new()

// The file's time is a whole second that has only just passed, so it gets no head start.
fn put(name: Str, size: Size) { Fs.files[name] = List.filled_by(size, at => u8(at % 251)) }

fn Digests.ask(edit self, name: Str) -> Digest? {
  @of(name, "./{name}", Mark.of(io.open("./{name}")))
}

test "a digest is of the whole file, which is read once" {
  size = each(0, 1, slice_bytes, slice_bytes + 1)
  put("a", size)
  var digests = Digests.new()
  expect digests.ask("a") is none
  digests.wait()
  reads = Disk.read_at.calls.size
  expect digests.ask("a") == sha256.sha256(Fs.files["a"]) and Disk.read_at.calls.size == reads
}

test "a file that's written to after a part of it has been read is read afresh" {
  put("a", slice_bytes + 1)
  var digests = Digests.new()
  expect digests.ask("a") is none
  _ = tasks.sleep(2.5s)
  digests.by_name["a"].advance()
  io.open_to_write("a").write_at(0, "tan")
  digests.wait()
  expect digests.ask("a") is none
  digests.wait()
  expect digests.ask("a") == sha256.sha256(Fs.files["a"])
}

test "a file that keeps being written doesn't shut out a larger one" {
  put("busy", slice_bytes + 1)
  put("large", slice_bytes + 2)
  var digests = Digests.new()
  expect digests.ask("large") is none and digests.ask("busy") is none
  _ = tasks.sleep(2.5s)
  digests.by_name["busy"].advance()
  io.open_to_write("busy").write_at(0, "tan")
  expect digests.ask("busy") is none
  _ = tasks.sleep(1s)
  digests.wait()
  expect digests.ask("large") is not none
}

test "a reading that fails is reported once, and then tried again" {
  put("a", 3)
  var digests = Digests.new()
  expect digests.ask("a") is none
  Disk.read_at.answer_next(:failed(:other))
  digests.wait()
  expect digests.ask("a") fails io.Error { reason: :other, .. }
  expect digests.ask("a") == sha256.sha256(Fs.files["a"])
}
