import clock { FakeRandom }
import system { FakeDisk, FakeLog }

with Fs, Disk, FileInfo, FileControl = FakeDisk.new(),
  Log = FakeLog.new(),
  Random = FakeRandom.new()

test "a file reads back, even if the disk failed at first" {
  folder = Folder.open("buffer")
  expect folder.load("a") is :missing

  Fs.failing_syncs = 3
  folder.save("a", [1, 2, 3])
  expect folder.load("a") == :intact([1, 2, 3]) and Log.lines.size == 3

  expect folder.remove("a") and folder.names().is_empty()
}

test "a file that has been changed or cut short is damaged" {
  folder = Folder.open("buffer")
  folder.save("a", [1, 2, 3])
  at = each(0..7)
  if each(true, false) { Fs.files["buffer/a"][at] ^= 1 } else { Fs.files["buffer/a"].truncate(at) }
  expect folder.load("a") is :damaged
}

test "a file that can't be read is damaged only after several tries on a disk that works" {
  folder = Folder.open("buffer")
  folder.save("a", [1])
  Fs.failing_calls = [0, 0]
  expect folder.load("a") == :intact([1])
  Fs.failing_calls = List.filled(100, 0)
  expect folder.load("a") == :intact([1])

  for _ in 0..4 { Fs.read.answer_next(:failed(:other)) }
  expect folder.load("a") == :intact([1])
  for _ in 0..5 { Fs.read.answer_next(:failed(:other)) }
  expect folder.load("a") is :damaged and folder.names() == ["a"]
}

test "the spare room outlasts a restart, and changes its size when that's asked for" {
  before = Folder.open("buffer")
  expect before.hold_spare_room(8192)
  _ = take before

  Fs.free_bytes = 4096
  after = Folder.open("buffer")
  expect after.hold_spare_room(8192)
  expect after.hold_spare_room(4096) and Fs.files["buffer/spare"].size == 4096
  expect not after.hold_spare_room(8192) and not after.names().has("spare")
}

test "spare room that has lost one of its files is made whole again" {
  folder = Folder.open("buffer")
  expect folder.hold_spare_room(8192)
  whole = folder.names()
  expect folder.remove(whole[each(0..whole.size)])
  expect folder.hold_spare_room(8192) and folder.names() == whole
}

test "only one run can have the folder" {
  _first = Folder.open("buffer")
  expect Folder.open("buffer") fails InUse(_)
}
