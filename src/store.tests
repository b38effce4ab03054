import clock { FakeRandom }
import system { FakeDisk, FakeLog }
import ./fixtures { reading, rig_marks }
import ./outbox { Batch }

with Fs, Disk, FileInfo, FileControl = FakeDisk.new(),
  Log = FakeLog.new(),
  Random = FakeRandom.new()

fn open() -> Store { Store.open("buffer", rig_marks) }

fn readings(channel: Str, from: Int, to: Int) -> List<Sample> {
  List.filled_by(to - from, i => reading(channel, from + i))
}

fn Store.deliver_one(edit self) -> Batch? {
  @fill_outbox()
  batch = copy (try @ledger.outbox.batches.first())
  @confirm(batch.number)
  batch
}

fn Store.deliver_all(edit self) -> List<Batch> {
  var delivered = List<Batch>()
  while @deliver_one() is some(batch) { delivered.push(batch) }
  delivered
}

fn samples_in(batches: [Batch]) -> List<Sample> {
  var all = List<Sample>()
  for batch in batches {
    if batch.contents is :samples(_, held) { all.extend(held) }
  }

  all
}

test "samples outlast a power cut, and leave in order with the critical ones first" {
  var before = open()
  for i in 0..20 {
    before.add(readings("depth", i * 100, i * 100 + 100) + [reading("alarm", i)])
  }

  _ = take before
  Disk.restart(each(0..3))

  var after = open()
  expect samples_in(after.deliver_all()) == readings("alarm", 0, 20) + readings("depth", 0, 2000)
  expect Fs.files.keys() == ["buffer/ledger"]
}

test "an unconfirmed batch is the same after a restart, whatever has arrived since" {
  var before = open()
  before.add([reading("depth", 1)])
  before.fill_outbox()
  saved = copy before.ledger
  before.add([reading("depth", 2), reading("alarm", 3)])
  _ = take before

  var after = open()
  expect after.deliver_one() == saved.outbox.batches[0] and after.ledger.stream == saved.stream
}

test "a full segment is no larger than its limit" {
  sample = Sample {
    time: Moment.from_seconds(253_402_300_799),
    channel: "c".repeat(each(1, 64)),
    value: "v".repeat(each(1, 256, 1024)),
  }

  var store = open()
  store.add(List.filled(1000, sample))
  expect Fs.files.all((_, contents) => contents.size <= segments.max_bytes)
}

test "a segment that's damaged or missing is reported, and the rest are still sent" {
  var store = open()
  store.add([reading("alarm", 1), reading("depth", 2)])
  path = "buffer/critical-000000000000"
  if each(true, false) { Fs.files[path][5] ^= 1 } else { _ = Fs.files.swap_remove(path) }

  delivered = store.deliver_all()
  expect delivered[0].contents is :report(report) and report.incidents[:damaged_file].count == 1
  expect samples_in(delivered) == [reading("depth", 2)]
}

test "a damaged ledger is refused, and without it the samples are sent as a new stream" {
  var before = open()
  before.add([reading("depth", 1)])
  _ = before.deliver_all()
  before.add([reading("depth", 2)])
  stream = copy before.ledger.stream
  _ = take before

  Fs.files["buffer/ledger"][5] ^= 1
  expect open() fails DamagedLedger(_)

  _ = Fs.files.swap_remove("buffer/ledger")
  var after = open()
  expect after.ledger.stream != stream
  expect samples_in(after.deliver_all()) == [reading("depth", 2)]
}
