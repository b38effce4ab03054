// The ledger files and the bodies here are as the last program with that layout wrote them.
import clock { FakeRandom }
import codec
import system { FakeDisk, FakeLog }
import ./fixtures { reading, rig_feeds, rig_marks }
import ./folder { Folder }
import ./ledger { Segment }
import ./segments
import ./store { Store }
import ./wire

with Fs, Disk, FileInfo, FileControl = FakeDisk.new(),
  Log = FakeLog.new(),
  Random = FakeRandom.new()

const old_stream = "03fb88e2-8e8a-4279-86ef-fb11e190466b"

// Batch 1 has two depth samples, and is unconfirmed.
const with_samples =
  "86502d0a32dc52355a6b83189d839e229661a6fb81f988606060582430336662383865322d386538612d343237"
    + "392d383665662d66623131653139303436366282241fc090000082241fc090010100820fdd5fe9a102766bed82"
    + "01c29aafc0355aa20366739491d8c645646570746841301e0004083ea1680645646570746841311e4046173ea1"
    + "6806025fcd6629"

// Batch 1 has been withdrawn, and the report of that has no number yet.
const with_waiting_report =
  "86502d0a32dc52355a6b83189d839e229661a6fb81f98860a1029e22f8c581f9886245646570746883610ab815"
    + "45e41e4046173ea168061e0004083ea16806020160582430336662383865322d386538612d343237392d383665"
    + "662d66623131653139303436366282241fc090030082241fc090010100820fdd5fe96002207e7903"

// That report is batch 2, and is unconfirmed.
const with_report =
  "86502d0a32dc52355a6b83189d839e229661a6fb81f988606060582430336662383865322d386538612d343237"
    + "392d383665662d66623131653139303436366282241fc090000082241fc090010100820fdd5fe9a102766bed82"
    + "02c1502d839e229661a6fb81f98860a1029e22f8c581f9886245646570746883610ab81545e41e4046173ea168"
    + "061e0004083ea16806020162c00a6e83610ab81545e41ec0ca353ea168061e8088263ea168060103850cfedb"

// 500 of these fill all four slots of a small allowance.
fn alarms() -> List<Sample> {
  List.filled_by(500, n => Sample { ..reading("alarm", n), value: "v".repeat(100) })
}

fn save_waiting_alarms() {
  files = Folder.open("buffer")
  for number, held in alarms().chunks(125).list() {
    files.save(segments.name(Segment { priority: :critical, number }), bytes.encode(held))
  }
}

fn delivered_from(ledger_hex: Str) -> List<Batch> {
  Fs.write_file("buffer/ledger", codec.from_hex(ledger_hex) else panic("it's hex"))
  _ = Random.bytes(16)  // The old stream was made from this fake's first bytes.
  var store = Store.open("buffer", 341_000, rig_marks, rig_feeds, 2m), delivered = List<Batch>()
  loop {
    store.fill_outbox()
    batch = store.ledger.outbox.next_to_try(may_try_routine: true) else return delivered
    store.confirm(batch.number)
    delivered.push(batch)
  }
}

test "an old folder's samples keep their stream, number and body" {
  expect delivered_from(with_samples)
    .map(batch => wire.encode(batch))
    .has(
      `{"stream":"03fb88e2-8e8a-4279-86ef-fb11e190466b","batch":1,"samples":[`
        + `{"time":"2027-03-01T09:00:00.000Z","channel":"depth","value":"0"},`
        + `{"time":"2027-03-01T09:00:01.000Z","channel":"depth","value":"1"}],`
        + `"gaps":[],"incidents":[]}`
    )
}

test "an old folder's report keeps its body, and its full buffer follows in a new stream" {
  save_waiting_alarms()
  delivered = delivered_from(with_report)
  expect wire.encode(delivered[0])
    == `{"stream":"03fb88e2-8e8a-4279-86ef-fb11e190466b","batch":2,"samples":[],"gaps":[`
      + `{"channel":"depth","from":"2027-03-01T09:00:00.000Z","to":"2027-03-01T09:00:01.000Z",`
      + `"count":2,"withdrawn_batch":1}],"incidents":[`
      + `{"kind":"feed_lost","from":"2027-03-01T09:00:02.000Z","to":"2027-03-01T09:00:03.000Z",`
      + `"count":1}]}`

  expect delivered[1].number == 3
    and delivered[1].contents is :report(report)
    and report.incidents[:restarted].from == report.incidents[:restarted].to
  expect delivered[1..].all(batch => batch.stream != old_stream)
  expect delivered.flat_map(batch => if batch.contents is :samples(_, held) { held } else { [] })
    == alarms()
}

test "a withdrawal that an old folder hadn't reported names the old stream" {
  save_waiting_alarms()
  first = copy delivered_from(with_waiting_report)[0]
  expect first.number == 2 and first.stream != old_stream
  expect wire.encode(first).contains(`"withdrawn_batch":1,"withdrawn_stream":"` + old_stream)
}
