// Folders with files that this program didn't write. src/ledger_v1.tests has the oldest ledgers.
import bytes
import codec
import crc
import server/scenarios { Peers, checkpoint, read_file_bytes, wait, write_file }
import ../fake_office { FakeOffice }
import ../fixtures { reading }
import ../main { on_rig }
import ./rig {
  break_link, contents, counted, emit, feed_a, incidents_of_batch_2, line, mend_link, roomy,
  start_forwarder, stop, summary,
}

with scenarios
with Peers = FakeOffice {}

// ## Folders that earlier programs left

// As the last program without live samples wrote it. Batch 1 is unconfirmed, and has gas 0 and 1.
// Critical segments 1 to 7 are waiting.
const older_ledger =
  "870000ea05502ddc52355a6b83189d021eca4312f5666406839e229661a6fb81f98860606082241fc090080182"
    + "241fc090000001820fdd5fe9a1030a32766bed82582465633962336334642d366434632d343930332d38313139"
    + "2d39303861663036626662393501c29aafc0dc52a20366739491d8c64367617341301e0004083ea16806436761"
    + "7341311e4046173ea1680602a04cc0b7"

fn write_older_folder() {
  write_file("buffer/ledger", codec.from_hex(older_ledger) else panic("it's hex"))
  for at, held in List.filled_by(5000, n => reading("gas", n + 2)).chunks(715).list() {
    var saved = bytes.encode(held)
    saved.put_be32(crc.crc32c(0, saved))
    write_file("buffer/critical-00000000000{at + 1}", saved)
  }
}

test "an older folder's batch keeps its bytes, and the samples behind it are backlog" {
  on_rig(() => {
    write_older_folder()
    mend_link()
    since = checkpoint()
    _ = start_forwarder(roomy)
    wait(10s)
    emit("floor", line("depth", 0))
    wait(3s)

    expect since.outgoing_calls("POST")[0].body
      == `{"stream":"ec9b3c4d-6d4c-4903-8119-908af06bfb95","batch":1,"samples":[`
        + `{"time":"2027-03-01T09:00:00.000Z","channel":"gas","value":"0"},`
        + `{"time":"2027-03-01T09:00:01.000Z","channel":"gas","value":"1"}],`
        + `"gaps":[],"incidents":[]}`
    expect contents(Peers.stored) == counted("gas", 5002) + ["depth 0"]
    expect Peers.stored.filter(posted => posted.backlog is none) is [_, report, depth]
      and report.incidents.map(incident => copy incident.kind) == ["restarted"]
      and contents([depth]) == ["depth 0"]
  })
}

// As the last program that named no feeds wrote it. Batch 1 is unconfirmed, and has alarm 0. Two
// unreadable lines came after that.
const ledger_with_unnamed_incidents =
  "880000ea05502ddc52355a04666b83189d021efdb27635696406839e229661a6fb81f988606062c0b0d583610a"
    + "b81545e41e48106f356964061e41106f356964060284241fb04ac09099cb01e0010084241fb04ac09099cb00e0"
    + "00000100820fdd5fe9a1040a32ff4e766bed82582461663465306231632d316537302d343864322d386632302d"
    + "6233633237386234383464370001c29aafc0dc52a10366739491d8c645616c61726d41301e0004083ea1680602"
    + "fbc7f029"

test "an older folder's incidents name no feed, and stay apart from those that do" {
  on_rig(() => {
    write_file(
      "buffer/ledger",
      codec.from_hex(ledger_with_unnamed_incidents) else panic("it's hex"),
    )
    break_link()
    _ = start_forwarder()
    emit("floor", "junk\n")
    wait(3s)
    expect summary(incidents_of_batch_2())
      == ["1 restarted of no feed", "2 unreadable_line of no feed", "1 unreadable_line of {feed_a}"]
  })
}

// That program wrote this too. Batch 1 is an unconfirmed report.
const ledger_with_unnamed_report =
  "880000ea05502ddc52355a04666b83189d021eff4d9735696406839e229661a6fb81f98860606084241fb04ac0"
    + "9099cb00e0000084241fb04ac09099cb00e000000000820fdd5fe9a1040a32ff4e766bed825824663330323532"
    + "39322d623662362d343135652d626564332d3530306133616661363033300001c1502d839e229661a6fb81f988"
    + "606064c0b0d583610ab81545e41e24d976356964061e24d9763569640601c00a6e83610ab81545e41e5fd97635"
    + "6964061e16d97635696406010207d2f2fb"

test "an older folder's numbered report keeps its bytes, and gains no feed" {
  on_rig(() => {
    write_file("buffer/ledger", codec.from_hex(ledger_with_unnamed_report) else panic("it's hex"))
    since = checkpoint()
    _ = start_forwarder()
    wait(3s)

    expect since.outgoing_calls("POST")[0].body
      == `{"stream":"f3025292-b6b6-415e-bed3-500a3afa6030","batch":1,"samples":[],"gaps":[],`
        + `"incidents":[{"kind":"unreadable_line","from":"2027-01-06T16:28:11.588900Z",`
        + `"to":"2027-01-06T16:28:11.588900Z","count":1},`
        + `{"kind":"feed_lost","from":"2027-01-06T16:28:11.588886Z",`
        + `"to":"2027-01-06T16:28:11.588959Z","count":1}]}`
  })
}

// ## Other people's files

test "other people's files are left alone, even with names like a segment's" {
  names = ["notes.txt", "routine-42", "routine-000000000042.bak"]
  on_rig(() => {
    for name in names { write_file("buffer/{name}", "my {name}") }
    forwarding = start_forwarder()
    emit("floor", line("depth", 0))
    wait(3s)
    stop(forwarding)

    expect contents(Peers.stored) == ["depth 0"]
    expect Peers.stored.all(posted => posted.incidents.is_empty())
    for name in names { expect read_file_bytes("buffer/{name}") == "my {name}".bytes }
  })
}
