// A ledger that is damaged or has been removed.
import json
import server/scenarios {
  Peers, checkpoint, main_host, read_file_bytes, remove_file, set_peer, wait, write_file,
}
import ../fake_office { FakeOffice, Posted }
import ../main { on_rig }
import ./rig {
  Setup, break_link, contents, counted, emit, expect_refused, fail_an_alarm_as_batch_1,
  incident_count, lines, roomy, start_forwarder, stop,
}

with scenarios
with Peers = FakeOffice {}

test "a damaged ledger stops the start, and is left as it is" {
  on_rig(() => {
    write_file("buffer/ledger", "not a ledger")
    expect_refused(Setup {}, "is damaged")
    expect read_file_bytes("buffer/ledger") == "not a ledger".bytes
  })
}

// The office is told of the lost ledger once, at the time of the start that misses it.
fn expect_lost_ledger_reported() {
  remove_file("buffer/ledger")
  set_peer("office", :ok)
  started = Clock.now()
  forwarding = start_forwarder(roomy)
  wait(5s)
  expect forwarding.stderr().contains("ledger is missing")
  for kind in ["damaged_file", "restarted"] {
    expect Peers.incidents(kind) is [lost]
      and lost.count == 1
      and lost.from == lost.to
      and started <= lost.from <= started + 100ms
  }

  stop(forwarding)
  _ = start_forwarder(roomy)
  wait(5s)
  expect incident_count("damaged_file") == 1 and incident_count("restarted") == 2
}

test "the refusal of a damaged ledger warns of what removing it loses, and the office is told" {
  on_rig(() => {
    break_link()
    since = checkpoint()
    first = start_forwarder(roomy)
    emit("pumps", lines("alarm", 3000))
    wait(2s)
    stop(first)
    unconfirmed = json.decode<Posted>(since.outgoing_calls("POST")[0].body)
    write_file("buffer/ledger", (read_file_bytes("buffer/ledger") else panic("it's saved"))[..100])
    expect_refused(Setup {}, "loses the unconfirmed batches and the unreported gaps")

    expect_lost_ledger_reported()
    expect contents([unconfirmed] + Peers.stored) == counted("alarm", 3000)
  })
}

test "a lost ledger is reported even if no segment is left, and a first start reports nothing" {
  has_folder = each(true, false)
  on_rig(() => {
    if has_folder {
      main_host().edit_disk(disk => { disk.folders["buffer"] = true })
    }

    since = checkpoint()
    first = start_forwarder(roomy)
    wait(5s)
    expect since.outgoing_calls("POST").is_empty() and first.stderr() == ""

    fail_an_alarm_as_batch_1()
    stop(first)
    expect_lost_ledger_reported()
    expect Peers.samples().is_empty()
  })
}
