// Each run numbers its batches in a stream of its own.
import json
import server/scenarios { Peers, becomes_true, checkpoint, main_host, set_peer, wait }
import ../fake_office { FakeOffice, Gap, Posted }
import ../fixtures { second }
import ../main { on_rig }
import ./rig { bulky_lines, emit, line, start_forwarder, stop }

with scenarios
with Peers = FakeOffice {}

fn run_with_alarm(value: Str) {
  forwarding = start_forwarder()
  emit("pumps", "{second(0)} alarm {value}\n")
  wait(3s)
  stop(forwarding)
}

test "a folder that's put back from a copy loses no alarm" {
  on_rig(() => {
    run_with_alarm("one")
    backup = main_host().edit_disk(disk => copy disk.files)
    run_with_alarm("two")
    main_host().edit_disk(disk => { disk.files = backup })
    run_with_alarm("three")

    with_alarms = Peers.stored.filter(posted => not posted.samples.is_empty())
    expect Peers.values() == "one two three"
    expect Set.of(with_alarms.map(posted => copy posted.stream)).size == 3
    expect with_alarms.map(posted => posted.batch) == [1, 3, 3]
  })
}

test "a batch whose reply was lost keeps its stream, and the next run's batches have another" {
  on_rig(() => {
    set_peer("office", :late(10ms))
    since = checkpoint()
    first = start_forwarder()
    emit("floor", line("depth", 1))
    expect becomes_true(2s, () => Peers.values() == "1")
    stop(first)
    body = since.outgoing_calls("POST")[0].body

    set_peer("office", :ok)
    restarted = checkpoint()
    _ = start_forwarder()
    wait(3s)
    expect restarted.outgoing_calls("POST").count(call => call.body == body) == 1
    expect Peers.stored is [samples, report]
      and report.stream != samples.stream
      and report.batch == 2
      and report.incidents[0].kind == "restarted"
  })
}

test "a withdrawn batch's gap names its stream, unless that's the report's own" {
  has_restart = each(true, false)
  on_rig(() => {
    set_peer("office", :status(503))
    since = checkpoint()
    first = start_forwarder()
    emit("floor", line("depth", 0) + line("depth", 1))
    wait(2s)
    refused = json.decode<Posted>(since.outgoing_calls("POST")[0].body)
    if has_restart {
      stop(first)
      _ = start_forwarder()
    }

    emit("pumps", bulky_lines("alarm", 0, 90))
    wait(2s)
    set_peer("office", :ok)
    wait(70s)

    expect Peers.stored.all(posted => posted.batch != 1)
    expect Peers.stored.all(posted => (posted.stream != refused.stream) == has_restart)
    expect Peers.gaps().filter(gap => gap.channel == "depth") == [
      Gap {
        channel: "depth",
        from: second(0),
        to: second(1),
        count: 2,
        withdrawn_batch: 1,
        withdrawn_stream: if has_restart { refused.stream } else { none },
      },
    ]
  })
}
