// Batches that the office won't take.
import json
import server/scenarios { FakeResponse, Peers, becomes_true, checkpoint, set_peer, wait }
import ../fake_office { FakeOffice, Posted }
import ../fixtures { second }
import ../main { on_rig }
import ./rig {
  Setup, bulky_lines, contents, emit, incident_count, line, quiet_feeds, seconds, start_forwarder,
  stop, times_received, unusable_line,
}

with scenarios
with Peers = FakeOffice {}

test "neither a redirect nor a Retry-After is followed" {
  answer = each(
    FakeResponse { status: 307, headers: [("Location", "/elsewhere")] },
    FakeResponse { status: 503, headers: [("Retry-After", "3600")] },
  )

  on_rig(() => {
    Peers.next_answer = answer
    since = checkpoint()
    _ = start_forwarder()
    emit("floor", line("alarm", 0))
    wait(1m)

    [first, again] = since.outgoing_calls("POST /batches") else panic("a receipt ends the tries")
    expect again.body == first.body and again.at - first.at <= 2000
    expect since.outgoing_calls("").size == 2
    expect Peers.stored is [posted] and posted.batch == 1 and contents([posted]) == ["alarm 0"]
  })
}

test "a refused batch of alarms holds up all the rest, until the office takes it" {
  on_rig(() => {
    set_peer("office", :status(400))
    since = checkpoint()
    _ = start_forwarder()
    emit("floor", line("alarm", 0))
    wait(2s)
    emit("floor", line("alarm", 1) + line("depth", 2))
    wait(30s)
    tries = since.outgoing_calls("POST")
    expect tries.size > 1 and tries.all(call => json.decode<Posted>(call.body).batch == 1)

    set_peer("office", :ok)
    wait(61s)
    expect Peers.stored.map(posted => (posted.batch, contents([posted]).join(", ")))
      == [(1, "alarm 0"), (2, "depth 2"), (3, "alarm 1")]
    expect Peers.stored.all(posted => posted.gaps.is_empty() and posted.incidents.is_empty())
  })
}

// ## A routine batch that's refused

test "an alarm goes past a refused batch, which is kept until the office is mended" {
  on_rig(() => {
    Peers.refusal = FakeResponse { status: 422 }
    _ = start_forwarder(quiet_feeds)
    emit("floor", unusable_line(0))
    for n in 1..=100 {
      wait(6s)
      emit("floor", line("depth", n))
    }

    emit("pumps", "{second(101)} alarm H2S high\n")
    expect becomes_true(3s, () => Peers.values() == "H2S high")

    Peers.refusal = none
    wait(61s)
    expect times_received("depth") == seconds(0, 101) and Peers.gaps().is_empty()
  })
}

// Each way for a try to fail, and how long it takes.
table Refusal | status: Int | takes: Duration {
  unusable    | 422         | 0s
  busy        | 503         | 0s
  hangs_up    | 0           | 0s
  no_receipt  | 200         | 0s
  silent      | 422         | 11s
}

type RigEvent = lull(seconds: u8) | depth | alarms(count: AlarmCount) | noise | restart
type AlarmCount = Int where 1 <= it <= 40
type RigEvents = List<RigEvent> where it.size <= 8

test "however a routine batch fails, alarms and reports wait for one try of it at most" (
  refusal: Refusal,
  rig_events: RigEvents,
) {
  set_time_limit(120s)
  on_rig(() => {
    Peers.refusal = FakeResponse { status: refusal.status, delay_ms: refusal.takes.ms() }
    setup = Setup { ..quiet_feeds, allowance: "10M" }
    var forwarding = start_forwarder(setup), depths = 1, alarms = 0, reported = 0
    emit("floor", unusable_line(0))
    wait(2s)
    for event in rig_events {
      match event {
        :lull(length) => wait(Duration.from_seconds(length))
        :depth => {
          emit("floor", line("depth", depths))
          depths += 1
        }
        :alarms(count) => {
          emit("pumps", bulky_lines("alarm", alarms, alarms + count))
          alarms += count
        }
        :noise => {
          emit("floor", "noise\n")
          reported += 1
        }
        :restart => {
          stop(forwarding)
          forwarding = start_forwarder(setup)
          reported += 1
        }
      }

      expect becomes_true(2s + refusal.takes, () => {
        times_received("alarm") == seconds(0, alarms)
          and incident_count("unreadable_line") + incident_count("restarted") == reported
      })
    }

    expect times_received("depth").is_empty()
    Peers.refusal = none
    wait(61s + refusal.takes)
    expect times_received("depth") == seconds(0, depths) and Peers.gaps().is_empty()
  })
}

test "a refused batch's pauses grow to a minute, though alarms get through between its tries" {
  on_rig(() => {
    Peers.refusal = FakeResponse { status: 422 }
    _ = start_forwarder(quiet_feeds)
    emit("floor", unusable_line(0))
    for n in 0..100 {
      emit("pumps", line("alarm", n))
      wait(2s)
    }

    expect times_received("alarm") == seconds(0, 100)
    for at, full in [1s, 2s, 4s, 8s, 16s, 32s, 60s, 60s] {
      expect full / 2 <= Peers.refused_at[at + 1] - Peers.refused_at[at] <= full + 100ms
    }
  })
}

test "on a slow link, a trickle of alarms and reports doesn't put off a routine batch's next try" {
  on_rig(() => {
    set_peer("office", :slow(2s))
    Peers.refusal = FakeResponse { status: 422 }
    _ = start_forwarder()
    emit("floor", unusable_line(0))
    expect becomes_true(4s, () => Peers.refused_at.size == 1)
    Peers.refusal = none
    for n in 1..=30 {
      emit("pumps", line("alarm", n) + "noise\n")
      wait(400ms)
    }

    expect times_received("depth") == seconds(0, 1)
  })
}

test "all live alarms go before a failed routine batch's next try, and with --live 0s all do" {
  (live, has_restart) = each((1h, false), (0s, false), (0s, true))
  setup = Setup { allowance: "10M", live }
  on_rig(() => {
    set_peer("office", :down)
    Peers.refusal = FakeResponse { status: 422, delay_ms: 11_000 }
    first = start_forwarder(setup)
    emit("floor", unusable_line(0))
    for start in 0..100 by 10 {
      wait(10s)
      emit("pumps", bulky_lines("alarm", start, start + 10))
    }

    if has_restart { stop(first) }
    set_peer("office", :ok)
    if has_restart { _ = start_forwarder(setup) }
    expect becomes_true(61s, () => not Peers.stored.is_empty())
    expect becomes_true(1s, () => times_received("alarm") == seconds(0, 100))
  })
}
