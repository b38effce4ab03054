// What goes when the buffer is full, and what the office is told of it.
import tasks
import server/scenarios { Peers, set_peer, wait }
import ../fake_office { FakeOffice, Gap }
import ../fixtures { second }
import ../main { on_rig }
import ./rig {
  Setup, break_link, bulky_lines, emit, expect_accounted_for, fail_an_alarm_as_batch_1, line,
  quiet_feeds, seconds, start_forwarder, stop, times_received,
}

with scenarios
with Peers = FakeOffice {}

test "after days without a link, the office gets the newest alarms and a gap for all the rest" {
  on_rig(() => {
    set_peer("office", :down)
    _ = start_forwarder(quiet_feeds)
    for start in 0..90 by 30 {
      emit("floor", bulky_lines("depth", start, start + 30))
      wait(2s)
      emit("pumps", bulky_lines("alarm", start, start + 30))
      wait(24h)
    }

    set_peer("office", :ok)
    wait(70s)

    // The first fifteen alarms were already a numbered batch when it came to dropping alarms.
    expect times_received("alarm") == seconds(0, 15) + seconds(45, 90)
    expect times_received("depth").is_empty()
    expect Peers.gaps()[0].withdrawn_batch == 1
    expect_accounted_for("alarm", seconds(0, 90))
    expect_accounted_for("depth", seconds(0, 90))
  })
}

test "a buffered sample stays routine, though a later run marks its channel critical" {
  on_rig(() => {
    first = start_forwarder(Setup { critical: ["alarm"], routine: ["depth", "h2s"] })
    fail_an_alarm_as_batch_1()
    emit("floor", bulky_lines("h2s", 0, 15))
    wait(2s)
    stop(first)

    _ = start_forwarder(Setup { critical: ["alarm", "h2s"] })
    emit("floor", bulky_lines("depth", 0, 45))
    wait(2s)
    set_peer("office", :ok)
    wait(61s)

    expect times_received("alarm") == seconds(0, 1) and times_received("depth") == seconds(0, 45)
    expect times_received("h2s").is_empty()
    expect Peers.gaps() == [Gap { channel: "h2s", from: second(0), to: second(14), count: 15 }]
  })
}

test "a batch that's withdrawn on its way to the office isn't counted twice" {
  on_rig(() => {
    set_peer("office", :slow(8s))
    _ = start_forwarder()
    emit("floor", line("depth", 0))
    wait(2s)
    emit("pumps", bulky_lines("alarm", 0, 60))
    wait(1m)

    expect Peers.stored[1].gaps is [gap] and gap.withdrawn_batch == 1
    expect times_received("depth") == seconds(0, 1) and times_received("alarm") == seconds(0, 60)
    expect Peers.gaps().is_empty()
  })
}

test "over a flaky link, busy feeds' samples are all accounted for" {
  on_rig(() => {
    set_peer("office", :flaky(40))
    _ = start_forwarder()
    wait(1s)  // A feed can send nothing until the forwarder has connected.
    sources = [("floor", "depth"), ("pumps", "alarm")]
    simulate(
      only: [],
      () => tasks.each_index(
        2,
        i => for start in 0..80 by 10 {
          emit(sources[i].0, bulky_lines(sources[i].1, start, start + 10))
          wait(1s)
        },
      ),
    )

    set_peer("office", :ok, optional: true)
    wait(70s)
    for (_, channel) in sources { expect_accounted_for(channel, seconds(0, 80)) }
  })
}

test "a gap counts just the dropped samples, though its range has some that were delivered live" {
  set_time_limit(120s)
  on_rig(() => {
    break_link()
    _ = start_forwarder(Setup { ..quiet_feeds, allowance: "2M" })
    var sent = 0
    for outage in [3h, 1h] {
      for _ in 0..outage.seconds() {
        emit("floor", line("depth", sent))
        sent += 1
        wait(900ms)
      }

      if outage == 3h {
        Peers.receipt_delay = 700ms
        set_peer("office", :ok)
        while Peers.stored.size < 3 { wait(100ms) }
        break_link()
      }
    }

    expect Peers.stored.map(posted => posted.backlog == true) == [false, true, false]
    delivered = times_received("depth")
    for start in 0..2000 by 100 { emit("pumps", bulky_lines("alarm", start, start + 100)) }
    wait(5s)
    set_peer("office", :ok)
    wait(4m)

    gaps = Peers.gaps().filter(gap => gap.channel == "depth")
    expect times_received("depth") == delivered and times_received("alarm").last() == second(1999)
    expect gaps.sum(gap => gap.count) == sent - delivered.size
    expect gaps.any(gap => gap.from < delivered[delivered.size - 1] < gap.to)
    for time in seconds(0, sent) {
      expect gaps.any(gap => gap.from <= time <= gap.to) or delivered.has(time)
    }
  })
}
