// The `restarted` incident covers the time that the forwarder was off.
import server/scenarios { Peers, kill, move_clock, power_loss, set_disk_fault, set_peer, wait }
import ../fake_office { FakeOffice }
import ../fixtures { second }
import ../main { on_rig }
import ./rig {
  contents, emit, fail_an_alarm_as_batch_1, line, quiet_feeds, start_forwarder, stop,
  times_received,
}

with scenarios
with Peers = FakeOffice {}

test "restarted runs from the stop to the next start, unless the clock has gone back" {
  time_off = each(3h, 0s - 1h)
  on_rig(() => {
    first = start_forwarder()
    wait(1m + 7s)
    stopped = Clock.now()
    stop(first)
    move_clock(time_off)
    _ = start_forwarder()
    wait(3s)

    [off] = Peers.incidents("restarted") else panic("there was one restart")
    expect off.count == 1 and stopped + time_off <= off.to <= stopped + time_off + 100ms
    expect if time_off > 0s { stopped <= off.from <= stopped + 10ms } else { off.from == off.to }
  })
}

test "restarts whose report has no number yet share one incident, from first stop to last start" {
  on_rig(() => {
    first = start_forwarder()
    fail_an_alarm_as_batch_1()
    stopped = Clock.now()
    stop(first)
    wait(5s)
    brief = start_forwarder()
    wait(2s)
    stop(brief)
    wait(5s)
    set_peer("office", :ok)
    started = Clock.now()
    _ = start_forwarder()
    wait(3s)

    [off] = Peers.incidents("restarted") else panic("the restarts share an incident")
    expect contents(Peers.stored) == ["alarm 0"] and off.count == 2
    expect stopped <= off.from <= stopped + 10ms and started <= off.to <= started + 100ms
  })
}

test "restarted begins within a minute of a power cut, and before the sample that was lost" {
  on_rig(() => {
    set_peer("office", :down)
    _ = start_forwarder(quiet_feeds)
    emit("floor", line("depth", 0))
    wait(2h + 29500ms)
    read = Clock.now()
    emit("floor", line("depth", 1))
    wait(300ms)
    cut = Clock.now()
    power_loss()
    wait(59m + 30s)
    started = Clock.now()
    set_peer("office", :ok)
    _ = start_forwarder()
    wait(3s)

    [off] = Peers.incidents("restarted") else panic("there was one restart")
    expect Peers.values() == "0"
    expect cut - 1m <= off.from <= read and started <= off.to <= started + 100ms
  })
}

type Happening = lull(tenths: Tenths) | sample | disk_fails | disk_works
type Tenths = Int where 0 <= it <= 900
type Happenings = List<Happening> where it.size <= 8
type Ending = stopped | killed | power_cut

test "however a run ends, restarted begins near that, and no later than any lost sample" (
  happenings: Happenings,
  ending: Ending,
) {
  set_time_limit(120s)
  on_rig(() => {
    // The run under test is the second, so that the folder already has an earlier time.
    earlier = start_forwarder()
    wait(1s)
    stop(earlier)
    wait(5m)
    forwarding = start_forwarder()
    wait(1s)

    var sent_at = List<Moment>()
    for happening in happenings {
      match happening {
        :lull(tenths) => wait(100ms * tenths)
        :sample => {
          sent_at.push(Clock.now())
          emit("floor", line("depth", sent_at.size - 1))
        }
        :disk_fails => set_disk_fault(:error, optional: true, checks_next_run: false)
        :disk_works => set_disk_fault(:ok)
      }
    }

    ended = Clock.now()
    match ending {
      :stopped => {
        forwarding.signal(:term)
        wait(31s)
      }
      :killed => kill()
      :power_cut => power_loss()
    }

    set_disk_fault(:ok)
    wait(5m)
    _ = start_forwarder()
    wait(3s)

    [_, off] = Peers.incidents("restarted") else panic("there were two restarts")
    expect off.from <= ended + 10ms and off.to >= ended + 5m
    for n, sent in sent_at {
      expect times_received("depth").has(second(n)) or off.from <= sent + 10ms
    }

    if not happenings.has(:disk_fails) {
      expect off.from >= ended - if ending is :stopped { 0s } else { 1m }
    }
  })
}

test "a stop that has to wait for the disk is dated from the signal" {
  on_rig(() => {
    first = start_forwarder()
    wait(1s)
    set_disk_fault(:error, checks_next_run: false)
    emit("floor", line("depth", 1))
    wait(2s)
    stopped = Clock.now()
    first.signal(:term)
    wait(5s)
    set_disk_fault(:ok)
    expect first.wait_for_exit(20s) == 0

    _ = start_forwarder()
    wait(3s)
    expect Peers.values() == "1"
    expect Peers.incidents("restarted") is [off] and stopped <= off.from <= stopped + 10ms
  })
}
