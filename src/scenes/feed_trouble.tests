// Which feed had the trouble.
import net
import tasks
import server/scenarios { Peers, close, listen_at, set_peer, wait }
import ../fake_office { FakeOffice, Incident }
import ../main { on_rig }
import ./rig {
  Setup, emit, fail_an_alarm_as_batch_1, feed_a, feed_b, incidents_of_batch_2, line, lines,
  open_feeds, roomy, start_forwarder, summary,
}

with scenarios
with Peers = FakeOffice {}

fn wait_until(time: Moment) { wait(time - Clock.now()) }

fn expect_span(incident: Incident, from: Moment, to: Moment) {
  expect from - 500ms < incident.from < from + 500ms
  expect to - 500ms < incident.to < to + 500ms
}

test "an unreadable line is put down to the feed that sent it, and to no other" {
  on_rig(() => {
    _ = start_forwarder()
    emit("floor", lines("depth", 3))
    emit("pumps", "junk\n")
    wait(5s)

    expect Peers.values() == "0 1 2"
    expect summary(Peers.stored.flat_map(posted => posted.incidents))
      == ["1 unreadable_line of {feed_b}"]
  })
}

test "two feeds' unreadable lines each have their own count and times" {
  on_rig(() => {
    _ = start_forwarder()
    start = Clock.now()
    fail_an_alarm_as_batch_1()
    for at, feed in ["floor", "floor", "pumps", "pumps", "floor"] {
      wait_until(start + 1m * (at + 1))
      emit(feed, "junk\n")
    }

    wait(2s)
    reported = incidents_of_batch_2()
    expect summary(reported) == ["3 unreadable_line of {feed_a}", "2 unreadable_line of {feed_b}"]
    expect_span(reported[0], start + 1m, start + 5m)
    expect_span(reported[1], start + 3m, start + 4m)
  })
}

test "a feed that's only quiet doesn't widen the time that another was dead" {
  on_rig(() => {
    _ = start_forwarder(Setup { allowance: "1M", feed_timeout: 5m })
    start = Clock.now()
    fail_an_alarm_as_batch_1()
    for n in 3..=720 {
      wait_until(start + 1s * n)
      if n == 660 { listen_at("pumps", 7002) }
      if n <= 600 or n >= 660 { emit("pumps", line("depth", n)) }
      if n == 600 { close("pumps") }
    }

    [quiet, dead] = incidents_of_batch_2() else panic("two feeds were lost")
    expect summary([quiet]) == ["2 feed_lost of {feed_a}"]
    expect_span(quiet, start, start + 10m)
    expect dead.kind == "feed_lost" and dead.feed == feed_b
    expect start + 10m <= dead.from < start + 10m + 500ms
    expect start + 10m + 50s <= dead.to <= start + 11m
  })
}

test "an incident keeps its feed through a restart that isn't given that feed" {
  on_rig(() => {
    first = start_forwarder()
    fail_an_alarm_as_batch_1()
    emit("floor", "junk\n")
    first.signal(:term)
    expect first.wait_for_exit(1s) == 0

    open_feeds()
    _ = start_forwarder(Setup { allowance: "1M", feeds: [feed_b] })
    emit("pumps", "junk\n")
    wait(3s)
    expect summary(incidents_of_batch_2()) == [
      "1 restarted of no feed",
      "1 unreadable_line of {feed_a}",
      "1 unreadable_line of {feed_b}",
    ]
  })
}

test "the two connections of a feed that's given twice share their incident" {
  again = each(feed_a, "127.0.0.1:07001")
  on_rig(() => {
    listen_at("floor again", 7001)
    _ = start_forwarder(Setup { allowance: "1M", feeds: [feed_a, again] })
    fail_an_alarm_as_batch_1()
    for connection in ["floor", "floor again"] { emit(connection, "junk\n") }
    wait(3s)
    expect summary(incidents_of_batch_2()) == ["2 unreadable_line of {feed_a}"]
  })
}

type Mishap = nothing | junk | hang_up
data Episode { floor: Mishap, pumps: Mishap, is_link_up: Bool, ends_in_restart: Bool }
type Episodes = List<Episode> where it.size <= 6

fn act_out(mishap: Mishap, connection: Str, port: net.Port) {
  emit(connection, line("depth", 0))
  if mishap is :junk { emit(connection, "junk\n") }
  if mishap is :hang_up { listen_at(connection, port) }
}

// The feed's entries divide these times among them, and each runs from its first to its last.
fn expect_reported(kind: Str, feed: Str, times: [Moment]) {
  var done = 0
  for entry in Peers.incidents(kind).filter(incident => incident.feed == feed) {
    expect 0 < entry.count <= times.size - done
    expect_span(entry, times[done], times[done + entry.count - 1])
    done += entry.count
  }

  expect done == times.size
}

test "whatever two feeds do at once, each one's trouble is reported once, as its own" (
  episodes: Episodes,
) {
  on_rig(() => {
    var forwarding = start_forwarder(roomy), history = List<(Moment, Episode)>()
    for episode in episodes {
      set_peer("office", if episode.is_link_up { :ok } else { :status(503) }, optional: true)
      wait(10s)
      history.push((Clock.now(), episode))
      _ = tasks.all(
        () => act_out(episode.floor, "floor", 7001),
        () => act_out(episode.pumps, "pumps", 7002),
      )

      wait(100ms)
      if episode.ends_in_restart {
        forwarding.signal(:term)
        expect forwarding.wait_for_exit(1s) == 0
        open_feeds()
        forwarding = start_forwarder(roomy)
      }
    }

    set_peer("office", :ok, optional: true)
    wait(65s)
    for (kind, mishap) in [("unreadable_line", Mishap.junk), ("feed_lost", Mishap.hang_up)] {
      expect_reported(
        kind,
        feed_a,
        history.filter(past => past.1.floor == mishap).map(past => past.0),
      )
      expect_reported(
        kind,
        feed_b,
        history.filter(past => past.1.pumps == mishap).map(past => past.0),
      )
      expect Peers.incidents(kind).all(entry => entry.feed == feed_a or entry.feed == feed_b)
    }
  })
}

test "a feed is named by its whole host as it was given, and its port's number" {
  long_host = "Rig-7.".repeat(200) + "example"
  on_rig(() => {
    close("floor")
    close("pumps")
    feeds: List<Text> = [
      "[fd00::5]:7001",
      "MudLog:07002",
      "mudlog:7002",
      "[FD00:0::05]:7001",
      "{long_host}:7003",
    ]
    forwarding = start_forwarder(Setup { allowance: "1M", feeds })
    wait(15s)

    names: List<Text> = [
      "[fd00::5]:7001",
      "MudLog:7002",
      "mudlog:7002",
      "[FD00:0::05]:7001",
      "{long_host}:7003",
    ]
    for name in names { expect forwarding.stderr().contains("feed {name} is down") }
    expect Set.of(Peers.incidents("feed_lost").map(lost => copy lost.feed))
      == Set.of(names.map(name => some(copy name)))
  })
}
