// These tests run the real main against fake feeds and a fake office, on a simulated machine.
import bytes
import codec
import crc
import json
import net
import tasks
import tls { CertificateError }
import unix
import server/scenarios {
  DiskFault, FakeResponse, HostProcess, Peers, becomes_true, checkpoint, close, kill, listen_at,
  peer_address, power_loss, count_files_containing, set_certificate_problem, read_file_bytes,
  run_command, main_host, move_clock, remove_file, set_disk_fault, set_peer, start_command, wait,
  write, write_bytes, write_file,
}
import ./fake_office { FakeOffice, Gap, Incident, Posted }
import ./fixtures { reading, second }
import ./scenes/rig {
  Setup, break_link, bulky_lines, contents, counted, emit, expect_accounted_for, expect_refused,
  fail_an_alarm_as_batch_1, feed_a, feed_b, incident_count, incidents_of_batch_2, line, lines,
  mend_link, office_over, open_feeds, quiet_feeds, roomy, seconds, start_forwarder, stop, summary,
  times_received, unusable_line,
}

with scenarios
with Peers = FakeOffice {}

fn on_rig(settings: [Str] = [], scene: fn()) {
  scenarios.run(main, autostart: false, settings: settings, () => {
    _ = peer_address("office")
    open_feeds()
    scene()
  })
}

// ## Feeds and options

test "feeds are read at once, and their half lines don't mix" {
  on_rig(() => {
    forwarding = start_forwarder()
    emit("floor", "{second(1)} depth 15")
    emit("pumps", line("torque", 2) + line("alarm", 3))
    emit("floor", "20.4\n")
    expect becomes_true(3s, () => Peers.values() == "3 2 1520.4")
    expect forwarding.stderr().contains("channel torque isn't marked")
  })
}

test "unreadable lines and a lost feed are reported, and reading goes on" {
  on_rig(() => {
    _ = start_forwarder()
    emit("floor", "noise\n{"x".repeat(9000)}\n{line("depth", 1)}{second(2)} depth 15")
    close("floor")
    wait(30s)
    listen_at("floor", 7001)
    wait(6s)
    emit("floor", line("depth", 3))

    expect becomes_true(3s, () => Peers.values() == "1 3")
    expect incident_count("unreadable_line") == 2 and incident_count("feed_lost") > 0
  })
}

fn emit_value(channel: Str, n: Int, value: [u8]) {
  _ = write_bytes("floor", concat(["{second(n)} {channel} ", value, "\n"]), 100ms)
}

test "an odd value is forwarded for an alarm and not for a depth, and counted for both" {
  channel = each("alarm", "depth")
  on_rig(() => {
    _ = start_forwarder()
    emit_value(channel, 0, concat(["mud 95", [0xb0], "C"]))
    emit("floor", "{second(1)} {channel}\n")
    emit_value(channel, 2, "x".repeat(1023) + "é")
    wait(3s)

    values: List<Text> = if channel == "alarm" {
      ["mud 95\u{fffd}C", "", "x".repeat(1023)]
    } else {
      []
    }

    expect Peers.samples().map(sample => copy sample.value) == values
    expect times_received(channel) == seconds(0, values.size)
    expect incident_count("unreadable_line") == 3
  })
}

type Piece = letters(count: u8) | blank | nul | degree | accent | emoji | latin_1 | cut_off
type Pieces = List<Piece> where it.size <= 12

// The bytes that a feed sends for a piece of a value, and the text that they stand for.
fn Piece.spelling(self) -> (List<u8>, Text) {
  text: Text = match self {
    :letters(count) => "x".repeat(count)
    :blank => " "
    :nul => "\u{0}"
    :degree => "°"
    :accent => "é".repeat(150)
    :emoji => "\u{1f525}".repeat(75)
    :latin_1 => return (List.filled(100, u8(0xb0)), "\u{fffd}".repeat(100))
    :cut_off => return (concat([[0xe2, 0x82], "!"]), "\u{fffd}!")
  }

  (copy text.bytes, text)
}

test "whatever an alarm's value is, the office gets as much of it as fits" (pieces: Pieces) {
  sent = pieces.flat_map(piece => piece.spelling().0)
  meant = copy pieces.map(piece => piece.spelling().1).join("").trim()
  var kept = copy meant
  while kept.size > 1024 { _ = kept.pop() }
  is_odd = meant.is_empty() or kept != meant or meant.contains("\u{fffd}")

  on_rig(() => {
    _ = start_forwarder()
    emit_value("alarm", 1, sent)
    emit_value("depth", 2, sent)
    wait(3s)

    expect times_received("alarm") == seconds(1, 2)
    expect Peers.samples().all(sample => sample.value == kept)
    expect times_received("depth").is_empty() == is_odd
    expect incident_count("unreadable_line") == if is_odd { 2 } else { 0 }
  })
}

test "a feed that falls silent is reported, and connected again at once" {
  on_rig(() => {
    _ = start_forwarder(Setup { feed_timeout: 20s })
    emit("floor", line("depth", 1))
    expect write("floor", "", 21s)[0].is_closed()
    emit("floor", line("depth", 2))
    expect becomes_true(3s, () => Peers.values() == "1 2" and incident_count("feed_lost") == 2)
  })
}

test "the incident for a feed that hangs covers the time that it was silent" {
  on_rig(() => {
    _ = start_forwarder(Setup { feeds: [feed_a] })
    wait(1m)
    emit("floor", line("depth", 1))
    hung = Clock.now()
    wait(5m + 3s)
    expect Peers.incidents("feed_lost") is [lost] and hung - 1s <= lost.from <= hung
  })
}

type Outage = hangs | closes | hangs_and_then_closes
type Seconds = Int where 21 <= it <= 300

test "however a feed is lost, its incidents run unbroken from its last line" (
  outage: Outage,
  seconds: Seconds,
) {
  on_rig(() => {
    _ = start_forwarder(Setup { feeds: [feed_a], feed_timeout: 20s })
    wait(10s)
    emit("floor", line("depth", 1))
    last_line = Clock.now()
    if outage is :hangs_and_then_closes { wait(15s) }
    if outage is not :hangs { close("floor") }
    wait(Duration.from_seconds(seconds) + 2s)

    lost = Peers.incidents("feed_lost")
    expect last_line - 200ms <= lost[0].from <= last_line
    for at in 1..lost.size { expect lost[at].from <= lost[at - 1].to + 1ms }
    expect lost[lost.size - 1].to >= Clock.now() - if outage is :hangs { 22s } else { 7s }
  })
}

test "mistakes in the options are refused, and so is a second copy" {
  on_rig(() => {
    twenty_feeds = Setup {}.feeds + List.filled_by(18, n => "127.0.0.1:{8000 + n}")
    expect_refused(Setup { allowance: "100K" }, "at least 333K")
    expect_refused(Setup { feeds: twenty_feeds }, "at least 349K")
    expect_refused(Setup { allowance: "lots" }, "must be a size")
    expect_refused(Setup { routine: ["depth", "alarm"] }, "both critical and routine")
    expect_refused(Setup { critical: ["alarm", "gas", "gas,h2s"] }, "ASCII letters")
    expect_refused(Setup { feeds: [] }, "at least one --feed")
    expect_refused(Setup { office: office_over("ftp") }, "http or https")
    expect_refused(Setup {}, "--live", extra_words: " --live=-1s")
    expect_refused(Setup {}, "--live", extra_words: " --live soon")

    _ = start_forwarder()
    wait(1s)
    expect_refused(Setup {}, "another forwarder")
  })
}

// ## Which feed had the trouble

fn wait_until(time: Moment) { wait(time - Clock.now()) }

fn expect_span(incident: Incident, from: Moment, to: Moment) {
  expect from - 500ms < incident.from < from + 500ms
  expect to - 500ms < incident.to < to + 500ms
}

test "an unreadable line is put down to the feed that sent it, and to no other" {
  on_rig(() => {
    _ = start_forwarder()
    emit("floor", lines("depth", 3))
    emit("pumps", "junk\n")
    wait(5s)

    expect Peers.values() == "0 1 2"
    expect summary(Peers.stored.flat_map(posted => posted.incidents))
      == ["1 unreadable_line of {feed_b}"]
  })
}

test "two feeds' unreadable lines each have their own count and times" {
  on_rig(() => {
    _ = start_forwarder()
    start = Clock.now()
    fail_an_alarm_as_batch_1()
    for at, feed in ["floor", "floor", "pumps", "pumps", "floor"] {
      wait_until(start + 1m * (at + 1))
      emit(feed, "junk\n")
    }

    wait(2s)
    reported = incidents_of_batch_2()
    expect summary(reported) == ["3 unreadable_line of {feed_a}", "2 unreadable_line of {feed_b}"]
    expect_span(reported[0], start + 1m, start + 5m)
    expect_span(reported[1], start + 3m, start + 4m)
  })
}

test "a feed that's only quiet doesn't widen the time that another was dead" {
  on_rig(() => {
    _ = start_forwarder(Setup { allowance: "1M", feed_timeout: 5m })
    start = Clock.now()
    fail_an_alarm_as_batch_1()
    for n in 3..=720 {
      wait_until(start + 1s * n)
      if n == 660 { listen_at("pumps", 7002) }
      if n <= 600 or n >= 660 { emit("pumps", line("depth", n)) }
      if n == 600 { close("pumps") }
    }

    [quiet, dead] = incidents_of_batch_2() else panic("two feeds were lost")
    expect summary([quiet]) == ["2 feed_lost of {feed_a}"]
    expect_span(quiet, start, start + 10m)
    expect dead.kind == "feed_lost" and dead.feed == feed_b
    expect start + 10m <= dead.from < start + 10m + 500ms
    expect start + 10m + 50s <= dead.to <= start + 11m
  })
}

test "an incident keeps its feed through a restart that isn't given that feed" {
  on_rig(() => {
    first = start_forwarder()
    fail_an_alarm_as_batch_1()
    emit("floor", "junk\n")
    first.signal(:term)
    expect first.wait_for_exit(1s) == 0

    open_feeds()
    _ = start_forwarder(Setup { allowance: "1M", feeds: [feed_b] })
    emit("pumps", "junk\n")
    wait(3s)
    expect summary(incidents_of_batch_2()) == [
      "1 restarted of no feed",
      "1 unreadable_line of {feed_a}",
      "1 unreadable_line of {feed_b}",
    ]
  })
}

test "the two connections of a feed that's given twice share their incident" {
  again = each(feed_a, "127.0.0.1:07001")
  on_rig(() => {
    listen_at("floor again", 7001)
    _ = start_forwarder(Setup { allowance: "1M", feeds: [feed_a, again] })
    fail_an_alarm_as_batch_1()
    for connection in ["floor", "floor again"] { emit(connection, "junk\n") }
    wait(3s)
    expect summary(incidents_of_batch_2()) == ["2 unreadable_line of {feed_a}"]
  })
}

type Mishap = nothing | junk | hang_up
data Episode { floor: Mishap, pumps: Mishap, is_link_up: Bool, ends_in_restart: Bool }
type Episodes = List<Episode> where it.size <= 6

fn act_out(mishap: Mishap, connection: Str, port: net.Port) {
  emit(connection, line("depth", 0))
  if mishap is :junk { emit(connection, "junk\n") }
  if mishap is :hang_up { listen_at(connection, port) }
}

// The feed's entries divide these times among them, and each runs from its first to its last.
fn expect_reported(kind: Str, feed: Str, times: [Moment]) {
  var done = 0
  for entry in Peers.incidents(kind).filter(incident => incident.feed == feed) {
    expect 0 < entry.count <= times.size - done
    expect_span(entry, times[done], times[done + entry.count - 1])
    done += entry.count
  }

  expect done == times.size
}

test "whatever two feeds do at once, each one's trouble is reported once, as its own" (
  episodes: Episodes,
) {
  on_rig(() => {
    var forwarding = start_forwarder(roomy), history = List<(Moment, Episode)>()
    for episode in episodes {
      set_peer("office", if episode.is_link_up { :ok } else { :status(503) }, optional: true)
      wait(10s)
      history.push((Clock.now(), episode))
      _ = tasks.all(
        () => act_out(episode.floor, "floor", 7001),
        () => act_out(episode.pumps, "pumps", 7002),
      )

      wait(100ms)
      if episode.ends_in_restart {
        forwarding.signal(:term)
        expect forwarding.wait_for_exit(1s) == 0
        open_feeds()
        forwarding = start_forwarder(roomy)
      }
    }

    set_peer("office", :ok, optional: true)
    wait(65s)
    for (kind, mishap) in [("unreadable_line", Mishap.junk), ("feed_lost", Mishap.hang_up)] {
      expect_reported(
        kind,
        feed_a,
        history.filter(past => past.1.floor == mishap).map(past => past.0),
      )
      expect_reported(
        kind,
        feed_b,
        history.filter(past => past.1.pumps == mishap).map(past => past.0),
      )
      expect Peers.incidents(kind).all(entry => entry.feed == feed_a or entry.feed == feed_b)
    }
  })
}

test "a feed is named by its whole host as it was given, and its port's number" {
  long_host = "Rig-7.".repeat(200) + "example"
  on_rig(() => {
    close("floor")
    close("pumps")
    feeds: List<Text> = [
      "[fd00::5]:7001",
      "MudLog:07002",
      "mudlog:7002",
      "[FD00:0::05]:7001",
      "{long_host}:7003",
    ]
    forwarding = start_forwarder(Setup { allowance: "1M", feeds })
    wait(15s)

    names: List<Text> = [
      "[fd00::5]:7001",
      "MudLog:7002",
      "mudlog:7002",
      "[FD00:0::05]:7001",
      "{long_host}:7003",
    ]
    for name in names { expect forwarding.stderr().contains("feed {name} is down") }
    expect Set.of(Peers.incidents("feed_lost").map(lost => copy lost.feed))
      == Set.of(names.map(name => some(copy name)))
  })
}

// As the last program that named no feeds wrote it. Batch 1 is unconfirmed, and has alarm 0. Two
// unreadable lines came after that.
const ledger_with_unnamed_incidents =
  "880000ea05502ddc52355a04666b83189d021efdb27635696406839e229661a6fb81f988606062c0b0d583610a"
    + "b81545e41e48106f356964061e41106f356964060284241fb04ac09099cb01e0010084241fb04ac09099cb00e0"
    + "00000100820fdd5fe9a1040a32ff4e766bed82582461663465306231632d316537302d343864322d386632302d"
    + "6233633237386234383464370001c29aafc0dc52a10366739491d8c645616c61726d41301e0004083ea1680602"
    + "fbc7f029"

test "an older folder's incidents name no feed, and stay apart from those that do" {
  on_rig(() => {
    write_file(
      "buffer/ledger",
      codec.from_hex(ledger_with_unnamed_incidents) else panic("it's hex"),
    )
    break_link()
    _ = start_forwarder()
    emit("floor", "junk\n")
    wait(3s)
    expect summary(incidents_of_batch_2())
      == ["1 restarted of no feed", "2 unreadable_line of no feed", "1 unreadable_line of {feed_a}"]
  })
}

// That program wrote this too. Batch 1 is an unconfirmed report.
const ledger_with_unnamed_report =
  "880000ea05502ddc52355a04666b83189d021eff4d9735696406839e229661a6fb81f98860606084241fb04ac0"
    + "9099cb00e0000084241fb04ac09099cb00e000000000820fdd5fe9a1040a32ff4e766bed825824663330323532"
    + "39322d623662362d343135652d626564332d3530306133616661363033300001c1502d839e229661a6fb81f988"
    + "606064c0b0d583610ab81545e41e24d976356964061e24d9763569640601c00a6e83610ab81545e41e5fd97635"
    + "6964061e16d97635696406010207d2f2fb"

test "an older folder's numbered report keeps its bytes, and gains no feed" {
  on_rig(() => {
    write_file("buffer/ledger", codec.from_hex(ledger_with_unnamed_report) else panic("it's hex"))
    since = checkpoint()
    _ = start_forwarder()
    wait(3s)

    expect since.outgoing_calls("POST")[0].body
      == `{"stream":"f3025292-b6b6-415e-bed3-500a3afa6030","batch":1,"samples":[],"gaps":[],`
        + `"incidents":[{"kind":"unreadable_line","from":"2027-01-06T16:28:11.588900Z",`
        + `"to":"2027-01-06T16:28:11.588900Z","count":1},`
        + `{"kind":"feed_lost","from":"2027-01-06T16:28:11.588886Z",`
        + `"to":"2027-01-06T16:28:11.588959Z","count":1}]}`
  })
}

// ## The link

test "pauses grow to a minute, and start again from a second once a batch gets through" {
  on_rig(() => {
    _ = start_forwarder(quiet_feeds)
    for n in 1..=2 {
      set_peer("office", :status(if n == 1 { 503 } else { 400 }))
      since = checkpoint()
      emit("floor", line("depth", n))
      wait(5m)

      tries = since.outgoing_calls("POST /batches")
      for at, full_ms in [1000, 2000, 4000, 8000, 16_000, 32_000, 60_000, 60_000] {
        expect full_ms / 2 <= tries[at + 1].at - tries[at].at <= full_ms + 100
      }

      set_peer("office", :ok)
      expect becomes_true(61s, () => Peers.samples().size == n)
    }
  })
}

test "a silent office is timed out, and the feeds are read meanwhile" {
  on_rig(() => {
    set_peer("office", :stall)
    _ = start_forwarder()
    emit("floor", line("depth", 1))
    wait(2s)
    emit("pumps", line("alarm", 2))
    set_peer("office", :ok)
    wait(7s)
    expect Peers.values() == "" and read_file_bytes("buffer/critical-000000000000") is not none
    expect becomes_true(4s, () => Peers.values() == "2 1")
  })
}

test "on a slow link, a trickle of critical samples doesn't keep routine ones waiting" {
  on_rig(() => {
    set_peer("office", :slow(2s))
    _ = start_forwarder()
    emit("floor", line("depth", 0))
    for n in 1..=20 {
      emit("pumps", line("alarm", n))
      wait(400ms)
    }

    expect Peers.samples().any(sample => sample.channel == "depth")
  })
}

// ## A routine batch that the office won't take

test "an alarm goes past a refused batch, which is kept until the office is mended" {
  on_rig(() => {
    Peers.refusal = FakeResponse { status: 422 }
    _ = start_forwarder(quiet_feeds)
    emit("floor", unusable_line(0))
    for n in 1..=100 {
      wait(6s)
      emit("floor", line("depth", n))
    }

    emit("pumps", "{second(101)} alarm H2S high\n")
    expect becomes_true(3s, () => Peers.values() == "H2S high")

    Peers.refusal = none
    wait(61s)
    expect times_received("depth") == seconds(0, 101) and Peers.gaps().is_empty()
  })
}

// Each way for a try to fail, and how long it takes.
table Refusal | status: Int | takes: Duration {
  unusable    | 422         | 0s
  busy        | 503         | 0s
  hangs_up    | 0           | 0s
  no_receipt  | 200         | 0s
  silent      | 422         | 11s
}

type RigEvent = lull(seconds: u8) | depth | alarms(count: AlarmCount) | noise | restart
type AlarmCount = Int where 1 <= it <= 40
type RigEvents = List<RigEvent> where it.size <= 8

test "however a routine batch fails, alarms and reports wait for one try of it at most" (
  refusal: Refusal,
  rig_events: RigEvents,
) {
  set_time_limit(120s)
  on_rig(() => {
    Peers.refusal = FakeResponse { status: refusal.status, delay_ms: refusal.takes.ms() }
    setup = Setup { ..quiet_feeds, allowance: "10M" }
    var forwarding = start_forwarder(setup), depths = 1, alarms = 0, reported = 0
    emit("floor", unusable_line(0))
    wait(2s)
    for event in rig_events {
      match event {
        :lull(length) => wait(Duration.from_seconds(length))
        :depth => {
          emit("floor", line("depth", depths))
          depths += 1
        }
        :alarms(count) => {
          emit("pumps", bulky_lines("alarm", alarms, alarms + count))
          alarms += count
        }
        :noise => {
          emit("floor", "noise\n")
          reported += 1
        }
        :restart => {
          stop(forwarding)
          forwarding = start_forwarder(setup)
          reported += 1
        }
      }

      expect becomes_true(2s + refusal.takes, () => {
        times_received("alarm") == seconds(0, alarms)
          and incident_count("unreadable_line") + incident_count("restarted") == reported
      })
    }

    expect times_received("depth").is_empty()
    Peers.refusal = none
    wait(61s + refusal.takes)
    expect times_received("depth") == seconds(0, depths) and Peers.gaps().is_empty()
  })
}

test "a refused batch's pauses grow to a minute, though alarms get through between its tries" {
  on_rig(() => {
    Peers.refusal = FakeResponse { status: 422 }
    _ = start_forwarder(quiet_feeds)
    emit("floor", unusable_line(0))
    for n in 0..100 {
      emit("pumps", line("alarm", n))
      wait(2s)
    }

    expect times_received("alarm") == seconds(0, 100)
    for at, full in [1s, 2s, 4s, 8s, 16s, 32s, 60s, 60s] {
      expect full / 2 <= Peers.refused_at[at + 1] - Peers.refused_at[at] <= full + 100ms
    }
  })
}

test "on a slow link, a trickle of alarms and reports doesn't keep it from being tried again" {
  on_rig(() => {
    set_peer("office", :slow(2s))
    Peers.refusal = FakeResponse { status: 422 }
    _ = start_forwarder()
    emit("floor", unusable_line(0))
    expect becomes_true(4s, () => Peers.refused_at.size == 1)
    Peers.refusal = none
    for n in 1..=30 {
      emit("pumps", line("alarm", n) + "noise\n")
      wait(400ms)
    }

    expect times_received("depth") == seconds(0, 1)
  })
}

test "after an outage, all the live alarms go before its next try, and with --live 0s all do" {
  (live, has_restart) = each((1h, false), (0s, false), (0s, true))
  setup = Setup { allowance: "10M", live }
  on_rig(() => {
    set_peer("office", :down)
    Peers.refusal = FakeResponse { status: 422, delay_ms: 11_000 }
    first = start_forwarder(setup)
    emit("floor", unusable_line(0))
    for start in 0..100 by 10 {
      wait(10s)
      emit("pumps", bulky_lines("alarm", start, start + 10))
    }

    if has_restart { stop(first) }
    set_peer("office", :ok)
    if has_restart { _ = start_forwarder(setup) }
    expect becomes_true(61s, () => not Peers.stored.is_empty())
    expect becomes_true(1s, () => times_received("alarm") == seconds(0, 100))
  })
}

// ## Live samples and the backlog

// An alarm and a depth are read as the link returns, ten minutes behind 10,000 other samples.
fn catch_up_after_burst(live: Duration? = none, has_wrong_dates: Bool = false) {
  (old_year, new_year) = if has_wrong_dates { ("2030-", "2020-") } else { ("2027-", "2027-") }
  break_link()
  since = checkpoint()
  _ = start_forwarder(Setup { ..roomy, live })
  emit("floor", (lines("gas", 5000) + lines("depth", 5000)).replace("2027-", old_year))
  wait(5m)
  if has_wrong_dates { move_clock(0s - 1h) }
  wait(5m)
  emit("floor", "{second(0)} alarm H2S high\n{second(0)} depth 1520.4\n".replace("2027-", new_year))
  mend_link()
  wait(80s)

  first = Peers.stored[0]
  expect first.batch == 1 and first.samples[0].channel == "gas"
  expect Peers.bodies[(copy first.stream, 1)] == since.outgoing_calls("POST")[0].body
}

test "with --live 0s, everything is backlog, and goes by its priority and age" {
  on_rig(() => {
    catch_up_after_burst(live: 0s)
    expect contents(Peers.stored)
      == counted("gas", 5000) + ["alarm H2S high"] + counted("depth", 5000) + ["depth 1520.4"]
    expect Peers.stored.all(posted => posted.backlog == true)
  })
}

test "the present takes turns with the backlog, whatever the lines and the clock say" {
  has_wrong_dates = each(false, true)
  on_rig(() => {
    catch_up_after_burst(has_wrong_dates: has_wrong_dates)
    [first, alarm, depth] =
      Peers.stored.filter(posted => posted.backlog is none) else panic("three batches are live")
    expect alarm.batch == 3 and contents([alarm]).last() == "alarm H2S high"
    expect depth.batch == 5 and contents([depth]).last() == "depth 1520.4"

    // Older samples may go along in a live batch.
    backlog = Peers.stored.filter(posted => posted.backlog == true)
    expect contents([first])
        + contents(backlog).filter(text => text.starts_with("gas"))
        + contents([alarm])
      == counted("gas", 5000) + ["alarm H2S high"]
    expect contents(backlog).filter(text => text.starts_with("depth")) + contents([depth])
      == counted("depth", 5000) + ["depth 1520.4"]
    expect backlog.map(posted => posted.samples[0].channel == "depth").is_sorted()
  })
}

// Leaves a depth as batch 1, which has failed, behind 50,000 old gas samples and ahead of a live
// depth. Returns within 10 s of the first receipt.
fn return_to_failed_depth(first_line: Str, has_restart: Bool) {
  break_link()
  since = checkpoint()
  first = start_forwarder(roomy)
  emit("floor", first_line)
  wait(3s)
  emit("floor", lines("gas", 50_000))
  wait(10m)
  if has_restart {
    stop(first)
    _ = start_forwarder(roomy)
  }

  emit("floor", line("depth", 2))
  mend_link()
  expect becomes_true(61s, () => not Peers.stored.is_empty())
  wait(9s)

  first_try = copy since.outgoing_calls("POST")[0].body
  expect Peers.bodies[(json.decode<Posted>(first_try).stream, 1)] == first_try
}

test "a failed routine batch, and the live samples behind it, don't wait for the critical backlog" {
  set_time_limit(120s)
  has_restart = each(false, true)
  on_rig(() => {
    return_to_failed_depth(line("depth", 1), has_restart)
    expect times_received("depth") == seconds(1, 3) and times_received("gas").size < 10_000

    // It follows the critical batch that had failed, and after a restart, the report's round.
    expect Peers.stored[if has_restart { 3 } else { 1 }].batch == 1
  })
}

test "if the office goes on refusing it, the critical backlog arrives and no other depth is posted" {
  set_time_limit(120s)
  on_rig(() => {
    Peers.refusal = FakeResponse { status: 422 }
    return_to_failed_depth(unusable_line(1), has_restart: false)
    wait(5m)
    expect contents(Peers.stored) == counted("gas", 50_000)
    expect Peers.bodies.count((_, body) => body.contains("depth")) == 1
  })
}

// How often the log has said that it's catching up, and that it has caught up.
fn progress_lines(forwarding: HostProcess) -> (Int, Int) {
  log = forwarding.stderr()
  (log.count("catching up on the backlog"), log.count("no backlog is left"))
}

// The first fifteen of these alarms are a live batch, and the rest become backlog.
fn return_to_old_alarms(count: Int) {
  break_link()
  emit("pumps", bulky_lines("alarm", 0, count))
  wait(10m)
  had = Peers.stored.size
  set_peer("office", :slow(4s))
  expect becomes_true(65s, () => Peers.stored.size > had)
  wait(1s)
}

test "the log tells of each catch-up that takes more than one batch, unless nothing is ever live" {
  (live, each_time): (Duration?, Int) = each((none, 1), (0s, 0))
  on_rig(() => {
    forwarding = start_forwarder(Setup { ..roomy, live })
    return_to_old_alarms(30)
    wait(10s)
    for done in [0, each_time] {
      return_to_old_alarms(60)
      for expected in [(0, 0), (each_time, 0), (each_time, 0), (each_time, each_time)] {
        expect progress_lines(forwarding) == (done + expected.0, done + expected.1)
        wait(4s)
      }
    }
  })
}

test "the catch-up isn't over while the office refuses a batch of it" {
  on_rig(() => {
    Peers.refusal = FakeResponse { status: 422 }
    forwarding = start_forwarder(roomy)
    break_link()
    emit("pumps", bulky_lines("alarm", 0, 45) + unusable_line(0))
    wait(10m)
    mend_link()
    wait(2m)
    emit("pumps", line("alarm", 45))
    wait(3s)
    expect times_received("alarm") == seconds(0, 46) and progress_lines(forwarding) == (1, 0)

    Peers.refusal = none
    wait(62s)
    expect progress_lines(forwarding) == (1, 1)
  })
}

// Forty channels that each send a sample a second, dated when it's sent. Its value counts the
// seconds.
type BusyRig { forwarding: HostProcess, sent_at: List<Moment> = [] }

const busy_critical: List<Text> = ["ch10", "ch11", "ch12", "ch13"]
const busy = Setup { ..roomy, critical: roomy.critical + busy_critical }

fn BusyRig.send_samples(edit self) {
  (now, value) = (Clock.now(), @sent_at.size.zero_pad(16))
  emit("floor", List.filled_by(40, i => "{now} ch{10 + i} {value}\n").join(""))
  @sent_at.push(now)
}

fn BusyRig.run_for(edit self, time: Duration) {
  for _ in 0..time.seconds() {
    next = Clock.now() + 1s
    @send_samples()
    wait(next - Clock.now())
  }
}

// Returns at the first receipt after an hour without a link.
fn BusyRig.after_outage() -> BusyRig {
  break_link()
  var rig = BusyRig { forwarding: start_forwarder(busy) }
  rig.run_for(1h)
  Peers.receipt_delay = 700ms
  set_peer("office", :ok)
  while Peers.stored.is_empty() { rig.run_for(1s) }
  rig
}

// The longest that any of these samples took from being sent to its receipt.
fn longest_wait(priority: samples.Priority, sent_from: Moment) -> Duration {
  var longest = 0s
  for at, posted in Peers.stored {
    for sample in posted.samples {
      if sample.time >= sent_from and busy_critical.has(sample.channel) == (priority is :critical) {
        longest = max(longest, Peers.stored_at[at] + Peers.receipt_delay - sample.time)
      }
    }
  }

  longest
}

// Nothing arrived twice, and all forty samples of each second did, unless `may_be_lost` has it.
fn BusyRig.expect_all_arrived(self, may_be_lost: [Int] = []) {
  var copies = List.filled(@sent_at.size * 40, 0)
  for posted in Peers.stored {
    for sample in posted.samples {
      (some(n), some(channel)) =
        (sample.value.to_int(), sample.channel[2..].to_int()) else panic("both are numbers")
      copies[n * 40 + channel - 10] += 1
    }
  }

  for at, count in copies {
    expect count == 1 or (count == 0 and may_be_lost.has(at / 40))
  }

  expect Peers.gaps().is_empty() and incident_count("damaged_file") == 0
}

test "after an hour's outage, the present arrives in seconds and the past in minutes" {
  set_time_limit(120s)
  on_rig(() => {
    var rig = BusyRig.after_outage()
    returned = Peers.stored_at[0]
    rig.run_for(11m)
    wait(5s)

    rig.expect_all_arrived()
    expect longest_wait(:critical, returned) <= 10s and longest_wait(:routine, returned + 1m) <= 15s
    for at, posted in Peers.stored {
      if posted.samples[0].time < returned { expect Peers.stored_at[at] <= returned + 10m }
    }

    expect progress_lines(rig.forwarding) == (1, 1)
  })
}

test "a power cut in that catch-up repeats the batch that was on its way, and no sample" {
  set_time_limit(120s)
  on_rig(() => {
    var rig = BusyRig.after_outage()
    rig.run_for(2m)
    had = Peers.stored.size
    while not Peers.stored[had..].any(posted => posted.backlog == true) { wait(100ms) }
    unconfirmed = copy Peers.stored[Peers.stored.size - 1]
    power_loss()
    open_feeds()

    (since, started, unsaved) = (checkpoint(), Clock.now(), rig.sent_at.size - 1)
    rig.forwarding = start_forwarder(busy)
    rig.run_for(9m)
    wait(5s)

    body = copy Peers.bodies[(copy unconfirmed.stream, unconfirmed.batch)]
    expect since.outgoing_calls("POST").count(call => call.body == body) == 1
    expect longest_wait(:critical, started) <= 10s
    rig.expect_all_arrived(may_be_lost: [unsaved])
  })
}

test "a gap counts just the dropped samples, though its range has some that were delivered live" {
  set_time_limit(120s)
  on_rig(() => {
    break_link()
    _ = start_forwarder(Setup { ..quiet_feeds, allowance: "2M" })
    var sent = 0
    for outage in [3h, 1h] {
      for _ in 0..outage.seconds() {
        emit("floor", line("depth", sent))
        sent += 1
        wait(900ms)
      }

      if outage == 3h {
        Peers.receipt_delay = 700ms
        set_peer("office", :ok)
        while Peers.stored.size < 3 { wait(100ms) }
        break_link()
      }
    }

    expect Peers.stored.map(posted => posted.backlog == true) == [false, true, false]
    delivered = times_received("depth")
    for start in 0..2000 by 100 { emit("pumps", bulky_lines("alarm", start, start + 100)) }
    wait(5s)
    set_peer("office", :ok)
    wait(4m)

    gaps = Peers.gaps().filter(gap => gap.channel == "depth")
    expect times_received("depth") == delivered and times_received("alarm").last() == second(1999)
    expect gaps.sum(gap => gap.count) == sent - delivered.size
    expect gaps.any(gap => gap.from < delivered[delivered.size - 1] < gap.to)
    for time in seconds(0, sent) {
      expect gaps.any(gap => gap.from <= time <= gap.to) or delivered.has(time)
    }
  })
}

// As the last program without live samples wrote it. Batch 1 is unconfirmed, and has gas 0 and 1.
// Critical segments 1 to 7 are waiting.
const older_ledger =
  "870000ea05502ddc52355a6b83189d021eca4312f5666406839e229661a6fb81f98860606082241fc090080182"
    + "241fc090000001820fdd5fe9a1030a32766bed82582465633962336334642d366434632d343930332d38313139"
    + "2d39303861663036626662393501c29aafc0dc52a20366739491d8c64367617341301e0004083ea16806436761"
    + "7341311e4046173ea1680602a04cc0b7"

fn write_older_folder() {
  write_file("buffer/ledger", codec.from_hex(older_ledger) else panic("it's hex"))
  for at, held in List.filled_by(5000, n => reading("gas", n + 2)).chunks(715).list() {
    var saved = bytes.encode(held)
    saved.put_be32(crc.crc32c(0, saved))
    write_file("buffer/critical-00000000000{at + 1}", saved)
  }
}

test "an older folder's batch keeps its bytes, and the samples behind it are backlog" {
  on_rig(() => {
    write_older_folder()
    mend_link()
    since = checkpoint()
    _ = start_forwarder(roomy)
    wait(10s)
    emit("floor", line("depth", 0))
    wait(3s)

    expect since.outgoing_calls("POST")[0].body
      == `{"stream":"ec9b3c4d-6d4c-4903-8119-908af06bfb95","batch":1,"samples":[`
        + `{"time":"2027-03-01T09:00:00.000Z","channel":"gas","value":"0"},`
        + `{"time":"2027-03-01T09:00:01.000Z","channel":"gas","value":"1"}],`
        + `"gaps":[],"incidents":[]}`
    expect contents(Peers.stored) == counted("gas", 5002) + ["depth 0"]
    expect Peers.stored.filter(posted => posted.backlog is none) is [_, report, depth]
      and report.incidents.map(incident => copy incident.kind) == ["restarted"]
      and contents([depth]) == ["depth 0"]
  })
}

// ## https

const token = "made-up-token"

test "over https, nothing is sent until the office's certificate is good, and then all of it is" {
  problem = each(CertificateError.all)
  on_rig(["OFFICE_TOKEN={token}"], () => {
    set_certificate_problem("office", problem)
    since = checkpoint()
    forwarding = start_forwarder(Setup { office: office_over("https") })
    emit("floor", line("alarm", 1))
    wait(1m)
    expect since.outgoing_calls("POST").is_empty() and forwarding.stderr().contains("certificate")

    set_certificate_problem("office", none)
    expect becomes_true(61s, () => Peers.values() == "1")
    expect since.outgoing_calls("POST") is [call]
      and call.header("authorization") == "Bearer {token}"
    expect not forwarding.stderr().contains(token) and count_files_containing(token) == 0
  })
}

test "a token is never sent over plain http to another machine" {
  on_rig(["OFFICE_TOKEN={token}"], () => {
    expect_refused(Setup { office: "http://office.example" }, "https")
  })
}

// ## Stopping

test "a signal stops it at once, even in mid-call, and the next run sends all that was read" {
  signal = each(unix.SignalKind.term, unix.SignalKind.int, unix.SignalKind.hup)
  on_rig(() => {
    set_peer("office", :stall)
    first = start_forwarder()
    emit("floor", line("depth", 1))
    wait(2s)
    emit("floor", line("depth", 2))
    first.signal(signal)
    expect first.wait_for_exit(500ms) == 0

    set_peer("office", :ok)
    _ = start_forwarder()
    expect becomes_true(3s, () => Peers.values() == "1 2")
    expect incident_count("restarted") == 1
  })
}

test "stopping also saves the lines that a slow disk had kept waiting" {
  on_rig(() => {
    first = start_forwarder(Setup { allowance: "10M" })
    wait(1s)
    set_disk_fault(:slow(3s))
    emit("floor", line("depth", 0))
    wait(2s)
    emit("floor", List.filled_by(4000, n => line("depth", n)).join(""))
    emit("floor", List.filled_by(200, n => line("depth", n)).join(""))  // The inbox fills up.
    first.signal(:term)
    set_disk_fault(:ok)
    expect first.wait_for_exit(10s) == 0

    _ = start_forwarder(Setup { allowance: "10M" })
    expect becomes_true(10s, () => Peers.samples().size == 4201)
  })
}

test "a signal while the buffer is being opened is a clean stop too" {
  on_rig(() => {
    set_disk_fault(:slow(1s))
    starting = start_forwarder()
    wait(1500ms)
    starting.signal(:term)
    expect starting.wait_for_exit(10s) == 0 and starting.stderr() == ""
  })
}

// ## Streams

fn run_with_alarm(value: Str) {
  forwarding = start_forwarder()
  emit("pumps", "{second(0)} alarm {value}\n")
  wait(3s)
  stop(forwarding)
}

test "a folder that's put back from a copy loses no alarm" {
  on_rig(() => {
    run_with_alarm("one")
    backup = main_host().edit_disk(disk => copy disk.files)
    run_with_alarm("two")
    main_host().edit_disk(disk => { disk.files = backup })
    run_with_alarm("three")

    with_alarms = Peers.stored.filter(posted => not posted.samples.is_empty())
    expect Peers.values() == "one two three"
    expect Set.of(with_alarms.map(posted => copy posted.stream)).size == 3
    expect with_alarms.map(posted => posted.batch) == [1, 3, 3]
  })
}

test "a batch whose reply was lost keeps its stream, and the next run's batches have another" {
  on_rig(() => {
    set_peer("office", :late(10ms))
    since = checkpoint()
    first = start_forwarder()
    emit("floor", line("depth", 1))
    expect becomes_true(2s, () => Peers.values() == "1")
    stop(first)
    body = since.outgoing_calls("POST")[0].body

    set_peer("office", :ok)
    restarted = checkpoint()
    _ = start_forwarder()
    wait(3s)
    expect restarted.outgoing_calls("POST").count(call => call.body == body) == 1
    expect Peers.stored is [samples, report]
      and report.stream != samples.stream
      and report.batch == 2
      and report.incidents[0].kind == "restarted"
  })
}

test "a withdrawn batch's gap names its stream, unless that's the report's own" {
  has_restart = each(true, false)
  on_rig(() => {
    set_peer("office", :status(503))
    since = checkpoint()
    first = start_forwarder()
    emit("floor", line("depth", 0) + line("depth", 1))
    wait(2s)
    refused = json.decode<Posted>(since.outgoing_calls("POST")[0].body)
    if has_restart {
      stop(first)
      _ = start_forwarder()
    }

    emit("pumps", bulky_lines("alarm", 0, 90))
    wait(2s)
    set_peer("office", :ok)
    wait(70s)

    expect Peers.stored.all(posted => posted.batch != 1)
    expect Peers.stored.all(posted => (posted.stream != refused.stream) == has_restart)
    expect Peers.gaps().filter(gap => gap.channel == "depth") == [
      Gap {
        channel: "depth",
        from: second(0),
        to: second(1),
        count: 2,
        withdrawn_batch: 1,
        withdrawn_stream: if has_restart { refused.stream } else { none },
      },
    ]
  })
}

// ## Time off

test "restarted runs from the stop to the next start, unless the clock has gone back" {
  time_off = each(3h, 0s - 1h)
  on_rig(() => {
    first = start_forwarder()
    wait(1m + 7s)
    stopped = Clock.now()
    stop(first)
    move_clock(time_off)
    _ = start_forwarder()
    wait(3s)

    [off] = Peers.incidents("restarted") else panic("there was one restart")
    expect off.count == 1 and stopped + time_off <= off.to <= stopped + time_off + 100ms
    expect if time_off > 0s { stopped <= off.from <= stopped + 10ms } else { off.from == off.to }
  })
}

test "after a power cut, it begins within a minute of that, and before the sample that was lost" {
  on_rig(() => {
    set_peer("office", :down)
    _ = start_forwarder(quiet_feeds)
    emit("floor", line("depth", 0))
    wait(2h + 29500ms)
    read = Clock.now()
    emit("floor", line("depth", 1))
    wait(300ms)
    cut = Clock.now()
    power_loss()
    wait(59m + 30s)
    started = Clock.now()
    set_peer("office", :ok)
    _ = start_forwarder()
    wait(3s)

    [off] = Peers.incidents("restarted") else panic("there was one restart")
    expect Peers.values() == "0"
    expect cut - 1m <= off.from <= read and started <= off.to <= started + 100ms
  })
}

type Happening = lull(tenths: Tenths) | sample | disk_fails | disk_works
type Tenths = Int where 0 <= it <= 900
type Happenings = List<Happening> where it.size <= 8
type Ending = stopped | killed | power_cut

test "however a run ends, restarted begins near that, and no later than any lost sample" (
  happenings: Happenings,
  ending: Ending,
) {
  set_time_limit(120s)
  on_rig(() => {
    // The run under test is the second, so that the folder already has an earlier time.
    earlier = start_forwarder()
    wait(1s)
    stop(earlier)
    wait(5m)
    forwarding = start_forwarder()
    wait(1s)

    var sent_at = List<Moment>()
    for happening in happenings {
      match happening {
        :lull(tenths) => wait(100ms * tenths)
        :sample => {
          sent_at.push(Clock.now())
          emit("floor", line("depth", sent_at.size - 1))
        }
        :disk_fails => set_disk_fault(:error, optional: true, checks_next_run: false)
        :disk_works => set_disk_fault(:ok)
      }
    }

    ended = Clock.now()
    match ending {
      :stopped => {
        forwarding.signal(:term)
        wait(31s)
      }
      :killed => kill()
      :power_cut => power_loss()
    }

    set_disk_fault(:ok)
    wait(5m)
    _ = start_forwarder()
    wait(3s)

    [_, off] = Peers.incidents("restarted") else panic("there were two restarts")
    expect off.from <= ended + 10ms and off.to >= ended + 5m
    for n, sent in sent_at {
      expect times_received("depth").has(second(n)) or off.from <= sent + 10ms
    }

    if not happenings.has(:disk_fails) {
      expect off.from >= ended - if ending is :stopped { 0s } else { 1m }
    }
  })
}

test "a stop that has to wait for the disk is dated from the signal" {
  on_rig(() => {
    first = start_forwarder()
    wait(1s)
    set_disk_fault(:error, checks_next_run: false)
    emit("floor", line("depth", 1))
    wait(2s)
    stopped = Clock.now()
    first.signal(:term)
    wait(5s)
    set_disk_fault(:ok)
    expect first.wait_for_exit(20s) == 0

    _ = start_forwarder()
    wait(3s)
    expect Peers.values() == "1"
    expect Peers.incidents("restarted") is [off] and stopped <= off.from <= stopped + 10ms
  })
}

// ## Failures

test "a failing disk is waited out, and the office is told for how long" {
  fault = each(DiskFault.full, DiskFault.error)
  on_rig(() => {
    _ = start_forwarder()
    wait(1s)
    set_disk_fault(fault)
    for n in 1..=3 {
      emit("floor", line("alarm", n))
      wait(1m)
    }

    set_disk_fault(:ok)
    wait(40s)
    expect Peers.values() == "1 2 3"
    expect Peers.incidents("disk_stalled") is [stall] and 179s <= stall.to - stall.from <= 210s
  })
}

test "a damaged ledger stops the start, and is left as it is" {
  on_rig(() => {
    write_file("buffer/ledger", "not a ledger")
    expect_refused(Setup {}, "is damaged")
    expect read_file_bytes("buffer/ledger") == "not a ledger".bytes
  })
}

// The office is told of the lost ledger once, at the time of the start that misses it.
fn expect_lost_ledger_reported() {
  remove_file("buffer/ledger")
  set_peer("office", :ok)
  started = Clock.now()
  forwarding = start_forwarder(roomy)
  wait(5s)
  expect forwarding.stderr().contains("ledger is missing")
  for kind in ["damaged_file", "restarted"] {
    expect Peers.incidents(kind) is [lost]
      and lost.count == 1
      and lost.from == lost.to
      and started <= lost.from <= started + 100ms
  }

  stop(forwarding)
  _ = start_forwarder(roomy)
  wait(5s)
  expect incident_count("damaged_file") == 1 and incident_count("restarted") == 2
}

test "the refusal of a damaged ledger warns of what removing it loses, and the office is told" {
  on_rig(() => {
    break_link()
    since = checkpoint()
    first = start_forwarder(roomy)
    emit("pumps", lines("alarm", 3000))
    wait(2s)
    stop(first)
    unconfirmed = json.decode<Posted>(since.outgoing_calls("POST")[0].body)
    write_file("buffer/ledger", (read_file_bytes("buffer/ledger") else panic("it's saved"))[..100])
    expect_refused(Setup {}, "loses the unconfirmed batches and the unreported gaps")

    expect_lost_ledger_reported()
    expect contents([unconfirmed] + Peers.stored) == counted("alarm", 3000)
  })
}

test "a lost ledger is reported even if no segment is left, and a first start reports nothing" {
  has_folder = each(true, false)
  on_rig(() => {
    if has_folder {
      main_host().edit_disk(disk => { disk.folders["buffer"] = true })
    }

    since = checkpoint()
    first = start_forwarder(roomy)
    wait(5s)
    expect since.outgoing_calls("POST").is_empty() and first.stderr() == ""

    fail_an_alarm_as_batch_1()
    stop(first)
    expect_lost_ledger_reported()
    expect Peers.samples().is_empty()
  })
}

type Damage = deleted | emptied | denied

data Wreck { damage: Damage, is_critical: Bool, is_live: Bool, is_disk_full: Bool, has_stop: Bool }

// Batch 1 has been posted, and all the segments behind it are harmed. Returns how many they are.
fn Wreck.inflict(self) -> Int {
  count = if @damage is :denied { 16 } else { 90 }  // README.md's limit is for the denied ones.
  fail_an_alarm_as_batch_1()
  for start in 0..count * 15 by 15 {
    emit("floor", bulky_lines(if @is_critical { "gas" } else { "depth" }, start, start + 15))
  }

  wait(if @is_live { 2s } else { 3m })
  main_host().edit_disk(disk => {
    for path in disk.files.keys().filter(path => path.contains("-0")) {
      match @damage {
        :deleted => _ = disk.files.swap_remove(path)
        :emptied => disk.files[path] = []
        :denied => disk.denied.push(path)
      }
    }

    if @is_disk_full { disk.free_bytes = 0 }
  })

  count
}

// A segment whose reads fail takes up to 1.5 s to give up on. An alarm waits for all of those if it
// needs their room, and for four of them if they're live alarms too.
fn Wreck.patience(self) -> Duration {
  if @damage is not :denied { return 5s }
  if @is_disk_full { 29s } else if @is_critical and @is_live { 8s } else { 5s }
}

test "however segments are lost, they hold up no live alarm and no stop, and each is counted once" {
  set_time_limit(120s)
  wreck = Wreck {
    damage: each(Damage.all),
    is_critical: each(false, true),
    is_live: each(false, true),
    is_disk_full: each(false, true),
    has_stop: each(false, true),
  }

  on_rig(() => {
    first = start_forwarder(roomy)
    count = wreck.inflict()
    set_disk_fault(:slow(30ms))
    set_peer("office", :ok)
    expect becomes_true(61s, () => not Peers.stored.is_empty())
    wait(1s)
    emit("pumps", line("alarm", 1))
    if wreck.has_stop {
      first.signal(:term)
      expect first.wait_for_exit(wreck.patience()) == 0
      open_feeds()
      _ = start_forwarder(roomy)
    }

    expect becomes_true(
      if wreck.has_stop { 1m } else { wreck.patience() },
      () => Peers.values() == "0 1",
    )
    wait(1m)
    expect Peers.values() == "0 1" and Peers.gaps().is_empty()
    expect incident_count("damaged_file") == count
  })
}

test "after days without a link, the office gets the newest alarms and a gap for all the rest" {
  on_rig(() => {
    set_peer("office", :down)
    _ = start_forwarder(quiet_feeds)
    for start in 0..90 by 30 {
      emit("floor", bulky_lines("depth", start, start + 30))
      wait(2s)
      emit("pumps", bulky_lines("alarm", start, start + 30))
      wait(24h)
    }

    set_peer("office", :ok)
    wait(70s)

    // The first fifteen alarms were already a numbered batch when it came to dropping alarms.
    expect times_received("alarm") == seconds(0, 15) + seconds(45, 90)
    expect times_received("depth").is_empty()
    expect Peers.gaps()[0].withdrawn_batch == 1
    expect_accounted_for("alarm", seconds(0, 90))
    expect_accounted_for("depth", seconds(0, 90))
  })
}

test "a batch that's withdrawn on its way to the office isn't counted twice" {
  on_rig(() => {
    set_peer("office", :slow(8s))
    _ = start_forwarder()
    emit("floor", line("depth", 0))
    wait(2s)
    emit("pumps", bulky_lines("alarm", 0, 60))
    wait(1m)

    expect Peers.stored[1].gaps is [gap] and gap.withdrawn_batch == 1
    expect times_received("depth") == seconds(0, 1) and times_received("alarm") == seconds(0, 60)
    expect Peers.gaps().is_empty()
  })
}

test "over a flaky link, busy feeds' samples are all accounted for" {
  on_rig(() => {
    set_peer("office", :flaky(40))
    _ = start_forwarder()
    wait(1s)  // A feed can send nothing until the forwarder has connected.
    sources = [("floor", "depth"), ("pumps", "alarm")]
    simulate(
      only: [],
      () => tasks.each_index(
        2,
        i => for start in 0..80 by 10 {
          emit(sources[i].0, bulky_lines(sources[i].1, start, start + 10))
          wait(1s)
        },
      ),
    )

    set_peer("office", :ok, optional: true)
    wait(70s)
    for (_, channel) in sources { expect_accounted_for(channel, seconds(0, 80)) }
  })
}

// Leaves the link down and every slot full, with depths 0 to 29 and alarms 0 to 29. The first
// fifteen depths are batch 1.
fn fill_buffer() {
  set_peer("office", :down)
  _ = start_forwarder()
  emit("floor", bulky_lines("depth", 0, 30))
  wait(2s)
  emit("pumps", bulky_lines("alarm", 0, 30))
  wait(2s)
}

fn recover_and_catch_up() {
  power_loss()
  set_peer("office", :ok)
  _ = start_forwarder()
  wait(5s)
}

test "whatever fails while catching up, nothing is lost and no number changes its meaning" {
  set_time_limit(120s)
  on_rig(() => {
    fill_buffer()
    kill()
    set_peer("office", :ok, optional: true)
    simulate(() => {
      _ = start_forwarder()
      wait(900ms)
    })

    recover_and_catch_up()
    expect times_received("depth") == seconds(0, 30) and times_received("alarm") == seconds(0, 30)
    expect Peers.gaps().is_empty() and incident_count("damaged_file") == 0
  })
}

test "whatever fails while the present and the past take turns, each sample arrives once" {
  set_time_limit(120s)
  on_rig(() => {
    break_link()
    _ = start_forwarder(roomy)
    emit("pumps", bulky_lines("alarm", 0, 15))
    wait(2s)
    emit("floor", bulky_lines("depth", 0, 45))
    wait(3m)

    emit("floor", bulky_lines("depth", 45, 75))
    wait(2s)
    set_peer("office", :slow(2s), optional: true)
    expect becomes_true(61s, () => not Peers.stored.is_empty())
    set_peer("office", :ok, optional: true)
    simulate(() => wait(3s))

    power_loss()
    set_peer("office", :ok)
    _ = start_forwarder(roomy)
    wait(5s)
    expect times_received("depth").sorted() == seconds(0, 75)
    expect times_received("alarm") == seconds(0, 15)
    expect Peers.gaps().is_empty() and incident_count("damaged_file") == 0
  })
}

test "whatever fails while dropping, each buffered sample is delivered or reported" {
  set_time_limit(120s)
  on_rig(() => {
    fill_buffer()

    // This drops a routine segment, then batch 1, and then a critical segment.
    simulate(() => {
      emit("pumps", bulky_lines("gas", 0, 45))
      wait(1500ms)
    })

    recover_and_catch_up()
    expect_accounted_for("depth", seconds(0, 30))
    expect_accounted_for("alarm", seconds(0, 30))
    expect times_received("alarm").size == 30 or times_received("depth").is_empty()
    expect incident_count("damaged_file") == 0
  })
}
