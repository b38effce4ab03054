// These tests run the real main against fake feeds and a fake office, on a simulated machine.
import unix
import server/scenarios {
  DiskFault, HostProcess, Peers, becomes_true, checkpoint, close, listen_at, peer_address,
  read_file_bytes, run_command, set_disk_fault, set_peer, start_command, wait, write,
}
import ./fake_office { FakeOffice }
import ./fixtures { second }

with scenarios
with Peers = FakeOffice {}

fn on_rig(scene: fn()) {
  scenarios.run(main, autostart: false, () => {
    _ = peer_address("office")
    listen_at("floor", 7001)
    listen_at("pumps", 7002)
    scene()
  })
}

// 170K is room for four segments.
fn arguments(allowance: Str = "170K") -> Text {
  "--office {peer_address("office")} --buffer buffer --allowance {allowance} --timeout 10s "
    + "--feed 127.0.0.1:7001 --feed 127.0.0.1:7002 "
    + "--critical alarm --routine depth --routine pressure"
}

fn start_forwarder() -> HostProcess { start_command(arguments()) }

// For a long scene about the link, whose feeds should stay connected while they have nothing to
// say.
fn start_with_quiet_feeds() { _ = start_command(arguments() + " --feed-timeout 100h") }

fn emit(feed: Str, text: Str) { _ = write(feed, text, 100ms) }

fn line(channel: Str, n: Int) -> Text { "{second(n)} {channel} {n}\n" }

fn incident_count(kind: Str) -> Int { Peers.incidents(kind).sum(incident => incident.count) }

// ## Feeds and options

test "feeds are read at once, and their half lines don't mix" {
  on_rig(() => {
    forwarding = start_forwarder()
    emit("floor", "{second(1)} depth 15")
    emit("pumps", line("torque", 2) + line("alarm", 3))
    emit("floor", "20.4\n")
    expect becomes_true(3s, () => Peers.values() == "3 2 1520.4")
    expect forwarding.stderr().contains("channel torque isn't marked")
  })
}

test "unreadable lines and a lost feed are reported, and reading goes on" {
  on_rig(() => {
    _ = start_forwarder()
    emit("floor", "noise\n{"x".repeat(9000)}\n{line("depth", 1)}{second(2)} depth 15")
    close("floor")
    wait(30s)
    listen_at("floor", 7001)
    wait(6s)
    emit("floor", line("depth", 3))

    expect becomes_true(3s, () => Peers.values() == "1 3")
    expect incident_count("unreadable_line") == 2 and incident_count("feed_lost") > 0
  })
}

test "a feed that falls silent is reported, and connected again at once" {
  on_rig(() => {
    _ = start_command(arguments() + " --feed-timeout 20s")
    emit("floor", line("depth", 1))
    expect write("floor", "", 21s)[0].is_closed()
    emit("floor", line("depth", 2))
    expect becomes_true(3s, () => Peers.values() == "1 2" and incident_count("feed_lost") == 2)
  })
}

fn expect_refused(given: Str, complaint: Str) {
  run = run_command(given)
  expect run.exit_code == 2 and run.stderr.contains(complaint)
}

test "mistakes in the options are refused, and so is a second copy" {
  on_rig(() => {
    expect_refused(arguments("100K"), "at least 165K")
    expect_refused(arguments("lots"), "must be a size")
    expect_refused(arguments() + " --routine alarm", "both critical and routine")
    expect_refused(arguments() + " --critical gas,h2s", "ASCII letters")
    expect_refused(arguments().replace("--feed", "--routine"), "at least one --feed")
    expect_refused(arguments().replace("http:", "ftp:"), "http or https")

    _ = start_forwarder()
    wait(1s)
    expect_refused(arguments(), "another forwarder")
  })
}

// ## The link

test "pauses grow to a minute, and start again from a second once a batch gets through" {
  on_rig(() => {
    start_with_quiet_feeds()
    for n in 1..=2 {
      set_peer("office", :status(if n == 1 { 503 } else { 400 }))
      since = checkpoint()
      emit("floor", line("depth", n))
      wait(5m)

      tries = since.outgoing_calls("POST /batches")
      for at, full_ms in [1000, 2000, 4000, 8000, 16_000, 32_000, 60_000, 60_000] {
        expect full_ms / 2 <= tries[at + 1].at - tries[at].at <= full_ms + 100
      }

      set_peer("office", :ok)
      expect becomes_true(61s, () => Peers.samples().size == n)
    }
  })
}

test "a silent office is timed out, and the feeds are read meanwhile" {
  on_rig(() => {
    set_peer("office", :stall)
    _ = start_forwarder()
    emit("floor", line("depth", 1))
    wait(2s)
    emit("pumps", line("alarm", 2))
    set_peer("office", :ok)
    wait(7s)
    expect Peers.values() == "" and read_file_bytes("buffer/critical-000000000000") is not none
    expect becomes_true(4s, () => Peers.values() == "1 2")
  })
}

test "on a slow link, a trickle of critical samples doesn't keep routine ones waiting" {
  on_rig(() => {
    set_peer("office", :slow(2s))
    _ = start_forwarder()
    emit("floor", line("depth", 0))
    for n in 1..=20 {
      emit("pumps", line("alarm", n))
      wait(400ms)
    }

    expect Peers.samples().any(sample => sample.channel == "depth")
  })
}

// ## Stopping

test "a signal stops it at once, even in mid-call, and the next run sends all that was read" {
  signal = each(unix.SignalKind.term, unix.SignalKind.int, unix.SignalKind.hup)
  on_rig(() => {
    set_peer("office", :stall)
    first = start_forwarder()
    emit("floor", line("depth", 1))
    wait(2s)
    emit("floor", line("depth", 2))
    first.signal(signal)
    expect first.wait_for_exit(500ms) == 0

    set_peer("office", :ok)
    _ = start_forwarder()
    expect becomes_true(3s, () => Peers.values() == "1 2")
    expect incident_count("restarted") == 1
  })
}

test "stopping also saves the lines that a slow disk had kept waiting" {
  on_rig(() => {
    first = start_command(arguments("10M"))
    wait(1s)
    set_disk_fault(:slow(3s))
    emit("floor", line("depth", 0))
    wait(2s)
    emit("floor", List.filled_by(4000, n => line("depth", n)).join(""))
    emit("floor", List.filled_by(200, n => line("depth", n)).join(""))  // The inbox fills up.
    first.signal(:term)
    set_disk_fault(:ok)
    expect first.wait_for_exit(10s) == 0

    _ = start_command(arguments("10M"))
    expect becomes_true(10s, () => Peers.samples().size == 4201)
  })
}

// ## Failures

test "a failing disk is waited out, and the office is told for how long" {
  fault = each(DiskFault.full, DiskFault.error)
  on_rig(() => {
    _ = start_forwarder()
    wait(1s)
    set_disk_fault(fault)
    for n in 1..=3 {
      emit("floor", line("alarm", n))
      wait(1m)
    }

    set_disk_fault(:ok)
    wait(40s)
    expect Peers.values() == "1 2 3"
    expect Peers.incidents("disk_stalled") is [stall] and 179s <= stall.to - stall.from <= 210s
  })
}
