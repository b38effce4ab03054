// The steps that scenes share. One that only a single file needs stays in that file.
import server/scenarios {
  HostProcess, Peers, becomes_true, listen_at, peer_address, run_command, set_peer, start_command,
  wait, write,
}
import ../fake_office { FakeOffice, Incident, Posted }
import ../fixtures { second }

with scenarios
with Peers = FakeOffice {}

// ## Starting and stopping the forwarder

pub const feed_a = "127.0.0.1:7001"  // "floor"
pub const feed_b = "127.0.0.1:7002"  // "pumps"

// The options that a scene can choose. Each that's none is left to the program's default.
pub data Setup {
  office: Text? = none,      // With none, it's the fake office.
  allowance: Text = "340K",  // This is room for four segments.
  feeds: List<Text> = [feed_a, feed_b],
  critical: List<Text> = ["alarm", "gas"],
  routine: List<Text> = ["depth"],
  feed_timeout: Duration? = none,
  live: Duration? = none,
}

// For a long scene, whose feeds should stay connected while they have nothing to say.
pub const quiet_feeds = Setup { feed_timeout: 100h }

// The same, for one in which nothing should be dropped.
pub const roomy = Setup { ..quiet_feeds, allowance: "100M" }

pub fn Setup.arguments(self) -> Text {
  var words = "--office {@office else peer_address("office")} --buffer buffer"
  words.add(" --allowance {@allowance} --timeout 10s")
  for feed in @feeds { words.add(" --feed {feed}") }
  for channel in @critical { words.add(" --critical {channel}") }
  for channel in @routine { words.add(" --routine {channel}") }
  if @feed_timeout is some(time) { words.add(" --feed-timeout {time}") }
  if @live is some(time) { words.add(" --live {time}") }
  words
}

// The fake office's address, with another scheme.
pub fn office_over(scheme: Str) -> Text { scheme + peer_address("office").trim_prefix("http") }

pub fn start_forwarder(setup: Setup = Setup {}) -> HostProcess { start_command(setup.arguments()) }

pub fn expect_refused(setup: Setup, complaint: Str, extra_words: Str = "") {
  run = run_command(setup.arguments() + extra_words)
  expect run.exit_code == 2 and run.stderr.contains(complaint)
}

pub fn stop(forwarding: HostProcess) {
  forwarding.signal(:term)
  expect forwarding.wait_for_exit(1s) == 0
  open_feeds()
}

// ## The feeds

// This also closes their connections to an earlier run, which would swallow the next line.
pub fn open_feeds() {
  listen_at("floor", 7001)
  listen_at("pumps", 7002)
}

pub fn emit(feed: Str, text: Str) { _ = write(feed, text, 100ms) }

pub fn line(channel: Str, n: Int) -> Text { "{second(n)} {channel} {n}\n" }

pub fn lines(channel: Str, count: Int) -> Text {
  List.filled_by(count, n => line(channel, n)).join("")
}

// Fifteen of these fill a segment.
pub fn bulky_lines(channel: Str, from: Int, to: Int) -> Text {
  List.filled_by(to - from, i => "{second(from + i)} {channel} {"v".repeat(1024)}\n").join("")
}

// The office answers a batch of this with its `refusal`, if it has one.
pub fn unusable_line(n: Int) -> Text { "{second(n)} depth 15\u{0}20\n" }

// ## The link

pub fn break_link() { set_peer("office", :status(503)) }

pub fn mend_link() { set_peer("office", :slow(700ms)) }

pub fn fail_an_alarm_as_batch_1() {
  break_link()
  emit("floor", line("alarm", 0))
  wait(2s)
}

// ## What the office has got

pub fn contents(batches: [Posted]) -> List<Text> {
  batches.flat_map(posted => posted.samples.map(sample => "{sample.channel} {sample.value}"))
}

pub fn counted(channel: Str, count: Int) -> List<Text> {
  List.filled_by(count, n => "{channel} {n}")
}

pub fn times_received(channel: Str) -> List<Moment> {
  Peers.samples().filter(sample => sample.channel == channel).map(sample => sample.time)
}

pub fn seconds(from: Int, to: Int) -> List<Moment> {
  List.filled_by(to - from, i => second(from + i))
}

pub fn incident_count(kind: Str) -> Int { Peers.incidents(kind).sum(incident => incident.count) }

// Brings the link back, and returns the incidents of batch 2 in the order of their feeds and kinds.
pub fn incidents_of_batch_2() -> List<Incident> {
  mend_link()
  expect becomes_true(65s, () => Peers.stored.size >= 2)
  expect contents(Peers.stored[..1]) == ["alarm 0"] and Peers.stored[1].batch == 2
  Peers.stored[1].incidents.sorted_by(entry => "{entry.feed else ""} {entry.kind}")
}

pub fn summary(incidents: [Incident]) -> List<Text> {
  incidents.map(entry => "{entry.count} {entry.kind} of {entry.feed else "no feed"}")
}

// The office has each of these samples exactly once, either as itself or inside a gap.
pub fn expect_accounted_for(channel: Str, emitted: [Moment]) {
  var known = times_received(channel)
  for gap in Peers.gaps().filter(each_gap => each_gap.channel == channel) {
    inside = emitted.filter(time => gap.from <= time <= gap.to)
    expect inside.size == gap.count and inside.first() == gap.from and inside.last() == gap.to
    known.extend(inside)
  }

  expect known.sorted() == emitted
}
