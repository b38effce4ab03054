// Live samples and the backlog take turns when the link returns.
import json
import server/scenarios {
  FakeResponse, HostProcess, Peers, becomes_true, checkpoint, move_clock, power_loss, set_peer,
  wait,
}
import ../fake_office { FakeOffice, Posted }
import ../fixtures { second }
import ../main { on_rig }
import ../samples { Priority }
import ./rig {
  Setup, break_link, bulky_lines, contents, counted, emit, incident_count, line, lines, mend_link,
  open_feeds, roomy, seconds, start_forwarder, stop, times_received, unusable_line,
}

with scenarios
with Peers = FakeOffice {}

// An alarm and a depth are read as the link returns, ten minutes behind 10,000 other samples.
fn catch_up_after_burst(live: Duration? = none, has_wrong_dates: Bool = false) {
  (old_year, new_year) = if has_wrong_dates { ("2030-", "2020-") } else { ("2027-", "2027-") }
  break_link()
  since = checkpoint()
  _ = start_forwarder(Setup { ..roomy, live })
  emit("floor", (lines("gas", 5000) + lines("depth", 5000)).replace("2027-", old_year))
  wait(5m)
  if has_wrong_dates { move_clock(0s - 1h) }
  wait(5m)
  emit("floor", "{second(0)} alarm H2S high\n{second(0)} depth 1520.4\n".replace("2027-", new_year))
  mend_link()
  wait(80s)

  first = Peers.stored[0]
  expect first.batch == 1 and first.samples[0].channel == "gas"
  expect Peers.bodies[(copy first.stream, 1)] == since.outgoing_calls("POST")[0].body
}

test "with --live 0s, everything is backlog, and goes by its priority and age" {
  on_rig(() => {
    catch_up_after_burst(live: 0s)
    expect contents(Peers.stored)
      == counted("gas", 5000) + ["alarm H2S high"] + counted("depth", 5000) + ["depth 1520.4"]
    expect Peers.stored.all(posted => posted.backlog == true)
  })
}

test "the present takes turns with the backlog, whatever the lines and the clock say" {
  has_wrong_dates = each(false, true)
  on_rig(() => {
    catch_up_after_burst(has_wrong_dates: has_wrong_dates)
    [first, alarm, depth] =
      Peers.stored.filter(posted => posted.backlog is none) else panic("three batches are live")
    expect alarm.batch == 3 and contents([alarm]).last() == "alarm H2S high"
    expect depth.batch == 5 and contents([depth]).last() == "depth 1520.4"

    // Older samples may go along in a live batch.
    backlog = Peers.stored.filter(posted => posted.backlog == true)
    expect contents([first])
        + contents(backlog).filter(text => text.starts_with("gas"))
        + contents([alarm])
      == counted("gas", 5000) + ["alarm H2S high"]
    expect contents(backlog).filter(text => text.starts_with("depth")) + contents([depth])
      == counted("depth", 5000) + ["depth 1520.4"]
    expect backlog.map(posted => posted.samples[0].channel == "depth").is_sorted()
  })
}

// Leaves a depth as batch 1, which has failed, behind 50,000 old gas samples and ahead of a live
// depth. Returns within 10 s of the first receipt.
fn return_to_failed_depth(first_line: Str, has_restart: Bool) {
  break_link()
  since = checkpoint()
  first = start_forwarder(roomy)
  emit("floor", first_line)
  wait(3s)
  emit("floor", lines("gas", 50_000))
  wait(10m)
  if has_restart {
    stop(first)
    _ = start_forwarder(roomy)
  }

  emit("floor", line("depth", 2))
  mend_link()
  expect becomes_true(61s, () => not Peers.stored.is_empty())
  wait(9s)

  first_try = copy since.outgoing_calls("POST")[0].body
  expect Peers.bodies[(json.decode<Posted>(first_try).stream, 1)] == first_try
}

test "a failed routine batch, and the live samples behind it, don't wait for the critical backlog" {
  set_time_limit(120s)
  has_restart = each(false, true)
  on_rig(() => {
    return_to_failed_depth(line("depth", 1), has_restart)
    expect times_received("depth") == seconds(1, 3) and times_received("gas").size < 10_000

    // It follows the critical batch that had failed, and after a restart, the report's round.
    expect Peers.stored[if has_restart { 3 } else { 1 }].batch == 1
  })
}

test "while a routine batch is refused, the critical backlog arrives and no other depth is posted" {
  set_time_limit(120s)
  on_rig(() => {
    Peers.refusal = FakeResponse { status: 422 }
    return_to_failed_depth(unusable_line(1), has_restart: false)
    wait(5m)
    expect contents(Peers.stored) == counted("gas", 50_000)
    expect Peers.bodies.count((_, body) => body.contains("depth")) == 1
  })
}

// How often the log has said that it's catching up, and that it has caught up.
fn progress_lines(forwarding: HostProcess) -> (Int, Int) {
  log = forwarding.stderr()
  (log.count("catching up on the backlog"), log.count("no backlog is left"))
}

// The first fifteen of these alarms are a live batch, and the rest become backlog.
fn return_to_old_alarms(count: Int) {
  break_link()
  emit("pumps", bulky_lines("alarm", 0, count))
  wait(10m)
  had = Peers.stored.size
  set_peer("office", :slow(4s))
  expect becomes_true(65s, () => Peers.stored.size > had)
  wait(1s)
}

test "the log tells of each catch-up that takes more than one batch, unless nothing is ever live" {
  (live, each_time): (Duration?, Int) = each((none, 1), (0s, 0))
  on_rig(() => {
    forwarding = start_forwarder(Setup { ..roomy, live })
    return_to_old_alarms(30)
    wait(10s)
    for done in [0, each_time] {
      return_to_old_alarms(60)
      for expected in [(0, 0), (each_time, 0), (each_time, 0), (each_time, each_time)] {
        expect progress_lines(forwarding) == (done + expected.0, done + expected.1)
        wait(4s)
      }
    }
  })
}

test "the catch-up isn't over while the office refuses a batch of it" {
  on_rig(() => {
    Peers.refusal = FakeResponse { status: 422 }
    forwarding = start_forwarder(roomy)
    break_link()
    emit("pumps", bulky_lines("alarm", 0, 45) + unusable_line(0))
    wait(10m)
    mend_link()
    wait(2m)
    emit("pumps", line("alarm", 45))
    wait(3s)
    expect times_received("alarm") == seconds(0, 46) and progress_lines(forwarding) == (1, 0)

    Peers.refusal = none
    wait(62s)
    expect progress_lines(forwarding) == (1, 1)
  })
}

// ## A busy rig, after an hour's outage

// Forty channels that each send a sample a second, dated when it's sent. Its value counts the
// seconds.
type BusyRig { forwarding: HostProcess, sent_at: List<Moment> = [] }

const busy_critical: List<Text> = ["ch10", "ch11", "ch12", "ch13"]
const busy = Setup { ..roomy, critical: roomy.critical + busy_critical }

fn BusyRig.send_samples(edit self) {
  (now, value) = (Clock.now(), @sent_at.size.zero_pad(16))
  emit("floor", List.filled_by(40, i => "{now} ch{10 + i} {value}\n").join(""))
  @sent_at.push(now)
}

fn BusyRig.run_for(edit self, time: Duration) {
  for _ in 0..time.seconds() {
    next = Clock.now() + 1s
    @send_samples()
    wait(next - Clock.now())
  }
}

// Returns at the first receipt after an hour without a link.
fn BusyRig.after_outage() -> BusyRig {
  break_link()
  var rig = BusyRig { forwarding: start_forwarder(busy) }
  rig.run_for(1h)
  Peers.receipt_delay = 700ms
  set_peer("office", :ok)
  while Peers.stored.is_empty() { rig.run_for(1s) }
  rig
}

// The longest that any of these samples took from being sent to its receipt.
fn longest_wait(priority: Priority, sent_from: Moment) -> Duration {
  var longest = 0s
  for at, posted in Peers.stored {
    for sample in posted.samples {
      if sample.time >= sent_from and busy_critical.has(sample.channel) == (priority is :critical) {
        longest = max(longest, Peers.stored_at[at] + Peers.receipt_delay - sample.time)
      }
    }
  }

  longest
}

// Nothing arrived twice, and all forty samples of each second did, unless `may_be_lost` has it.
fn BusyRig.expect_all_arrived(self, may_be_lost: [Int] = []) {
  var copies = List.filled(@sent_at.size * 40, 0)
  for posted in Peers.stored {
    for sample in posted.samples {
      (some(n), some(channel)) =
        (sample.value.to_int(), sample.channel[2..].to_int()) else panic("both are numbers")
      copies[n * 40 + channel - 10] += 1
    }
  }

  for at, count in copies {
    expect count == 1 or (count == 0 and may_be_lost.has(at / 40))
  }

  expect Peers.gaps().is_empty() and incident_count("damaged_file") == 0
}

test "after an hour's outage, the present arrives in seconds and the past in minutes" {
  set_time_limit(120s)
  on_rig(() => {
    var rig = BusyRig.after_outage()
    returned = Peers.stored_at[0]
    rig.run_for(11m)
    wait(5s)

    rig.expect_all_arrived()
    expect longest_wait(:critical, returned) <= 10s and longest_wait(:routine, returned + 1m) <= 15s
    for at, posted in Peers.stored {
      if posted.samples[0].time < returned { expect Peers.stored_at[at] <= returned + 10m }
    }

    expect progress_lines(rig.forwarding) == (1, 1)
  })
}

test "a power cut in a catch-up repeats the batch that was on its way, and no sample" {
  set_time_limit(120s)
  on_rig(() => {
    var rig = BusyRig.after_outage()
    rig.run_for(2m)
    had = Peers.stored.size
    while not Peers.stored[had..].any(posted => posted.backlog == true) { wait(100ms) }
    unconfirmed = copy Peers.stored[Peers.stored.size - 1]
    power_loss()
    open_feeds()

    (since, started, unsaved) = (checkpoint(), Clock.now(), rig.sent_at.size - 1)
    rig.forwarding = start_forwarder(busy)
    rig.run_for(9m)
    wait(5s)

    body = copy Peers.bodies[(copy unconfirmed.stream, unconfirmed.batch)]
    expect since.outgoing_calls("POST").count(call => call.body == body) == 1
    expect longest_wait(:critical, started) <= 10s
    rig.expect_all_arrived(may_be_lost: [unsaved])
  })
}
