import clock { FakeRandom }
import io
import sim
import system { FakeDisk, FakeLog }
import tasks
import ./bad_files { BadFiles, Flaw }
import ./blind_disk { BlindDisk }
import ./fixtures { reading, rig_feeds, rig_marks, second }
import ./outbox { Batch }
import ./reports { FeedTrouble, Span }
import ./wire

// Where BadFiles is in front of this fake, FileInfo is the one port that still leads to it.
with Fs, Disk, FileInfo, FileControl = FakeDisk.new(),
  Log = FakeLog.new(),
  Random = FakeRandom.new()

const four_slots = 341_000

const files_when_empty =
  ["ledger", "spare", "spare-1", "spare-2", "spare-3", "spare-4"].map(name => "buffer/{name}")

fn open(allowed_bytes: Int = 10_000_000, live_for: Duration = 0s) -> Store {
  Store.open("buffer", allowed_bytes, rig_marks, rig_feeds, live_for)
}

fn readings(channel: Str, from: Int, to: Int) -> List<Sample> {
  List.filled_by(to - from, i => reading(channel, from + i))
}

fn Store.deliver_one(edit self) -> Batch? {
  numbered = @ledger.outbox.next_number
  while @can_fill_outbox() and @ledger.outbox.next_number == numbered { @fill_outbox() }
  batch = try @ledger.outbox.next_to_try(may_try_routine: true)
  @confirm(batch.number)
  batch
}

fn Store.deliver_all(edit self) -> List<Batch> {
  var delivered = List<Batch>()
  while @deliver_one() is some(batch) { delivered.push(batch) }
  delivered
}

fn samples_in(batches: [Batch]) -> List<Sample> {
  var all = List<Sample>()
  for batch in batches {
    if batch.contents is :samples(_, held) { all.extend(held) }
  }

  all
}

test "samples outlast a power cut, and leave in order with the critical ones first" {
  var before = open()
  for i in 0..20 {
    before.add(readings("depth", i * 100, i * 100 + 100) + [reading("alarm", i)])
  }

  _ = take before
  Disk.restart(each(0..3))

  var after = open()
  expect samples_in(after.deliver_all()) == readings("alarm", 0, 20) + readings("depth", 0, 2000)
  expect Fs.files.keys().sorted() == files_when_empty
}

test "an unconfirmed batch is the same after a restart, whatever has arrived since" {
  var before = open()
  before.add([reading("depth", 1)])
  before.fill_outbox()
  saved = copy before.ledger
  before.add([reading("depth", 2), reading("alarm", 3)])
  _ = take before

  var after = open()
  expect after.deliver_all().has(saved.outbox.batches[0])
}

test "a full segment is no larger than its limit" {
  sample = Sample {
    time: Moment.from_seconds(253_402_300_799),
    channel: "c".repeat(each(1, 64)),
    value: "v".repeat(each(1, 256, 1024)),
  }

  var store = open()
  store.add(List.filled(1000, sample))
  expect Fs.files.all(
    (path, contents) => path == "buffer/spare" or contents.size <= segments.max_bytes
  )
}

test "a segment that's damaged or missing is reported, and the rest are still sent" {
  var store = open()
  store.add([reading("alarm", 1), reading("depth", 2)])
  path = "buffer/critical-000000000000"
  if each(true, false) { Fs.files[path][5] ^= 1 } else { _ = Fs.files.swap_remove(path) }

  delivered = store.deliver_all()
  expect delivered[0].contents is :report(report) and report.incidents[:damaged_file].count == 1
  expect samples_in(delivered) == [reading("depth", 2)]
}

test "segments that go missing between runs are reported, wherever they were" {
  var before = open()
  before.add(bulky("depth", 0, 60))
  is_in_ledger = each(true, false)
  if is_in_ledger { before.note([], second(0)) }
  _ = take before

  // The ledger may not know of the newest one yet, and then `restarted` covers it.
  gone = each(0..if is_in_ledger { 3 } else { 2 })
  for number in gone..gone + 2 {
    _ = Fs.files.swap_remove("buffer/routine-00000000000{number}")
  }

  _ = open()  // The next start doesn't count them again.
  var after = open()
  delivered = after.deliver_all()
  expect delivered[0].contents is :report(report) and report.incidents[:damaged_file].count == 2
  expect samples_in(delivered) == bulky("depth", 0, gone * 15) + bulky("depth", gone * 15 + 30, 60)
}

test "a damaged ledger is refused, and without it the samples are sent as a new stream" {
  var before = open()
  before.add([reading("depth", 1)])
  _ = before.deliver_all()
  before.add([reading("depth", 2)])
  stream = copy before.stream
  _ = take before

  Fs.files["buffer/ledger"][5] ^= 1
  expect open() fails DamagedLedger(_)

  _ = Fs.files.swap_remove("buffer/ledger")
  var after = open()
  expect after.stream != stream
  expect samples_in(after.deliver_all()) == [reading("depth", 2)]
}

test "whichever files go between runs, the office hears of each loss, unless nothing is left" {
  var before = open()
  before.add(bulky("alarm", 0, 30) + bulky("depth", 30, 45))
  before.fill_outbox()
  _ = take before

  gone = Fs.files.keys().filter(_ => each(false, true))
  for path in gone { _ = Fs.files.swap_remove(path) }
  is_new = Fs.files.is_empty()
  lost_files = if gone.has("buffer/ledger") {
    Int(not is_new)
  } else {
    gone.count(path => not files_when_empty.has(path))
  }

  var after = open()
  expect after.ledger.report.incidents.get(:restarted)?.count == if is_new { none } else { 1 }
  expect damaged_files_in(after.deliver_all()) == lost_files
}

// ## Live samples and the backlog

test "a batch is live for as long as its newest sample is" {
  (waited, is_backlog) = each((2m - 1ms, false), (2m, true))
  var store = open(live_for: 2m)
  store.add([reading("depth", 1)])
  _ = tasks.sleep(10m)
  store.add([reading("depth", 2)])
  _ = tasks.sleep(waited)
  expect store.deliver_all() is [batch] and batch.is_backlog == is_backlog
}

test "a batch keeps its label, and whatever else an earlier run left is backlog" {
  var before = open(live_for: 2m)
  before.add([reading("alarm", 1)])
  before.fill_outbox()
  before.add([reading("alarm", 2)])
  _ = take before

  var after = open(live_for: forever)
  expect after.deliver_all() is [numbered, report, left]
    and not numbered.is_backlog
    and not report.is_backlog
    and left.is_backlog
}

// Depths 0 to 29 are two segments of backlog, and the next two segments are live.
fn open_with_both() -> Store {
  var store = open(live_for: 2m)
  store.add(bulky("depth", 0, 30))
  _ = tasks.sleep(10m)
  store.add(bulky("depth", 30, 60))
  store
}

test "a damaged segment takes nobody's turn, and holds up neither kind" {
  var store = open_with_both()
  store.add(bulky("alarm", 60, 105))
  for number in 0..2 { Fs.files["buffer/critical-00000000000{number}"][5] ^= 1 }

  delivered = store.deliver_all()
  expect delivered[0].contents is :report(report) and report.incidents[:damaged_file].count == 2
  expect samples_in(delivered[1..2]) == bulky("alarm", 90, 105)
  expect delivered[1..].map(batch => batch.is_backlog) == [false, true, false, true, false]
}

test "a segment that was sent early isn't missed at the next start, and one that was lost is" {
  var before = open_with_both()
  expect samples_in([before.deliver_one() else panic("one is live")]) == bulky("depth", 30, 45)
  _ = take before
  lost = each("nothing", "ledger", "routine-000000000001")
  _ = Fs.files.swap_remove("buffer/{lost}")

  var after = open()
  delivered = after.deliver_all()
  is_segment_lost = lost.starts_with("routine")
  expect damaged_files_in(delivered) == Int(lost != "nothing")
  expect samples_in(delivered)
    == bulky("depth", 0, if is_segment_lost { 15 } else { 30 }) + bulky("depth", 45, 60)
}

// Each read of the fake disk takes 2 ms.
test "a live alarm doesn't wait for a long search, in the backlog or in live routine samples" {
  is_live = each(true, false)
  var store = open(live_for: 2m)
  store.add([reading("alarm", 0)])
  _ = store.deliver_one()  // It's now the backlog's turn, and then that of routine samples.
  store.add(bulky("depth", 0, 15 * 400))
  if not is_live { _ = tasks.sleep(2m) }
  for number in 0..399 { Fs.files["buffer/routine-{number.zero_pad(12)}"] = [] }
  store.add([reading("alarm", 1)])

  store.fill_outbox()
  expect store.ledger.outbox.batches.is_empty() and store.can_fill_outbox()
  delivered = store.deliver_all()
  expect 0 < damaged_files_in(delivered[..1]) < 200 and damaged_files_in(delivered) == 399
  expect samples_in(delivered) == [reading("alarm", 1)] + bulky("depth", 15 * 399, 15 * 400)
}

test "live alarms go past a long search in older live alarms, and keep their order" {
  var store = open(live_for: 2m)
  store.add(bulky("alarm", 0, 15 * 403))
  for number in 0..400 {
    if number == 390 { continue }
    Fs.files["buffer/critical-{number.zero_pad(12)}"] = []
  }

  delivered = store.deliver_all()
  expect 0 < damaged_files_in(delivered[..1]) < 200 and damaged_files_in(delivered) == 399
  expect samples_in(delivered)
    == bulky("alarm", 15 * 400, 15 * 403) + bulky("alarm", 15 * 390, 15 * 391)
  expect delivered.all(batch => not batch.is_backlog)
}

fn damaged_files_in(batches: [Batch]) -> Int {
  batches.sum(batch => if batch.contents is :report(report) {
    report.incidents.get(:damaged_file)?.count else 0
  } else {
    0
  })
}

test "a link that comes and goes wastes no slot, and adds nothing to the ledger" {
  var store = open(live_for: 2m), added = bulky("depth", 0, 1), delivered = List<Batch>()
  store.add(added)
  for _ in 0..100 {
    for _ in 0..4 {
      more = bulky("depth", added.size, added.size + 13)
      store.add(more)
      added.append(more)
      _ = tasks.sleep(1m)
    }

    for _ in 0..2 {
      delivered.push(store.deliver_one() else panic("there's more"))
    }

    expect store.ledger.slots_used() == (added.size - samples_in(delivered).size).ceil_div(15)
    expect Fs.files["buffer/ledger"].size < 200
  }

  expect samples_in(delivered + store.deliver_all()).sorted_by(sample => sample.time) == added
}

// ## Running out of space

// Fifteen of these fill a segment.
fn bulky(channel: Str, from: Int, to: Int) -> List<Sample> {
  readings(channel, from, to).map(sample => Sample { ..sample, value: "v".repeat(1024) })
}

// Returns this many new samples of each channel, with later times than any in `added`, and records
// them there.
fn next_arrivals(edit added: List<Sample>, counts: [(Str, Int)]) -> List<Sample> {
  start = added.size
  for (channel, count) in counts { added.append(bulky(channel, added.size, added.size + count)) }
  copy added[start..]
}

fn gaps_in(batches: [Batch]) -> List<(Text, Span)> {
  var all = List<(Text, Span)>()
  for batch in batches {
    :report(report) = batch.contents else continue
    for gaps in report.withdrawn.map(withdrawal => copy withdrawal.gaps) + [copy report.gaps] {
      for channel, span in gaps.by_channel { all.push((channel, span)) }
    }
  }

  all
}

// Each sample was either delivered once or lies in one gap, and each gap's count and ends are
// exact.
fn expect_accounted_for(added: [Sample], delivered: [Batch]) {
  var times = samples_in(delivered).map(sample => sample.time)
  for (channel, span) in gaps_in(delivered) {
    inside =
      added.filter(sample => sample.channel == channel and span.from <= sample.time <= span.to)
    expect inside.size == span.count
    expect inside.first()?.time == span.from and inside.last()?.time == span.to
    times.extend(inside.map(sample => sample.time))
  }

  expect times.sorted() == added.map(sample => sample.time)
}

// Each sample was delivered once, is one of `lost`, or is counted in a gap that includes its time.
// This is for when live samples go early, since a gap's range may then include delivered ones.
fn expect_explained(added: [Sample], delivered: [Batch], lost: [Sample] = []) {
  known = (samples_in(delivered) + lost).map(sample => sample.time)
  expect Set.of(known).size == known.size
  for channel in ["depth", "alarm"] {
    gaps = gaps_in(delivered).filter(gap => gap.0 == channel).map(gap => gap.1)
    lacking = added.filter(sample => sample.channel == channel and not known.has(sample.time))
    expect gaps.sum(gap => gap.count) == lacking.size
    expect lacking.all(sample => gaps.any(gap => gap.from <= sample.time <= gap.to))
  }
}

fn bytes_on_disk() -> Int {
  FileInfo.files.values().sum(contents => contents.size.round_up(4096))
}

fn Store.has_routine_samples(self) -> Bool {
  @ledger.routine.size() > 0 or @ledger.outbox.batches.any(batch => batch.holds(:routine))
}

type Step = arrive(depth: Burst, pressure: Burst, alarm: Burst) | number | deliver | cut_power
type Burst = Int where 0 <= it <= 50
type Story = List<Step> where it.size <= 12

test "whatever happens, each sample is delivered or reported, within the allowance" (story: Story) {
  var store = open(four_slots), added = List<Sample>(), delivered = List<Batch>()
  for step in story {
    match step {
      :arrive(depth, pressure, alarm) => {
        counts: [(Str, Int)] = [("alarm", alarm), ("depth", depth), ("pressure", pressure)]
        alarms_lost = copy store.ledger.report.gaps.by_channel.get("alarm")
        store.add(next_arrivals(edit added, counts))
        if store.has_routine_samples() {
          expect store.ledger.report.gaps.by_channel.get("alarm") == alarms_lost
        }
      }
      :number => store.fill_outbox()
      :deliver => if store.deliver_one() is some(batch) { delivered.push(batch) }
      :cut_power => {
        _ = take store
        Disk.restart(added.size)
        store = open(four_slots)
      }
    }

    expect bytes_on_disk() <= four_slots
  }

  expect_accounted_for(added, delivered + store.deliver_all())
}

test "nothing is dropped until every slot is full, and then the oldest segment goes" {
  var store = open(four_slots)
  for sample in bulky("depth", 0, 60) { store.add([sample]) }
  expect store.ledger.report.is_empty()

  store.add(bulky("depth", 60, 61))
  delivered = store.deliver_all()
  expect gaps_in(delivered) == [("depth", Span { from: second(0), to: second(14), count: 15 })]
  expect samples_in(delivered) == bulky("depth", 15, 61)
}

test "a lower allowance takes effect at the start, and routine samples go first" {
  added = bulky("alarm", 0, 45) + bulky("depth", 45, 300)
  var before = open()
  before.add(added)
  _ = take before

  var after = open(four_slots)
  expect bytes_on_disk() <= four_slots
  delivered = after.deliver_all()
  expect samples_in(delivered) == bulky("alarm", 0, 45) + bulky("depth", 285, 300)
  expect_accounted_for(added, delivered)
}

fn Store.note_all_trouble(edit self, feed_names: Set<Text>) {
  for trouble in FeedTrouble.all {
    @note(feed_names.map(name => (Incident.of_feed(trouble, name), second(0), second(0))))
  }
}

test "a full buffer has room for the trouble of many feeds, even those of earlier runs" {
  allowed_bytes = 3 << 20
  for run in 0..4 {
    feed_names = Set.of(List.filled_by(100, n => "{"h".repeat(250)}-{run}:{n}"))
    var store = Store.open("buffer", allowed_bytes, rig_marks, feed_names, 0s)
    store.add(bulky("alarm", 0, 3000))
    store.note_all_trouble(feed_names)
    if run == 2 { store.fill_outbox() }
    store.note_all_trouble(feed_names)

    next_ledger = Fs.files["buffer/ledger"].size.round_up(4096)
    expect store.ledger.slots_used() == store.allowance.slots
    expect bytes_on_disk() + next_ledger <= allowed_bytes
  }
}

test "a restart with the same feeds, or fewer, drops nothing to make room for their trouble" {
  names = List.filled_by(100, n => "mudlog:{n}")
  var before = Store.open("buffer", 1 << 20, rig_marks, Set.of(names), 0s)
  added = bulky("depth", 0, 15 * before.allowance.slots)
  before.add(added)
  before.note_all_trouble(Set.of(names))
  _ = take before

  var after = Store.open("buffer", 1 << 20, rig_marks, Set.of(names[..each(1, 100)]), 0s)
  expect samples_in(after.deliver_all()) == added
}

test "a disk that's smaller than the allowance sheds routine samples first" {
  Fs.free_bytes = 300_000
  added = bulky("alarm", 0, 45) + bulky("depth", 45, 600)
  var store = open()
  for group in added.chunks(20) { store.add(group) }

  delivered = store.deliver_all()
  expect gaps_in(delivered).map(gap => copy gap.0) == ["depth"]
  expect_accounted_for(added, delivered)
}

test "when something else takes the last of the disk, alarms are still kept and sent" {
  added = bulky("depth", 0, 150) + bulky("alarm", 150, 200)
  var store = open()
  store.add(added[..150])
  Fs.free_bytes = 0
  store.add(added[150..])

  delivered = store.deliver_all()
  expect gaps_in(delivered).all(gap => gap.0 == "depth")
  expect_accounted_for(added, delivered)
}

// A store that's waiting for room fails when the time is up.
fn without_stalling(work: fn() fails io.Error) { tasks.limit_waits(1m, work) }

fn expect_only_depth_dropped(added: [Sample], take store: Store) {
  delivered = store.deliver_all()
  expect gaps_in(delivered).all(gap => gap.0 == "depth")
  expect_accounted_for(added, delivered)
}

test "alarms are kept when a disk that was already short at a restart is filled" {
  Fs.free_bytes = 1_000_000
  added = bulky("depth", 0, 900) + bulky("alarm", 900, 950)
  var before = open()
  before.add(added[..900])
  _ = take before

  var after = open()
  Fs.free_bytes = 0
  without_stalling(() => after.add(added[900..]))
  expect_only_depth_dropped(added, after)
}

test "alarms are kept while something else goes on taking whatever is free" {
  added = bulky("depth", 0, 900) + bulky("alarm", 900, 903)
  var store = open()
  store.add(added[..900])
  for alarm in added[900..] {
    Fs.free_bytes = 0
    without_stalling(() => store.add([alarm]))
  }

  expect_only_depth_dropped(added, store)
}

test "a quota that's smaller than the allowance sheds routine samples first" {
  Fs.free_bytes = 1_000_000
  added = bulky("depth", 0, 1200) + bulky("alarm", 1200, 1250)
  with Disk = BlindDisk { answer: :ok(1 << 40) } {
    var store = open()
    without_stalling(() => for group in added.chunks(50) { store.add(group) })
    expect_only_depth_dropped(added, store)
  }
}

test "a disk that runs out of files before bytes sheds routine samples first" {
  added = bulky("depth", 0, 300) + bulky("alarm", 300, 700)
  groups = added.chunks(each(7, 15, 100))
  with Disk = BlindDisk { answer: :ok(1 << 40), max_files: each(6..=16) } {
    var store = open()
    for group in groups {
      without_stalling(() => store.add(group))
      without_stalling(() => store.fill_outbox())
    }

    delivered = store.deliver_all()
    expect samples_in(delivered).all(sample => sample.channel == "alarm")
    expect samples_in(delivered).last() == added.last()
    expect_accounted_for(added, delivered)
  }
}

type Squeeze =
  | arrive(depth: Burst, alarm: Burst)
  | note
  | number
  | deliver
  | restart
  | take_the_rest

type Squeezes = List<Squeeze> where it.size <= 6

// The buffer starts with enough routine samples to give way each time that the rest is taken.
fn expect_to_outlast(squeezes: [Squeeze]) {
  Fs.free_bytes = 2_000_000
  var store = open(), added = bulky("depth", 0, 1800), delivered = List<Batch>()
  without_stalling(() => store.add(added))
  for squeeze in squeezes {
    dropped_before = copy store.ledger.report.gaps
    match squeeze {
      :arrive(depth, alarm) => {
        arrivals = next_arrivals(edit added, [("depth", depth), ("alarm", alarm)])
        without_stalling(() => store.add(arrivals))
      }
      :note => without_stalling(() => store.note([(:feed_lost, second(0), second(0))]))
      :number => without_stalling(() => store.fill_outbox())
      :deliver =>
        without_stalling(() => if store.deliver_one() is some(batch) { delivered.push(batch) })
      :restart => {
        _ = take store
        store = tasks.limit_waits(1m, () => open())
      }
      :take_the_rest => Fs.free_bytes = 0
    }

    // It gives up no more than it has to.
    if store.ledger.report.gaps != dropped_before and not store.ledger.report.is_empty() {
      expect Fs.free_bytes < store.allowance.spare_bytes + 3 * segments.max_bytes
    }
  }

  without_stalling(() => delivered.append(store.deliver_all()))
  expect gaps_in(delivered).all(gap => gap.0 == "depth")
  expect_accounted_for(added, delivered)
}

type FreeSpace = told | overstated | untold

test "however a disk runs short, routine samples give way and work goes on" (
  free_space: FreeSpace,
  squeezes: Squeezes,
) {
  set_time_limit(120s)
  match free_space {
    :told => expect_to_outlast(squeezes)
    :overstated => with Disk = BlindDisk { answer: :ok(1 << 40) } { expect_to_outlast(squeezes) }
    :untold => with Disk = BlindDisk { answer: :failed(:unsupported) } {
      expect_to_outlast(squeezes)
    }
  }
}

// ## A link that comes and goes

type LinkEvent =
  | arrive(depth: Burst, alarm: Burst)
  | wait(seconds: u8)
  | fail_to_send
  | deliver(count: Deliveries)
  | refuse_routine
  | cut_power

type Deliveries = Int where 1 <= it <= 4
type LinkEvents = List<LinkEvent> where it.size <= 25

// A sample that has no batch yet. It's live for two minutes after it was added, or until a restart.
data Unsent { sample: Sample, live_until: MonotonicTime }

fn Unsent.is_live(self) -> Bool { Clock.monotonic() < @live_until }

// Follows each sample, and knows nothing of segments but that fifteen samples fill one.
type Watcher { unsent: List<Unsent> = [], was_backlog: Bool? = none }

fn Watcher.expect_fair(edit self, batch: Batch, is_routine_held_up: Bool) {
  :samples(_, held) = batch.contents else return
  ready = @unsent.filter(next => next.sample.channel == "alarm" or not is_routine_held_up)
  peers = ready.filter(next => next.sample.channel == held[0].channel)
  at = peers.find_where(next => next.sample == held[0]) else panic("it's sent once, when it can be")
  taken = peers[at..at + held.size]
  expect taken.map(next => copy next.sample) == held
  expect batch.is_backlog == not taken.any(next => next.is_live())

  // The oldest of its kind goes first.
  expect if batch.is_backlog { at == 0 } else { not peers[..at].any(next => next.is_live()) }

  // Neither kind goes twice while the other could, though old samples may go in a live batch.
  if @was_backlog == batch.is_backlog {
    for channel in ["alarm", "depth"] {
      others =
        ready.filter(next => next.sample.channel == channel and next.is_live() == batch.is_backlog)
      expect others.size < if batch.is_backlog { 1 } else { 15 }
    }
  }

  @was_backlog = batch.is_backlog
  @unsent.retain(next => not held.has(next.sample))
}

// Returns the samples that were added, and the batches that were delivered.
fn live_through(
  events: [LinkEvent],
  allowed_bytes: Int,
  check: fn(Batch, Bool, edit Watcher),
) -> (List<Sample>, List<Batch>) {
  var store = open(allowed_bytes, live_for: 2m), watcher = Watcher {}
  var added = List<Sample>(), delivered = List<Batch>()
  for event in events {
    match event {
      :arrive(depth, alarm) => {
        arrivals = next_arrivals(edit added, [("depth", depth), ("alarm", alarm)])
        store.add(arrivals)
        live_until = Clock.monotonic() + 2m
        watcher.unsent.append(arrivals.map(sample => Unsent { sample, live_until }))
      }
      :wait(seconds) => _ = tasks.sleep(Duration.from_seconds(seconds))
      :cut_power => {
        _ = take store
        Disk.restart(added.size)
        store = open(allowed_bytes, live_for: 2m)
        for edit next in watcher.unsent { next.live_until = MonotonicTime.distant_past() }
      }
      else => for _ in 0..if event is :deliver(count) { count } else { 1 } {
        before = copy store.ledger.outbox
        store.fill_outbox()
        for batch in store.ledger.outbox.batches[before.batches.size..] {
          check(batch, before.has_routine_batch(), edit watcher)
        }

        for batch in copy store.ledger.outbox.batches {
          if event is :fail_to_send or (event is :refuse_routine and batch.holds(:routine)) {
            continue
          }

          store.confirm(batch.number)
          delivered.push(batch)
        }
      }
    }

    expect bytes_on_disk() <= allowed_bytes
  }

  delivered.append(store.deliver_all())
  expect damaged_files_in(delivered) == 0 and Fs.files.keys().sorted() == files_when_empty
  (added, delivered)
}

test "whatever the link does, each batch has the right label, and the kinds take turns" (
  events: LinkEvents,
) {
  set_time_limit(120s)
  (added, delivered) = live_through(events, 10_000_000, (batch, is_held_up, edit watcher) => {
    watcher.expect_fair(batch, is_held_up)
  })

  expect samples_in(delivered).sorted_by(sample => sample.time) == added
}

test "whatever the link does as room runs out, each sample arrives once or is in a gap" (
  events: LinkEvents,
) {
  set_time_limit(120s)
  (added, delivered) = live_through(events, four_slots + 80_000, (_, _, edit _) => {})
  expect_explained(added, delivered)
}

// ## Copies of the folder

// A copy may be taken while the forwarder runs. A clone is a copy that's restored on another rig.
type Mishap = alarm | depth | lose_reply | deliver | restart | back_up | restore(back: u8)
type Mishaps = List<Mishap> where it.size <= 30

// Posts the next batch to an office that keeps the first body for each stream and number.
fn Store.post_one(edit self, edit office: Map<(Text, Int), Text>) -> Batch? {
  @fill_outbox()
  batch = try @ledger.outbox.next_to_try(may_try_routine: true)
  body = wire.encode(batch)
  expect office.get_or_insert((copy batch.stream, batch.number), body) == body
  batch
}

test "however a folder is copied and restored, a stream and number have one body" (
  mishaps: Mishaps,
) {
  var store = open(), office = Map<(Text, Int), Text>()
  var backups: List<Map<Text, List<u8>>> = [copy Fs.files]
  for at, mishap in mishaps {
    match mishap {
      :alarm => store.add([reading("alarm", at)])
      :depth => store.add([reading("depth", at)])
      :lose_reply => _ = store.post_one(edit office)
      :deliver => if store.post_one(edit office) is some(batch) { store.confirm(batch.number) }
      :back_up => backups.push(copy Fs.files)
      :restart | :restore(_) => {
        _ = take store
        if mishap is :restore(back) { Fs.files = backups[Int(back) % backups.size] }
        store = open()
      }
    }
  }

  while store.post_one(edit office) is some(batch) { store.confirm(batch.number) }
}

// ## A disk that fails, and then works again

test "a disk that fails for a while costs none of the samples that were already on it" {
  var store = open()
  store.add(readings("alarm", 0, 100))
  Fs.failing_calls = List.filled(20, 0)
  store.add([reading("alarm", 100)])
  expect samples_in(store.deliver_all()).size == 101
}

// After `working` more calls, the disk fails `failing` calls in a row.
data Spell { working: Calls, failing: Calls }

const max_calls = 400

type Calls = Int where 0 <= it <= max_calls

// Five spells could each hit one file's read and nothing else, which is what a bad sector does.
type Spells = List<Spell> where it.size <= 4

// A start gives up on a disk that fails, so this starts again.
fn open_at_last() -> Store {
  loop {
    return open(four_slots) catch io.Error(_) { continue }
  }
}

// This reads the ledger, and reads segments to top one up, to drop one and to send them.
fn delivered_despite(spells: [Spell]) -> List<Batch> {
  var before = open(four_slots)
  before.add(bulky("alarm", 0, 20) + bulky("depth", 20, 50))
  _ = take before

  for spell in spells {
    Fs.failing_calls.extend(List.filled_by(spell.failing, i => if i == 0 {
      spell.working
    } else {
      0
    }))
  }

  var store = open_at_last()
  store.add(bulky("alarm", 50, 65))
  store.deliver_all()
}

fn expect_no_harm_from(spells: [Spell]) {
  delivered = delivered_despite(spells)
  expect samples_in(delivered)
    == bulky("alarm", 0, 20) + bulky("alarm", 50, 65) + bulky("depth", 35, 50)
  expect gaps_in(delivered) == [("depth", Span { from: second(20), to: second(34), count: 15 })]
  for batch in delivered {
    if batch.contents is :report(report) { expect not report.incidents.has(:damaged_file) }
  }
}

test "a long spell of failure changes nothing that's sent, at whichever call it begins" {
  working = each(0..=max_calls)
  expect_no_harm_from([Spell { working, failing: 40 }])
  if working == max_calls { expect Fs.failing_calls.size == 40 }  // No call was left untried.
}

test "a disk that comes and goes changes nothing that's sent" (spells: Spells) {
  expect_no_harm_from(spells)
}

// ## Files that go bad

type Ordeal =
  | arrive(depth: Burst, alarm: Burst)
  | spoil(from_newest: u8, Flaw)
  | wreck(from_newest: u8, count: Deliveries, is_deleted: Bool)
  | mend_and_restart  // The files that can be read can be removed again.
  | wait
  | number
  | deliver(count: Deliveries)
  | cut_power

type Ordeals = List<Ordeal> where it.size <= 16

// What has been done to the files, and so what the office has to get.
type Harm { touched: List<Text> = [], lost: List<Sample> = [], lost_files: Int = 0 }

// The segments' files that nothing has been done to, from one of them on.
fn Harm.sound_files(self, from_newest: Int) -> List<Text> {
  names = FileInfo.files.keys().map(path => copy path.trim_prefix("buffer/")).sorted()
  sound = names.filter(name => segments.from_name(name) is not none and not @touched.has(name))
  if sound.is_empty() { sound } else { copy sound[sound.size - 1 - from_newest % sound.size..] }
}

fn Harm.lose(edit self, name: Str) {
  saved = FileInfo.files["buffer/{name}"]
  @lost.append(bytes.try_decode<List<Sample>>(saved[..saved.size - 4]) else panic("it's sound"))
  @lost_files += 1
}

// Returns the name of the file that's to have the flaw, if any is still sound.
fn Harm.spoil(edit self, from_newest: Int, flaw: Flaw) -> Text? {
  name = copy try @sound_files(from_newest).first()
  if not flaw.can_read { @lose(name) }
  @touched.push(name)
  name
}

fn Harm.wreck(edit self, from_newest: Int, count: Int, is_deleted: Bool) {
  for name in @sound_files(from_newest).first_items(count) {
    @lose(name)
    if is_deleted { io.remove("buffer/{name}") } else { io.save("buffer/{name}", "junk") }
    @touched.push(name)
  }
}

// It starts with a backlog of each priority, so that live segments go ahead of older ones.
fn expect_to_endure(ordeals: [Ordeal], allowed_bytes: Int) {
  with Fs, Disk, FileControl = BadFiles {} {
    var store = open(allowed_bytes, live_for: 2m), harm = Harm {}, delivered = List<Batch>()
    var added = bulky("depth", 0, 45) + bulky("alarm", 45, 90)
    store.add(added)
    _ = tasks.sleep(2m)
    for ordeal in ordeals + [Ordeal.deliver(4), Ordeal.cut_power] {
      match ordeal {
        :arrive(depth, alarm) => {
          arrivals = next_arrivals(edit added, [("depth", depth), ("alarm", alarm)])
          without_stalling(() => store.add(arrivals))
        }
        :spoil(from_newest, flaw) => if harm.spoil(from_newest, flaw) is some(name) {
          Fs.flaws[name] = flaw
        }
        :wreck(from_newest, count, is_deleted) => {
          // Until the ledger knows of a segment, only `restarted` would cover its loss.
          store.note([], Clock.now())
          harm.wreck(from_newest, count, is_deleted)
        }
        :wait => _ = tasks.sleep(2m)
        :number => without_stalling(() => store.fill_outbox())
        :deliver(count) => without_stalling(
          () => for _ in 0..count {
            if store.deliver_one() is some(batch) { delivered.push(batch) }
          }
        )
        :cut_power | :mend_and_restart => {
          if ordeal is :mend_and_restart { Fs.flaws.retain((_, flaw) => not flaw.can_read) }
          _ = take store
          FileInfo.restart(added.size)
          store = tasks.limit_waits(1m, () => open(allowed_bytes, 2m))
        }
      }

      expect bytes_on_disk() <= allowed_bytes + Fs.flaws.size * segments.max_bytes
    }

    without_stalling(() => delivered.append(store.deliver_all()))
    expect damaged_files_in(delivered) == harm.lost_files
    expect_explained(added, delivered, harm.lost)
    expect FileInfo.files.size == files_when_empty.size + Fs.flaws.size
  }
}

test "whichever files go bad, work goes on, and each sample arrives once or is explained" (
  ordeals: Ordeals,
  is_room_short: Bool,
) {
  set_time_limit(120s)
  expect_to_endure(ordeals, if is_room_short { four_slots + 80_000 } else { 10_000_000 })
}

// The first segment is backlog, and the rest are live, and can't be removed.
fn open_with_stuck(count: Int) -> (Store, BadFiles) {
  var store = open(live_for: 2m), bad = BadFiles {}
  store.add(bulky("depth", 0, 15))
  _ = tasks.sleep(2m)
  store.add(bulky("depth", 15, 15 + 15 * count))
  for number in 1..=count {
    bad.flaws[segments.name(Segment { priority: :routine, number })] = :stays
  }

  (store, bad)
}

test "sixteen files that can't be removed hold up neither this run nor the next" {
  sim.set_max_delay(0ms)  // Then only a pause takes any time.
  (opened, bad) = open_with_stuck(16)
  with Fs, Disk, FileControl = take bad {
    var before = opened
    delivered = tasks.limit_waits(1ms, () => before.deliver_all())
    expect samples_in(delivered).sorted_by(sample => sample.time) == bulky("depth", 0, 255)
    _ = take before

    var after = tasks.limit_waits(1ms, () => open())
    expect samples_in(after.deliver_all()).is_empty()
  }
}

test "with seventeen stuck files, work waits until any one has gone, and nothing is sent twice" {
  (opened, spoiled) = open_with_stuck(17)
  var before = opened, bad = spoiled, delivered = List<Batch>()
  with Fs, Disk, FileControl = copy bad {
    for _ in 0..17 {
      delivered.push(before.deliver_one() else panic("there are eighteen"))
    }

    expect without_stalling(() => before.fill_outbox()) fails io.Error { .. }
    _ = take before
    expect tasks.limit_waits(1m, () => open()) fails io.Error { .. }
  }

  _ = bad.flaws.swap_remove(segments.name(Segment { priority: :routine, number: each(1, 9, 17) }))
  with Fs, Disk, FileControl = take bad {
    var after = open()
    delivered.append(after.deliver_all())
  }

  expect samples_in(delivered).sorted_by(sample => sample.time) == bulky("depth", 0, 270)
}

test "a segment that's denied, or has become a folder, is damaged, but a denied ledger isn't" {
  var store = open()
  store.add(bulky("depth", 0, 45))
  Fs.denied = ["buffer/routine-000000000000"]
  _ = Fs.files.swap_remove("buffer/routine-000000000001")
  Fs.files["buffer/routine-000000000001/junk"] = []
  delivered = tasks.limit_waits(1m, () => store.deliver_all())
  expect damaged_files_in(delivered) == 2 and samples_in(delivered) == bulky("depth", 30, 45)

  _ = take store
  Fs.denied.push("buffer/ledger")
  expect tasks.limit_waits(1m, () => open()) fails io.Error { reason: :denied, .. }
}

// ## Kills and power cuts

const max_changes = 20

// Returns the disk as a kill would leave it, after that many of the changes that `work` makes, or
// else at its end.
fn killed_after(changes: Int, work: fn()) -> FakeDisk {
  before = Fs.changes_tried
  Fs.snapshot_at = changes
  work()
  expect Fs.changes_tried - before <= max_changes  // Otherwise some kills wouldn't be tried.
  Fs.at_snapshot()
}

// The different disks that a power cut could leave of this one.
fn after_power_cuts(disk: FakeDisk) -> List<FakeDisk> {
  var outcomes = List<FakeDisk>()
  for seed in 0..24 {
    var cut = disk.at_snapshot()
    cut.restart(seed)

    // Most seeds lose the same changes as another.
    if not outcomes.any(outcome => outcome.files == cut.files) { outcomes.push(cut) }
  }

  outcomes
}

// With 55 samples buffered and every slot in use, this tops up a segment, drops the oldest one that
// isn't a batch, and starts another.
fn killed_while_adding(changes: Int) -> FakeDisk {
  var store = open(four_slots)
  store.add(bulky("depth", 0, 55))
  store.fill_outbox()
  killed_after(changes, () => store.add(bulky("depth", 55, 61)))
}

test "a save keeps within the allowance, and what a kill leaves of it is cleared at the next start" {
  with Fs, Disk, FileInfo, FileControl = killed_while_adding(each(0..=max_changes)) {
    expect bytes_on_disk() <= four_slots
    var store = open(four_slots)
    _ = store.deliver_all()
    expect Fs.files.keys().sorted() == files_when_empty
  }
}

// The save that was killed may or may not have taken its samples.
fn expect_first_55_kept() {
  var store = open(four_slots)
  delivered = store.deliver_all()
  for batch in delivered {
    if batch.contents is :report(report) { expect not report.incidents.has(:damaged_file) }
  }

  newest = samples_in(delivered).last()?.time else panic("the buffer wasn't empty")
  expect newest >= second(54)
  expect_accounted_for(bulky("depth", 0, 61).filter(sample => sample.time <= newest), delivered)
}

test "a kill, and then a power cut during the next start, lose nothing that was buffered" {
  set_time_limit(120s)
  with Fs, Disk, FileInfo, FileControl = killed_while_adding(each(0..=max_changes)) {
    starting = killed_after(each(0..=max_changes), () => { _ = open(four_slots) })
    for cut in take after_power_cuts(starting) {
      with Fs, Disk, FileInfo, FileControl = take cut { expect_first_55_kept() }
    }
  }
}

// The first live segment has been delivered, and this numbers the second. Both go ahead of depths
// 15 to 29.
fn killed_while_sending_early(changes: Int) -> FakeDisk {
  var store = open_with_both()
  for _ in 0..2 { _ = store.deliver_one() }
  killed_after(changes, () => store.fill_outbox())
}

test "a kill and a power cut neither repeat nor lose a segment that's going ahead of older ones" {
  set_time_limit(120s)
  with Fs, Disk, FileInfo, FileControl = killed_while_sending_early(each(0..=max_changes)) {
    starting = killed_after(each(0..=max_changes), () => { _ = open() })
    for cut in take after_power_cuts(starting) {
      with Fs, Disk, FileInfo, FileControl = take cut {
        var store = open()
        delivered = store.deliver_all()
        expect samples_in(delivered).sorted_by(sample => sample.time)
          == bulky("depth", 15, 30) + bulky("depth", 45, 60)
        expect damaged_files_in(delivered) == 0 and Fs.files.keys().sorted() == files_when_empty
      }
    }
  }
}

// Depths 30 to 74 are three live segments, behind the backlog. Each has gone bad in its own way.
fn killed_while_skipping(changes: Int) -> FakeDisk {
  var store = open_with_both()
  store.add(bulky("depth", 60, 90))
  store.note([], second(0))
  io.save("buffer/routine-000000000002", "junk")
  io.remove("buffer/routine-000000000003")
  io.save("buffer/routine-000000000004", "")
  killed_after(changes, () => store.fill_outbox())
}

test "a damaged segment is counted once, wherever a kill or a power cut comes" {
  set_time_limit(120s)
  with Fs, Disk, FileInfo, FileControl = killed_while_skipping(each(0..=max_changes)) {
    if each(true, false) { Disk.restart(each(0..12)) }
    var store = open()
    delivered = store.deliver_all()
    expect samples_in(delivered).sorted_by(sample => sample.time)
      == bulky("depth", 0, 30) + bulky("depth", 75, 90)
    expect damaged_files_in(delivered) == 3 and Fs.files.keys().sorted() == files_when_empty
  }
}

test "a start that has to drop segments doesn't send an early one again" {
  with Fs, Disk, FileInfo, FileControl = {
    var store = open(live_for: 2m)
    store.add(bulky("depth", 0, 90))
    _ = tasks.sleep(10m)
    store.add(bulky("depth", 90, 120))
    killed_after(each(0..=max_changes), () => store.fill_outbox())
  } {
    _ = open(four_slots)
    var store = open(four_slots)
    delivered = store.deliver_all()
    expect samples_in(delivered).size + gaps_in(delivered).sum(gap => gap.1.count) == 120
  }
}
