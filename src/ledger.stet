// The buffer's bookkeeping, and its two decisions: what to send next, and what to drop next.
//
// Samples wait in segments, which are files of one priority each. The ledger only numbers them, and
// its caller reads one when the ledger needs its samples.
import bytes { Bytes }
import ./ledger_v1 { LedgerV1 }
import ./outbox { Outbox }
import ./reports { Gaps, Incident, Report, Withdrawal }
import ./samples { Marks, Priority, Sample }
import ./waiting { Extent, Kind, Waiting }

pub data Segment { priority: Priority, number: Int }

pub type Ledger {
  pub readonly outbox: Outbox,
  pub readonly routine: Waiting,
  pub readonly critical: Waiting,
  // What has gone missing since the last report was put in the outbox.
  pub readonly report: Report = Report {},
  // Live samples and the backlog take turns at the next new batch of samples.
  pub readonly is_backlog_turn: Bool = false,
  // Whether the last batch of each kind took all of that kind's critical samples.
  has_live_critical_caught_up: Bool = false,
  has_critical_backlog_caught_up: Bool = false,
  // The feeds were being read until this time, and all that was read before it has been saved.
  pub readonly read_until: Moment? = none,
  // Segments that have been let go, and whose files can't be removed. Without this list, the next
  // start would take one that went early for a waiting one.
  pub readonly stuck: List<Segment> = [],
}
  claim every method { @outbox.continues(old @outbox) }
  claim every method {
    if (old self).is_compact() { @is_compact() }
  }
  // Samples and gaps leave only by the methods that account for them.
  claim every pub method except [seal, write_off, drop_next] {
    every segment: Segment {
      if (old self).is_waiting(segment) { @is_waiting(segment) }
    }
      and identical(@report.gaps, old @report.gaps)
      and identical(@report.withdrawn, old @report.withdrawn)
  }
  claim every pub method except [seal, drop_next, confirm] { identical(@outbox, old @outbox) }
  claim every pub method except [seal, bypass_damage] { @is_backlog_turn == old @is_backlog_turn }
  claim every pub method except [bypass_damage] {
    @critical.past_damage == old @critical.past_damage
  }
  claim @routine.past_damage == 0

// The allowance relies on this to keep room for the ledger. It holds one routine batch or its
// withdrawal, one critical batch and one numbered report at most, and that has one withdrawal.
pub spec fn Ledger.is_compact(self) -> Bool {
  batches = @outbox.batches
  batches.count(batch => batch.contents is :samples(:routine, _)) + @report.withdrawn.size <= 1
    and batches.count(batch => batch.contents is :samples(:critical, _)) <= 1
    and batches.count(batch => batch.contents is :report(_)) <= 1
    and every batch in batches {
      if batch.contents is :report(sent) { sent.withdrawn.size <= 1 }
    }
}

pub spec fn Ledger.is_waiting(self, segment: Segment) -> Bool {
  if segment.priority is :routine {
    @routine.has(segment.number)
  } else {
    @critical.has(segment.number)
  }
}

spec fn Ledger.is_of(self, kind: Kind, segment: Segment, now: MonotonicTime) -> Bool {
  if segment.priority is :routine {
    @routine.has_of(kind, segment.number, now)
  } else {
    @critical.has_of(kind, segment.number, now)
  }
}

spec fn Ledger.can_send(self, kind: Kind, now: MonotonicTime) -> Bool {
  any segment: Segment {
    @is_of(kind, segment, now) and (segment.priority is :critical or not @has_routine_batch())
  }
}

// The same segments wait as in `earlier`, apart from `gone`, which was one of them.
spec fn Ledger.has_let_go_of(self, earlier: Ledger, gone: Segment?) -> Bool {
  (if gone is some(segment) { earlier.is_waiting(segment) } else { true })
    and every segment: Segment {
      @is_waiting(segment) == (earlier.is_waiting(segment) and segment != gone)
    }
}

pub fn Ledger.new() -> Ledger {
  claim result.is_compact()

  Ledger { outbox: Outbox.new(), routine: Waiting.new(), critical: Waiting.new() }
}

pub fn Ledger.waiting(self, priority: Priority) -> read Waiting {
  match priority {
    :routine => @routine
    :critical => @critical
  }
}

// The segment to write next.
pub fn Ledger.new_segment(self, priority: Priority) -> Segment {
  Segment { priority, number: @waiting(priority).end }
}

// Records that `new_segment` has been written.
pub fn Ledger.add_segment(edit self, priority: Priority, live_until: MonotonicTime) {
  claim @is_waiting((old self).new_segment(priority))

  edit queue = if priority is :routine { @routine } else { @critical }
  queue.add(live_until)
}

// Records that samples have been added to this priority's unfinished segment.
pub fn Ledger.top_up(edit self, priority: Priority, live_until: MonotonicTime) {
  edit queue = if priority is :routine { @routine } else { @critical }
  queue.top_up(live_until)
}

fn Ledger.oldest(self, priority: Priority) -> Segment? {
  Segment { priority, number: try @waiting(priority).oldest() }
}

fn Ledger.oldest_of(self, priority: Priority, kind: Kind, now: MonotonicTime) -> Segment? {
  Segment { priority, number: try @waiting(priority).oldest_of(kind, now) }
}

fn Ledger.remove(edit self, segment: Segment) {
  proved require @is_waiting(segment)

  edit queue = if segment.priority is :routine { @routine } else { @critical }
  queue.remove(segment.number)
}

pub fn Ledger.note(edit self, incident: Incident, from: Moment, to: Moment, count: Int = 1) {
  @report.note(incident, from, to, count)
}

pub fn Ledger.set_read_until(edit self, time: Moment) { @read_until = time }

pub fn Ledger.note_restart(edit self, now: Moment) {
  // The incident covers all the time off.
  claim @report.incidents.get(:restarted) is some(off)
    and off.from <= now <= off.to
    and if old @read_until is some(stopped) { off.from <= stopped }

  @note(:restarted, min(@read_until else now, now), now)
}

// ## Damaged segments
//
// src/damage.stet finds them, and is the only caller of these two.

// Lets go of the segments from `first` to the one numbered `last`, which couldn't be read. They're
// counted in the same step, so that no saved ledger has one without the other. They make no batch,
// so they take no turn. Returns how many were waiting.
pub fn Ledger.write_off(edit self, first: Segment, last: Int, now: Moment) -> Int {
  proved require @is_waiting(first) and first.number <= last < @waiting(first.priority).end
  claim every segment: Segment {
    @is_waiting(segment)
      == ((old self).is_waiting(segment)
        and not (segment.priority == first.priority and first.number <= segment.number <= last))
  }

  claim result > 0 and result == (old self).slots_held() - @slots_held()
  claim @report.incidents.get(:damaged_file)?.count
    == ((old @report).incidents.get(:damaged_file)?.count else 0) + result
  claim identical(@report, Report { ..old @report, incidents: @report.incidents })

  edit queue = if first.priority is :routine { @routine } else { @critical }
  had = queue.size()
  queue.remove_range(first.number, last)
  count = had - queue.size()
  @note(:damaged_file, now, now, count)
  count
}

// For when `next_to_send` is behind too many damaged segments to wait for. Live samples go next in
// place of backlog, and critical ones in place of routine. If `last_damaged` numbers a critical
// segment, the live ones after it go ahead of those up to it.
pub fn Ledger.bypass_damage(edit self, now: MonotonicTime, last_damaged: Int?) {
  claim old @is_backlog_turn or not @is_backlog_turn
  claim @critical.past_damage
    == if last_damaged is some(number) { number + 1 } else { old @critical.past_damage }

  match @kind_to_send(now) {
    :live => @has_live_critical_caught_up = false
    :backlog => (@is_backlog_turn, @has_critical_backlog_caught_up) = (false, false)
  }

  if last_damaged is some(number) { @critical.bypass_damage(number) }
}

// ## Files that can't be removed

pub fn Ledger.add_stuck(edit self, segment: Segment) { @stuck.push(segment) }

// Records that the segment's file has gone at last.
pub fn Ledger.forget_stuck(edit self, segment: Segment) {
  _ = @stuck.remove(@stuck.find(segment) else panic("only a stuck segment is forgotten"))
}

pub spec fn Ledger.differs_only_in_stuck(self, earlier: Ledger) -> Bool {
  identical(self, Ledger { ..earlier, stuck: @stuck })
}

// ## Saving

// What the ledger's file holds. It doesn't list the waiting segments, which are found by their
// names, so it's no larger for a long backlog.
pub data SavedLedger {
  outbox: Outbox,
  routine: Extent = Extent {},
  critical: Extent = Extent {},
  report: Report = Report {},
  // This is the backlog's, since that's all that a run starts with.
  has_critical_caught_up: Bool = false,
  read_until: Moment? = none,
  is_backlog_turn: Bool = false,
  stuck: List<Segment> = [],
}

pub SavedLedger is Bytes {
  is_saved = true
  version = 2

  fn upgrade(take old: LedgerV1) -> SavedLedger {
    SavedLedger {
      outbox: old.outbox.in_stream(old.stream),
      routine: old.routine,
      critical: old.critical,
      report: old.report.in_stream(old.stream),
      has_critical_caught_up: old.has_critical_caught_up,
    }
  }
}

pub fn Ledger.saved(self) -> SavedLedger {
  claim identical(result.outbox, @outbox) and identical(result.report, @report)
  claim result.read_until == @read_until and result.is_backlog_turn == @is_backlog_turn
  claim result.stuck == @stuck

  SavedLedger {
    outbox: @outbox,
    routine: @routine.extent(),
    critical: @critical.extent(),
    report: @report,
    has_critical_caught_up: @has_critical_backlog_caught_up,
    read_until: @read_until,
    is_backlog_turn: @is_backlog_turn,
    stuck: @stuck,
  }
}

// `found` has the segments that there are files for, in order.
pub fn Ledger.restore(saved: SavedLedger, found: [Segment]) -> Ledger {
  claim identical(result.outbox, saved.outbox) and identical(result.report, saved.report)
  claim result.read_until == saved.read_until and result.is_backlog_turn == saved.is_backlog_turn
  claim result.stuck == saved.stuck and result.critical.past_damage == 0
  claim every segment: Segment, now: MonotonicTime { not result.is_of(:live, segment, now) }
  claim every segment: Segment {
    if result.is_waiting(segment) { found.has(segment) and not saved.stuck.has(segment) }
  }

  kept = found.filter(segment => not saved.stuck.has(segment))
  Ledger {
    outbox: saved.outbox,
    routine: Waiting.restore(saved.routine, numbers_of(:routine, kept)),
    critical: Waiting.restore(saved.critical, numbers_of(:critical, kept)),
    report: saved.report,
    is_backlog_turn: saved.is_backlog_turn,
    has_critical_backlog_caught_up: saved.has_critical_caught_up,
    read_until: saved.read_until,
    stuck: saved.stuck,
  }
}

fn numbers_of(priority: Priority, found: [Segment]) -> List<Int> {
  found.filter(segment => segment.priority == priority).map(segment => segment.number)
}

// How many segments `restore` should have found, and didn't.
pub fn Ledger.missing_since(self, saved: SavedLedger) -> Int {
  @routine.missing_since(saved.routine) + @critical.missing_since(saved.critical)
}

pub fn SavedLedger.extent(self, priority: Priority) -> Extent {
  if priority is :routine { @routine } else { @critical }
}

// ## Sending

pub fn Ledger.next_to_send(self, now: MonotonicTime) -> Segment? {
  claim (result is none)
    == (@critical.size() == 0 and (@routine.size() == 0 or @has_routine_batch()))

  // A routine batch holds up the other routine samples, and no critical ones.
  claim if @has_routine_batch() and result is some(next) { next.priority is :critical }

  // No older segment of the same kind and priority is passed over, except by `bypass_damage`.
  claim every kind: Kind, other: Segment {
    if result is some(next)
        and next.priority == other.priority
        and @is_of(kind, next, now)
        and @is_of(kind, other, now) {
      next.number <= other.number
        or (kind is :live and other.number < @waiting(other.priority).past_damage <= next.number)
    }
  }

  proof waiting.has_an_oldest_of_some_kind(@routine, now)
  proof waiting.has_an_oldest_of_some_kind(@critical, now)
  @next_of(@kind_to_send(now), now)
}

// The two kinds take turns, unless one has nothing that can be sent.
fn Ledger.kind_to_send(self, now: MonotonicTime) -> Kind {
  (due, other): (Kind, Kind) = if @is_backlog_turn { (:backlog, :live) } else { (:live, :backlog) }
  if @next_of(due, now) is none { other } else { due }
}

// Critical samples go first, but routine ones go next whenever those have caught up. Otherwise
// one critical sample in each round trip would keep the link to itself, and leave it nearly idle.
fn Ledger.next_of(self, kind: Kind, now: MonotonicTime) -> Segment? {
  critical = @oldest_of(:critical, kind, now)
  if @outbox.has_routine_batch() { return critical }

  routine = @oldest_of(:routine, kind, now)
  has_caught_up = match kind {
    :live => @has_live_critical_caught_up
    :backlog => @has_critical_backlog_caught_up
  }

  if has_caught_up { routine else critical } else { critical else routine }
}

// Lets go of `next_to_send`, and returns its kind and priority.
fn Ledger.take_next(edit self, now: MonotonicTime) -> (Kind, Priority)? {
  kind = @kind_to_send(now)
  segment = try @next_of(kind, now)
  @remove(segment)
  has_caught_up = segment.priority is :critical and @oldest_of(:critical, kind, now) is none
  match kind {
    :live => @has_live_critical_caught_up = has_caught_up
    :backlog => @has_critical_backlog_caught_up = has_caught_up
  }

  (kind, segment.priority)
}

// Adds the report to the outbox, and `samples`, which are those of `next_to_send`. A routine batch
// may still be there from before. Taking both at once means that neither can starve the other.
pub fn Ledger.seal(edit self, stream: Str, take samples: List<Sample>, now: MonotonicTime) {
  proved require @outbox.batches.all(batch => batch.holds(:routine))
  spec kept = (old @outbox).batches.size
  claim identical(@outbox.batches[..kept], old @outbox.batches)
  claim (old @report).is_empty()
    or (@outbox.batches.get(kept)?.contents is some(:report(sent)) and identical(sent, old @report))
  claim @report.is_empty()

  // One segment is let go, and its samples are the last batch.
  claim @has_let_go_of(old self, (old self).next_to_send(now))
  claim if (old self).next_to_send(now) is some(segment) {
    @outbox.batches.last()?.contents is some(:samples(priority, held))
      and priority == segment.priority
      and held == samples
  }

  // The batch is labeled as backlog just if its segment is no longer live, and a report never is.
  claim every batch in @outbox.batches[kept..] {
    batch.is_backlog
      == (batch.contents is :samples(_, _)
        and (old self).next_to_send(now) is some(segment)
        and not (old self).is_of(:live, segment, now))
  }

  // Neither kind gets two new batches in a row while the other can be sent.
  claim if (old self).next_to_send(now) is none {
    @is_backlog_turn == old @is_backlog_turn
  } else {
    @outbox.batches.last()?.is_backlog == not @is_backlog_turn
  }

  claim if old @is_backlog_turn and (old self).can_send(:backlog, now) { not @is_backlog_turn }
  claim if not old @is_backlog_turn and (old self).can_send(:live, now) { @is_backlog_turn }

  claim every batch in @outbox.batches[kept..] { batch.stream == stream }

  // Nothing else is sent.
  claim @outbox.batches.size
    == kept + Int(not (old @report).is_empty()) + Int((old self).next_to_send(now) is not none)

  if not @report.is_empty() {
    @outbox.add(stream, :report(replace(edit @report, Report {})))
  }

  (kind, priority) = @take_next(now) else return
  @outbox.add(stream, :samples(priority, samples), is_backlog: kind is :backlog)
  @is_backlog_turn = kind is :live
}

// Forgets a batch that the office has stored, unless it has been withdrawn meanwhile.
pub fn Ledger.confirm(edit self, number: Int) {
  claim every batch in old @outbox.batches { batch.number == number or @outbox.batches.has(batch) }
  claim every batch in @outbox.batches { batch.number != number }

  at = @outbox.batches.find_where(batch => batch.number == number) else return
  _ = @outbox.remove(at)
}

// Whether any backlog is waiting. An unconfirmed batch counts whatever its label, since it may have
// been waiting for hours.
pub fn Ledger.is_behind(self, now: MonotonicTime) -> Bool {
  @outbox.batches.any(batch => batch.contents is :samples(_, _))
    or Priority.all.any(priority => @oldest_of(priority, :backlog, now) is not none)
}

// ## Dropping

// Each segment takes a slot, and keeps it as a batch until that's confirmed or withdrawn.
pub spec fn Ledger.slots_held(self) -> Int {
  @routine.size()
    + @critical.size()
    + @outbox.batches.count(batch => batch.contents is :samples(_, _))
}

pub fn Ledger.slots_used(self) -> Int {
  claim result == @slots_held()

  @routine.size()
    + @critical.size()
    + @outbox.batches.count(batch => batch.contents is :samples(_, _))
}

spec fn Ledger.has_routine_batch(self) -> Bool {
  any batch in @outbox.batches { batch.contents is :samples(:routine, _) }
}

spec fn Ledger.has_routine_samples(self) -> Bool { @routine.size() > 0 or @has_routine_batch() }

// What has to go when samples arrive and there's no slot for them.
pub type Victim = segment(Segment) | batch(at: Int) | arrivals

pub fn Ledger.next_to_drop(self, arriving: Priority) -> Victim {
  claim if @has_routine_samples() { result is not :arrivals }
  claim if arriving is :critical and @critical.size() > 0 { result is not :arrivals }

  if @oldest(:routine) is some(segment) { return :segment(segment) }
  if @outbox.batches.find_where(batch => batch.holds(:routine)) is some(at) { return :batch(at) }
  if arriving is :critical and @oldest(:critical) is some(segment) { return :segment(segment) }
  :arrivals
}

// Drops `next_to_drop`, and records the loss. `samples` are the victim's, unless it's a batch.
pub fn Ledger.drop_next(edit self, arriving: Priority, samples: [Sample], marks: Marks) {
  // No stored critical sample is dropped while there's a routine one.
  claim if (old self).has_routine_samples() or arriving is :routine { @critical == old @critical }
  claim every batch in old @outbox.batches {
    batch.contents is :samples(:routine, _) or @outbox.batches.has(batch)
  }

  // Nothing goes but the victim.
  claim match (old self).next_to_drop(arriving) {
    :segment(segment) => @has_let_go_of(old self, segment) and identical(@outbox, old @outbox)
    :batch(at) => @has_let_go_of(old self, none)
      and identical(@outbox.batches, (old @outbox.batches).without(at))
    :arrivals => @has_let_go_of(old self, none) and identical(@outbox, old @outbox)
  }

  // The report gains whatever is dropped, and nothing else.
  claim if (old self).next_to_drop(arriving) is :batch(at) {
    (old @outbox.batches)[at].contents is :samples(_, held)
      and @report.withdrawn.last() is some(withdrawal)
      and withdrawal.stream == (old @outbox.batches)[at].stream
      and withdrawal.batch == (old @outbox.batches)[at].number
      and withdrawal.gaps.is_record_of(Gaps {}, held, marks)
      and @report.withdrawn.size == old @report.withdrawn.size + 1
      and identical(@report.gaps, old @report.gaps)
  } else {
    @report.gaps.is_record_of(old @report.gaps, samples, marks)
      and identical(@report.withdrawn, old @report.withdrawn)
  }

  // Whatever was in the report stays there.
  claim every earlier in old @report.withdrawn { @report.withdrawn.has(earlier) }
  claim @report.gaps.is_no_narrower(old @report.gaps)
  claim identical(@report.incidents, old @report.incidents)

  match @next_to_drop(arriving) {
    :segment(segment) => {
      @remove(segment)
      @report.gaps.record(samples, marks)
    }
    :batch(at) => @withdraw(at, marks)
    :arrivals => @report.gaps.record(samples, marks)
  }
}

fn Ledger.withdraw(edit self, at: Int, marks: Marks) {
  batch = @outbox.remove(at)
  :samples(:routine, held) = batch.contents else panic("only a routine batch is withdrawn")
  var gaps = Gaps {}
  gaps.record(held, marks)
  @report.withdrawn.push(Withdrawal { stream: batch.stream, batch: batch.number, gaps })
}

pub spec fn Ledger.keeps_to(self, max_gaps: Int, marks: Marks) -> Bool {
  @report.keeps_to(max_gaps, marks) and every batch in @outbox.batches {
    if batch.contents is :report(sent) { sent.keeps_to(max_gaps, marks) }
  }
}

// The most gaps that any one list can come to have, in this ledger or the ones that follow it.
pub fn Ledger.max_gaps(self, marks: Marks) -> Int {
  claim @keeps_to(result, marks)

  var most = @report.max_gaps(marks)
  for batch in @outbox.batches {
    if batch.contents is :report(report) { most = max(most, report.max_gaps(marks)) }
  }

  most
}

// The same for the bytes that any one report's incidents of feeds take.
pub fn Ledger.max_feed_bytes(self, feed_names: Set<Text>) -> Int {
  var most = @report.max_feed_bytes(feed_names)
  for batch in @outbox.batches {
    if batch.contents is :report(report) { most = max(most, report.max_feed_bytes(feed_names)) }
  }

  most
}
