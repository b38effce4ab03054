// The buffer on disk: the ledger's file, and a file for each segment.
//
// Saving the ledger is what makes a send or a drop happen. A batch is in the saved ledger before
// anyone can send it, and a segment's file is removed only after a ledger without it is saved. A
// new segment needs no such save, since the next run finds it by its name.
//
// Only `commit` saves the ledger, and only `write` and `rewrite` save a segment.
part damage

import bytes
import uuid
import ./allowance { Allowance, max_stuck_files, min_slots }
import ./folder { Folder }
import ./ledger { Ledger, SavedLedger, Segment }
import ./reports { Incident }
import ./samples { Marks, Priority, Sample }
import ./segments
import ./waiting { Kind }

const ledger_file = "ledger"

pub type Store {
  folder: Folder,
  allowance: Allowance,
  // The stream of the batches that this run numbers. The folder may have been restored or cloned,
  // so its next numbers may have been used already in any stream that it knows of.
  stream: Text,
  // How long a sample is live after it's buffered.
  pub readonly live_for: Duration,
  pub readonly marks: Marks,
  pub readonly ledger: Ledger,
}
  claim @ledger.keeps_to(@allowance.max_gaps, @marks)
  claim every method { @ledger.outbox.continues(old @ledger.outbox) }
  claim every method {
    @stream == old @stream and every batch in @ledger.outbox.batches {
      batch.number < old @ledger.outbox.next_number or batch.stream == @stream
    }
  }
  // The buffer keeps within its slots. Only `open` has one that's over them, and only shrinks it.
  claim every method {
    identical(@allowance, old @allowance)
      and @ledger.slots_held() <= max((old @ledger).slots_held(), @allowance.slots)
  }
  // No batch can be sent before it's saved.
  claim every pub method {
    if succeeds and @ledger.outbox.next_number != old @ledger.outbox.next_number {
      last Store.commit(saved, _) returned _ and identical(saved.ledger, @ledger)
    }
  }
  // Any save may spend the spare room. It isn't left spent while routine samples can give way.
  claim every pub method {
    if succeeds {
      after Folder.save(_, _, _) returned _ {
        last Folder.hold_spare_room returned true or not @can_give_way()
      }
    }
  }

spec fn Store.can_give_way(self) -> Bool {
  @ledger.routine.size() > 0 and @ledger.slots_held() > min_slots
}

pub data DamagedLedger {}

DamagedLedger is Shown {
  fn text(self) -> LogLine {
    advice: LogLine = "Remove it to send the waiting samples as a new stream"
    cost: LogLine = "That loses the unconfirmed batches and the unreported gaps"
    "the buffer's file \"ledger\" is damaged. {advice}. {cost}"
  }
}

// Keeps room for the incidents of the feeds that are named, so no other feed's may be noted.
pub fn Store.open(
  path: Path,
  allowed_bytes: Int,
  marks: Marks,
  feed_names: Set<Text>,
  live_for: Duration,
) -> Store {
  claim if succeeds {
    any load_ledger(_, _) returned saved { result.ledger.outbox.continues(saved.outbox) }
  }

  // The stream is drawn in this run, so no copy of the folder can have used it.
  claim if succeeds {
    any new_stream() returned drawn { result.stream == drawn }
  }

  claim if succeeds { result.ledger.slots_held() <= result.allowance.slots }

  // A start drops only what's over the allowance, or what a short disk needs.
  claim before Store.drop_next(store, _, _) {
    store.ledger.slots_held() > store.allowance.slots or last Folder.hold_spare_room returned false
  }

  claim if succeeds {
    any Allowance.new(total, _, _) returned room {
      total == allowed_bytes and identical(room, result.allowance)
    }
  }

  files = Folder.open(path)
  names = files.names()
  found = names.filter_map(name => segments.from_name(name))
  saved = load_ledger(files, found, names.any(name => folder.is_spare_room(name)))
  room = Allowance.new(allowed_bytes, saved.max_gaps(marks), saved.max_feed_bytes(feed_names))
  var store = Store {
    folder: files,
    allowance: room,
    stream: new_stream(),
    live_for,
    marks,
    ledger: saved,
  }

  store.retry_stuck()

  // The allowance may have been lowered since the last run.
  while store.ledger.slots_used() > room.slots { _ = store.drop_next(:critical, []) }

  store.ledger.set_read_until(Clock.now())
  store.commit(found)
  store.win_back_spare_room()
  store
}

fn new_stream() -> Text { "{uuid.v4(Random.bytes(16))}" }

// Gives the files that an earlier run couldn't remove another try.
fn Store.retry_stuck(edit self) {
  claim identical(self, Store { ..old self, ledger: @ledger })
  claim @ledger.differs_only_in_stuck(old @ledger)

  removed = @ledger.stuck.filter(segment => @folder.remove(segments.name(segment)))
  for segment in removed { @ledger.forget_stuck(segment) }
  if not removed.is_empty() { @folder.sync() }
}

fn load_ledger(files: Folder, segments_found: [Segment], has_spare_room: Bool) -> Ledger {
  // The numbers start again only if there's no ledger, and never because it couldn't be read.
  claim if succeeds {
    last Folder.load(_, name) returned found and name == ledger_file and match found {
      :intact(saved) =>
        bytes.try_decode<SavedLedger>(saved) is some(was) and result.outbox.continues(was.outbox)
      :missing => true
      :damaged => false
    }
  }

  // A file that couldn't be removed is never taken for a waiting segment.
  claim if succeeds {
    last Folder.load(_, _) returned found
      and if found is :intact(saved) and bytes.try_decode<SavedLedger>(saved) is some(was) {
        result.stuck == was.stuck and every segment in was.stuck { not result.is_waiting(segment) }
      }
  }

  // The time off is reported from no later than the last run's reading is known to have got.
  claim if succeeds {
    last Folder.load(_, _) returned found
      and if found is :intact(saved)
          and bytes.try_decode<SavedLedger>(saved)?.read_until is some(stopped) {
            result.report.incidents.get(:restarted) is some(off) and off.from <= stopped
          }
  }

  // A start that finds no ledger reports that, and itself, just if the folder has been used.
  claim if succeeds {
    last Folder.load(_, _) returned found
      and if found is :missing {
        if segments_found.size > 0 or has_spare_room {
          result.report.incidents.get(:damaged_file) is some(lost)
            and lost.count == 1
            and lost.from == lost.to
            and result.report.incidents.get(:restarted) == lost
        } else {
          result.report.is_empty()
        }
      }
  }

  contents = match files.load(ledger_file, waits_if_denied: true) {
    :intact(saved) => saved
    :missing => return start_ledger(segments_found, has_spare_room)
    :damaged => fail DamagedLedger {}
  }

  saved = bytes.try_decode<SavedLedger>(contents) else fail DamagedLedger {}
  var loaded = Ledger.restore(saved, segments_found)
  now = Clock.now()
  missing = loaded.missing_since(saved)
  if missing > 0 {
    Log.line("the samples of {missing.with_noun("missing segment", "missing segments")} are lost")
    loaded.note(:damaged_file, now, now, missing)
  }

  loaded.note_restart(now)
  loaded
}

// A run saves its ledger before any other file, so those show that there was one.
fn start_ledger(segments_found: [Segment], has_spare_room: Bool) -> Ledger {
  var started = Ledger.restore(Ledger.new().saved(), segments_found)
  if segments_found.is_empty() and not has_spare_room { return started }

  Log.line("the ledger is missing, so any unconfirmed batches and unreported gaps are lost")
  now = Clock.now()
  started.note(:damaged_file, now, now)
  started.note_restart(now)
  started
}

// Saves the ledger, and then removes the files of any of these segments that it has let go.
fn Store.commit(edit self, touched: [Segment] = []) {
  claim identical(self, Store { ..old self, ledger: @ledger })
  claim @ledger.differs_only_in_stuck(old @ledger)
  claim if succeeds {
    @ledger.stuck.size <= max(old @ledger.stuck.size, max_stuck_files)
  }

  claim if succeeds {
    Folder.save(name: ledger_file, contents: bytes.encode((old @ledger).saved())) returned _
  }

  claim before Folder.remove(_, name) {
    Folder.save(name: ledger_file) returned _ and any segment in touched {
      name == segments.name(segment) and not (old @ledger).is_waiting(segment)
    }
  }

  // A removal that the ledger's range doesn't imply is made to outlast a power cut.
  claim if succeeds {
    after Folder.remove(_, name) returned true {
      Folder.sync returned _ or any segment in touched {
        name == segments.name(segment)
          and segment.number < (old @ledger).saved().extent(segment.priority).first
      }
    }
  }

  saved = @ledger.saved()
  @folder.save(ledger_file, bytes.encode(saved))
  var needs_sync = false
  for segment in touched {
    extent = saved.extent(segment.priority)
    if not extent.has_let_go_of(segment.number) or @ledger.stuck.has(segment) { continue }
    if not @folder.remove(segments.name(segment)) { @leave_stuck(segment) }

    // A later ledger won't name one that went early, so its file would be sent again if it was
    // back.
    if segment.number >= extent.first { needs_sync = true }
  }

  if needs_sync { @folder.sync() }
}

// If that's one too many for the allowance to leave out, this waits until any of them will go.
fn Store.leave_stuck(edit self, segment: Segment) {
  claim identical(self, Store { ..old self, ledger: @ledger })
  claim @ledger.differs_only_in_stuck(old @ledger)
  claim if succeeds {
    @ledger.stuck.size <= max(old @ledger.stuck.size, max_stuck_files)
  }

  Log.line("{segments.name(segment)} can't be removed, so it's left where it is")
  @ledger.add_stuck(segment)
  if @ledger.stuck.size <= max_stuck_files { return }

  Log.line("over {max_stuck_files} files can't be removed, so all work waits until one can")
  at = @folder.remove_one_of(@ledger.stuck.map(each => segments.name(each)))
  @ledger.forget_stuck(@ledger.stuck[at])
  @folder.sync()
}

// A save that finds the disk full spends the spare room, and the next one would find none. So
// routine samples give way until it's held again, or the buffer is as small as it gets.
fn Store.win_back_spare_room(edit self) {
  claim @ledger.critical == old @ledger.critical and identical(@ledger.outbox, old @ledger.outbox)
  claim @ledger.keeps_to(@allowance.max_gaps, @marks)
  claim before Store.drop_next(_, _, _) { last Folder.hold_spare_room returned false }
  claim identical(self, Store { ..old self, ledger: @ledger })
  claim if succeeds {
    last Folder.hold_spare_room returned true or not @can_give_way()
  }

  claim if succeeds {
    after Folder.save(_, _, _) returned _ {
      last Folder.hold_spare_room returned true or not @can_give_way()
    }
  }

  claim if succeeds {
    (Store.commit never called and identical(@ledger, old @ledger))
      or (last Store.commit(saved, _) returned _ and identical(saved.ledger, @ledger))
  }

  while not @folder.hold_spare_room(@allowance.spare_bytes)
      and @ledger.routine.size() > 0
      and @ledger.slots_used() > min_slots {
    invariant (Store.commit never called and identical(@ledger, old @ledger))
      or (last Store.commit(saved, _) returned _ and identical(saved.ledger, @ledger))

    :buffered(gone) = @drop_next(:routine, []) else panic("a routine segment goes first")
    @commit(gone)
  }
}

// What the disk has for new segments, if it will say. They never get the spare room's share.
fn Store.free_bytes(self) -> Int? {
  if @folder.hold_spare_room(@allowance.spare_bytes) { @folder.free_bytes() } else { 0 }
}

// Every sample that was read before `read_until` must have been added already.
pub fn Store.note(edit self, incidents: [(Incident, Moment, Moment)], read_until: Moment? = none) {
  if incidents.is_empty() and read_until is none { return }
  for (incident, from, to) in incidents { @ledger.note(incident, from, to) }
  if read_until is some(time) { @ledger.set_read_until(time) }
  @commit()
  @win_back_spare_room()
}

// Returns none if the segment is damaged or missing.
fn Store.load(self, segment: Segment) -> List<Sample>? {
  claim if succeeds {
    last Folder.load(_, name) returned found
      and name == segments.name(segment)
      and result
        == if found is :intact(saved) { bytes.try_decode<List<Sample>>(saved) } else { none }
  }

  :intact(saved) = @folder.load(segments.name(segment)) else return none
  bytes.try_decode<List<Sample>>(saved)
}

fn Store.write(self, segment: Segment, held: [Sample]) {
  proved require segments.fit(held)

  @folder.save(segments.name(segment), bytes.encode(held))
}

fn Store.rewrite(self, segment: Segment, held: [Sample]) -> Bool {
  proved require segments.fit(held)

  @folder.replace(segments.name(segment), bytes.encode(held))
}

// ## Adding samples

spec fn all_have(priority: Priority, held: [Sample], marks: Marks) -> Bool {
  every sample in held {
    marks.critical.has(sample.channel) == (priority is :critical)
  }
}

pub fn Store.add(edit self, arrivals: [Sample]) {
  // A critical sample is never filed as routine, where it would be dropped first, or the reverse.
  claim before Store.top_up(_, priority, added) { all_have(priority, added, old @marks) }
  claim before Store.start_segment(_, priority, added) { all_have(priority, added, old @marks) }

  // Routine arrivals go in first, so that they're there to be dropped before any critical sample.
  for priority in [Priority.routine, Priority.critical] {
    group = arrivals.filter(sample => @marks.priority(sample.channel) == priority)
    if group.is_empty() { continue }

    var done = @top_up(priority, group)
    while done < group.size {
      count = segments.count_that_fit(group[done..])
      @start_segment(priority, group[done..done + count])
      done += count
    }
  }

  @win_back_spare_room()
}

// Adds as many as fit to the newest segment, and returns how many that was.
fn Store.top_up(edit self, priority: Priority, arrivals: [Sample]) -> Int {
  // The file keeps all that it held, and gains the first of the arrivals.
  claim before Store.rewrite(_, written, contents) {
    last Store.load_or_commit_loss(_, segment) returned some(held)
      and segment == written
      and held.size < contents.size <= held.size + arrivals.size
      and contents == held + arrivals[..contents.size - held.size]
  }

  number = @ledger.waiting(priority).unfinished() else return 0
  newest = Segment { priority, number }
  var joined = @load_or_commit_loss(newest) else return 0
  already_held = joined.size
  joined.extend(arrivals)
  count = segments.count_that_fit(joined)
  if count <= already_held { return 0 }

  // A save that failed may have taken effect, and only the file can tell.
  if not @rewrite(newest, joined[..count]) and @load_or_commit_loss(newest)?.size != count {
    return 0
  }

  @ledger.top_up(priority, Clock.monotonic() + @live_for)
  count - already_held
}

fn Store.start_segment(edit self, priority: Priority, arrivals: [Sample]) {
  proved require segments.fit(arrivals)

  // Nothing is dropped while there's room, and then no more than one slot's worth.
  claim before Store.drop_next(store, _, _) {
    last Allowance.has_free_slot(_, used, _) returned false and used == store.ledger.slots_held()
  }

  claim Store.drop_next.calls.size <= 1

  // Routine samples can't pass for critical ones, and any that are turned away are in the gap.
  claim before Store.drop_next(_, arriving, waiting) {
    arriving == priority and waiting == arrivals
  }

  if not @allowance.has_free_slot(@ledger.slots_used(), @free_bytes()) {
    match @drop_next(priority, arrivals) {
      :buffered(gone) => @commit(gone)
      :arrivals => return @commit()
    }
  }

  @write(@ledger.new_segment(priority), arrivals)
  @ledger.add_segment(priority, Clock.monotonic() + @live_for)
}

// What a drop cost. Buffered samples were in these segments, or else in a batch, which has no file.
type Dropped = buffered(List<Segment>) | arrivals

// Drops one slot's worth of samples from the ledger, or any damaged segments that were next to go,
// for the caller to commit.
fn Store.drop_next(edit self, arriving: Priority, arrivals: [Sample]) -> Dropped {
  claim never uses Store.commit

  // The gap is made from the samples that are really going.
  claim before Ledger.drop_next(ledger, priority, lost, marks) {
    priority == arriving and identical(marks, old @marks) and match ledger.next_to_drop(priority) {
      :segment(victim) => last Store.load_or_let_go(_, segment) returned :sound(held)
        and segment == victim
        and held == lost
      :batch(_) => true
      :arrivals => lost == arrivals
    }
  }

  claim identical(self, Store { ..old self, ledger: @ledger })
  claim if (old @ledger).routine.size() > 0 {
    @ledger.critical == old @ledger.critical and identical(@ledger.outbox, old @ledger.outbox)
  }

  claim if succeeds and result is not :arrivals {
    @ledger.slots_held() < (old @ledger).slots_held()
  }

  if @ledger.report.gaps.by_channel.is_empty() {
    Log.line("the buffer is full, so samples are being dropped")
  }

  match @ledger.next_to_drop(arriving) {
    :segment(segment) => match @load_or_let_go(segment) {
      :sound(held) => {
        @ledger.drop_next(arriving, held, @marks)
        :buffered([segment])
      }
      :lost(damaged) => :buffered(damaged)
    }
    :batch(_) => {
      @ledger.drop_next(arriving, [], @marks)
      :buffered([])
    }
    :arrivals => {
      @ledger.drop_next(arriving, arrivals, @marks)
      :arrivals
    }
  }
}

// ## Sending them

// Whether there's something to number, and the office has confirmed any report or critical batch.
pub fn Store.can_fill_outbox(self) -> Bool {
  @ledger.outbox.batches.all(batch => batch.holds(:routine))
    and (not @ledger.report.is_empty() or @ledger.next_to_send(Clock.monotonic()) is not none)
}

// Numbers the next batches. If damaged segments use up its time, it has to be called again.
pub fn Store.fill_outbox(edit self) {
  // A batch is made from the segment that it replaces.
  claim before Ledger.seal(ledger, _, sealed, now) {
    if ledger.next_to_send(now) is some(next) {
      last Store.load_or_commit_loss(_, segment) returned some(held)
        and segment == next
        and held == sealed
    }
  }

  claim never uses Ledger.bypass_damage except [Store.load_next_or_commit_losses]

  if not @can_fill_outbox() { return }

  if @load_next_or_commit_losses() is some(next) {
    @ledger.seal(@stream, next.samples, next.chosen_at)
    if next.segment is some(segment) { @commit([segment]) } else { @commit() }
  }

  @win_back_spare_room()
}

// Whether samples are waiting that go ahead of another try of a routine batch. The critical
// backlog doesn't, since that would hold up the live routine samples, unless nothing is ever live.
pub fn Store.has_samples_ahead_of_retry(self) -> Bool {
  kind: Kind = if @live_for == 0s { :backlog } else { :live }
  @ledger.critical.oldest_of(kind, Clock.monotonic()) is not none
}

pub fn Store.confirm(edit self, number: Int) {
  @ledger.confirm(number)
  @commit()
  @win_back_spare_room()
}
