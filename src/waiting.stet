// The segments of one priority that haven't been numbered as a batch or dropped, oldest first.

// A segment is live for as long as its newest sample is, and is backlog from then on.
pub type Kind = live | backlog

data Entry { number: Int, live_until: MonotonicTime }

fn Entry.kind(self, now: MonotonicTime) -> Kind {
  if now < @live_until { :live } else { :backlog }
}

// The segments numbered from `first` to `last`, inclusive.
data Range { first: Int, last: Int }

fn Range.has(self, number: Int) -> Bool { @first <= number <= @last }

pub type Waiting {
  entries: Deque<Entry> = Deque(),
  // The number of the next segment to be written.
  pub readonly end: Int = 0,
  // The last segments to go ahead of an older one.
  early: Range? = none,
  // Live segments from this number on go ahead of older ones, among which many are damaged.
  pub readonly past_damage: Int = 0,
}
  claim @end >= 0 and every entry in @entries { 0 <= entry.number < @end }
  claim every i in 0..@entries.size, j in 0..i {
    @entries.items()[j].number < @entries.items()[i].number
  }
  claim if @early is some(early) {
    early.last < @end
      and every entry in @entries { not (early.first <= entry.number <= early.last) }
  }

// All that the ledger's file says of them: they're the files from `first` up to, but not including,
// `end`, and any that have been written since. A live segment may have gone from the middle of
// those, but then its file is gone too. So a link that comes and goes adds nothing to the ledger.
pub data Extent {
  first: Int = 0,
  end: Int = 0,
  // How many of those numbers aren't waiting, and so aren't missed if they have no file.
  skipped: Int = 0,
  // The last to go early, whose files may still be there. Read these two through `early`.
  last_early: Int? = none,
  first_early: Int? = none,
} where 0 <= first <= end

// The file leaves out the first of a range of one.
fn Extent.early(self) -> Range? {
  last = try @last_early
  Range { first: @first_early else last, last }
}

pub fn Waiting.new() -> Waiting { Waiting {} }

// `files` has the numbers of this priority's files, in order. They're all backlog.
pub fn Waiting.restore(saved: Extent, files: [Int]) -> Waiting {
  require if saved.early() is some(early) { early.last < saved.end } else { true }
  require every i in 1..files.size { files[i - 1] < files[i] }
  claim every number: Int {
    result.has(number) == (files.has(number) and not saved.has_let_go_of(number))
  }

  claim every number: Int, now: MonotonicTime { not result.has_of(:live, number, now) }

  kept = files.filter(number => not saved.has_let_go_of(number))
  entries = kept.map(number => Entry { number, live_until: MonotonicTime.distant_past() })
  end = if kept.last() is some(newest) { max(saved.end, newest + 1) } else { saved.end }
  Waiting { entries: Deque.of(entries), end, early: saved.early() }
}

pub fn Waiting.extent(self) -> Extent {
  claim every entry in @entries { not result.has_let_go_of(entry.number) }
  claim result.early() == @early

  first = @oldest() else @end
  Extent {
    first,
    end: @end,
    skipped: @end - first - @size(),
    last_early: @early?.last,
    first_early: if @early?.first == @early?.last { none } else { @early?.first },
  }
}

// Whether a file with this number is only a leftover.
pub fn Extent.has_let_go_of(self, number: Int) -> Bool {
  number < @first or (@early() is some(early) and early.has(number))
}

// How many segments should be waiting, going by what was saved, and aren't.
pub fn Waiting.missing_since(self, saved: Extent) -> Int {
  @end - saved.first - saved.skipped - @size()
}

pub spec fn Waiting.has(self, number: Int) -> Bool {
  any entry in @entries { entry.number == number }
}

pub spec fn Waiting.has_of(self, kind: Kind, number: Int, now: MonotonicTime) -> Bool {
  any entry in @entries {
    entry.number == number and (entry.live_until > now) == (kind is :live)
  }
}

pub fn Waiting.size(self) -> Int { @entries.size }

pub fn Waiting.oldest(self) -> Int? { @entries.first()?.number }

pub fn Waiting.oldest_of(self, kind: Kind, now: MonotonicTime) -> Int? {
  claim if result is some(oldest) { @has_of(kind, oldest, now) }
  claim every number: Int {
    if @has_of(kind, number, now) {
      result is some(oldest)
        and (oldest <= number or (kind is :live and number < @past_damage <= oldest))
    }
  }

  from = if kind is :live { @past_damage } else { 0 }
  @oldest_from(from, kind, now) else if from > 0 { @oldest_from(0, kind, now) } else { none }
}

fn Waiting.oldest_from(self, from: Int, kind: Kind, now: MonotonicTime) -> Int? {
  claim if result is some(oldest) { oldest >= from and @has_of(kind, oldest, now) }
  claim every number: Int {
    if number >= from and @has_of(kind, number, now) { result is some(oldest) and oldest <= number }
  }

  for entry in @entries {
    if entry.number >= from and entry.kind(now) == kind { return entry.number }
  }

  none
}

pub fn Waiting.bypass_damage(edit self, last_damaged: Int) { @past_damage = last_damaged + 1 }

pub proof fn has_an_oldest_of_some_kind(waiting: Waiting, now: MonotonicTime) {
  claim (waiting.size() == 0)
    == (waiting.oldest_of(:live, now) is none and waiting.oldest_of(:backlog, now) is none)

  if waiting.oldest() is some(first) {
    prove waiting.has_of(:live, first, now) or waiting.has_of(:backlog, first, now)
  }
}

// The segment that arriving samples may be added to. Any earlier one is as good as full, and adding
// to it would make all of its samples go as live ones.
pub fn Waiting.unfinished(self) -> Int? {
  if @entries.last()?.number == @end - 1 { @end - 1 } else { none }
}

// Records that samples have been added to `unfinished`.
pub fn Waiting.top_up(edit self, live_until: MonotonicTime) {
  edit newest = @entries.last() else panic("there was a segment to add to")
  newest.live_until = live_until
}

// Records that the segment numbered `end` has been written.
pub fn Waiting.add(edit self, live_until: MonotonicTime) {
  @entries.push_back(Entry { number: @end, live_until })
  @end += 1
}

pub fn Waiting.remove(edit self, number: Int) {
  proved require @has(number)
  claim every other: Int { @has(other) == ((old self).has(other) and other != number) }
  claim @size() == (old self).size() - 1

  var at = 0
  while @entries[at].number != number { at += 1 }
  @entries.remove(at)
  if at > 0 { @early = Range { first: number, last: number } }
}

// Removes those of the segments from `first` to `last` that are waiting.
pub fn Waiting.remove_range(edit self, first: Int, last: Int) {
  proved require @has(first) and first <= last < @end
  claim every other: Int {
    @has(other) == ((old self).has(other) and not (first <= other <= last))
  }

  claim @size() < (old self).size()

  gone = Range { first, last }
  if @oldest() != first { @early = gone }
  @entries.retain(entry => not gone.has(entry.number))
}
