// The segments of one priority that haven't been numbered as a batch or dropped, oldest first.

// A segment is live for as long as its newest sample is, and is backlog from then on.
pub type Kind = live | backlog

data Entry { number: Int, live_until: MonotonicTime }

fn Entry.kind(self, now: MonotonicTime) -> Kind {
  if now < @live_until { :live } else { :backlog }
}

pub type Waiting {
  entries: Deque<Entry> = Deque(),
  // The number of the next segment to be written.
  pub readonly end: Int = 0,
  // The last segment that went ahead of an older one.
  last_early: Int? = none,
}

// All that the ledger's file says of them: they're the files from `first` up to, but not including,
// `end`, and any that have been written since. A live segment may have gone from the middle of
// those, but then its file is gone too. So a link that comes and goes adds nothing to the ledger.
pub data Extent {
  first: Int = 0,
  end: Int = 0,
  // How many of those numbers aren't waiting, and so aren't missed if they have no file.
  skipped: Int = 0,
  // The only one of those whose file may still be there.
  last_early: Int? = none,
} where 0 <= first <= end

pub fn Waiting.new() -> Waiting { Waiting {} }

// `files` has the numbers of this priority's files, in order. They're all backlog.
pub fn Waiting.restore(saved: Extent, files: [Int]) -> Waiting {
  var waiting = Waiting { end: saved.end, last_early: saved.last_early }
  for number in files {
    if saved.has_let_go_of(number) { continue }
    waiting.entries.push_back(Entry { number, live_until: MonotonicTime.distant_past() })
    waiting.end = max(waiting.end, number + 1)
  }

  waiting
}

pub fn Waiting.extent(self) -> Extent {
  first = @oldest() else @end
  Extent { first, end: @end, skipped: @end - first - @size(), last_early: @last_early }
}

// Whether a file with this number is only a leftover.
pub fn Extent.has_let_go_of(self, number: Int) -> Bool { number < @first or number == @last_early }

// How many segments should be waiting, going by what was saved, and aren't.
pub fn Waiting.missing_since(self, saved: Extent) -> Int {
  @end - saved.first - saved.skipped - @size()
}

pub spec fn Waiting.has(self, number: Int) -> Bool {
  any entry in @entries { entry.number == number }
}

pub fn Waiting.size(self) -> Int { @entries.size }

pub fn Waiting.oldest(self) -> Int? { @entries.first()?.number }

pub fn Waiting.oldest_of(self, kind: Kind, now: MonotonicTime) -> Int? {
  for entry in @entries {
    if entry.kind(now) == kind { return entry.number }
  }

  none
}

// The segment that arriving samples may be added to. Any earlier one is as good as full, and adding
// to it would make all of its samples go as live ones.
pub fn Waiting.unfinished(self) -> Int? {
  if @entries.last()?.number == @end - 1 { @end - 1 } else { none }
}

// Records that samples have been added to `unfinished`.
pub fn Waiting.top_up(edit self, live_until: MonotonicTime) {
  edit newest = @entries.last() else panic("there was a segment to add to")
  newest.live_until = live_until
}

// Records that the segment numbered `end` has been written.
pub fn Waiting.add(edit self, live_until: MonotonicTime) {
  @entries.push_back(Entry { number: @end, live_until })
  @end += 1
}

pub fn Waiting.remove(edit self, number: Int) {
  var at = 0
  while @entries[at].number != number { at += 1 }
  @entries.remove(at)
  if at > 0 { @last_early = number }
}
