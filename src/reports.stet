// What the office is told about missing samples. A report grows with the number of channels and
// feeds, and not with the number of samples that are lost, so there's always room for it.
import ./samples { Marks, Sample }

// Once a list of gaps has this many, further unmarked channels share one, under a name that no
// channel can have. Otherwise a noisy feed could make up names until the disk was full.
pub const max_unmarked_gaps = 64
pub const other_channels = "*"

// How many times something happened, and the earliest and latest of those times.
pub data Span { from: Moment, to: Moment, count: Int }

fn widen(earlier: Span?, added: Span) -> Span {
  span = earlier else return added
  Span {
    from: min(span.from, added.from),
    to: max(span.to, added.to),
    count: span.count + added.count,
  }
}

// Samples that were dropped.
pub data Gaps { by_channel: Map<Text, Span> = Map() }

// These gaps are the `earlier` ones with the `dropped` samples added, and with nothing else.
pub spec fn Gaps.is_record_of(self, earlier: Gaps, dropped: [Sample], marks: Marks) -> Bool {
  every sample in dropped { @explains(sample, marks) }
    and @total() == earlier.total() + dropped.size
    and @counts_exactly(earlier, dropped)
    and @is_no_narrower(earlier)
    and @is_no_wider(earlier, dropped)
}

spec fn Gaps.total(self) -> Int { @by_channel.values().sum(span => span.count) }

spec fn Gaps.covers(self, channel: Text, time: Moment) -> Bool {
  @by_channel.get(channel) is some(span) and span.from <= time <= span.to
}

spec fn Gaps.explains(self, sample: Sample, marks: Marks) -> Bool {
  is_marked = marks.critical.has(sample.channel) or marks.routine.has(sample.channel)
  may_share = not is_marked and @by_channel.size >= max_unmarked_gaps
  @covers(sample.channel, sample.time) or (may_share and @covers(other_channels, sample.time))
}

// The gap that a sample belongs in: its channel's, or the shared one if its channel has none.
spec fn Gaps.home_of(self, sample: Sample) -> Text {
  if @by_channel.has(sample.channel) { sample.channel } else { other_channels }
}

spec fn Gaps.count_in(self, name: Text) -> Int { @by_channel.get(name)?.count else 0 }

// Each gap's count has risen by just the number of its own dropped samples.
spec fn Gaps.counts_exactly(self, earlier: Gaps, dropped: [Sample]) -> Bool {
  every name: Text {
    @count_in(name) == earlier.count_in(name) + dropped.count(sample => @home_of(sample) == name)
  }
}

pub spec fn Gaps.is_no_narrower(self, earlier: Gaps) -> Bool {
  every channel: Text, time: Moment {
    if earlier.covers(channel, time) { @covers(channel, time) }
  }
}

// Each end of each gap is where it was, or at one of that gap's own dropped samples.
spec fn Gaps.is_no_wider(self, earlier: Gaps, dropped: [Sample]) -> Bool {
  every name, span in @by_channel {
    (earlier.by_channel.get(name)?.from == span.from or @has_at(dropped, name, span.from))
      and (earlier.by_channel.get(name)?.to == span.to or @has_at(dropped, name, span.to))
  }
}

spec fn Gaps.has_at(self, dropped: [Sample], name: Text, time: Moment) -> Bool {
  any sample in dropped { @home_of(sample) == name and sample.time == time }
}

pub fn Gaps.record(edit self, dropped: [Sample], marks: Marks) {
  claim @is_record_of(old self, dropped, marks)
  claim @size_limit(marks) == (old self).size_limit(marks)

  for at, sample in dropped {
    invariant every done in dropped[..at] { @explains(done, marks) }
    invariant @total() == (old self).total() + at
    invariant @counts_exactly(old self, dropped[..at])
    invariant @is_no_narrower(old self)
    invariant @is_no_wider(old self, dropped[..at])

    spec before = self
    name = @name_for(sample.channel, marks)
    added = Span { from: sample.time, to: sample.time, count: 1 }
    @by_channel[name] = widen(@by_channel.get(name), added)
    prove @home_of(sample) == name
    prove every done in dropped[..at] { @home_of(done) == before.home_of(done) }
  }
}

fn Gaps.name_for(self, channel: Str, marks: Marks) -> Text {
  has_own = marks.has(channel) or @by_channel.has(channel) or @by_channel.size < max_unmarked_gaps
  if has_own { channel } else { other_channels }
}

// The most gaps that this list can come to have. It may hold channels that an earlier run marked
// and this one doesn't.
pub fn Gaps.max_size(self, marks: Marks) -> Int {
  claim result == @size_limit(marks)

  unmarked = @by_channel.count((name, _) => name != other_channels and not marks.has(name))
  marks.critical.size + marks.routine.size + max(unmarked, max_unmarked_gaps) + 1
}

spec fn Gaps.size_limit(self, marks: Marks) -> Int {
  unmarked = @by_channel.entry_list().count(gap => not is_assured(gap.key, marks))
  marks.critical.size + marks.routine.size + max(unmarked, max_unmarked_gaps) + 1
}

spec fn is_assured(name: Text, marks: Marks) -> Bool {
  name == other_channels or marks.critical.has(name) or marks.routine.has(name)
}

pub proof fn is_within_size_limit(gaps: Gaps, marks: Marks) {
  claim gaps.by_channel.size <= gaps.size_limit(marks)

  assured = gaps.by_channel.entry_list().filter(gap => is_assured(gap.key, marks))
  pigeonhole(
    assured,
    gap => gap.key,
    marks.critical.keys() + marks.routine.keys() + [other_channels],
  )
}

// Something that may have cost samples whose channels and times the forwarder can't know.
pub type Incident =
  | restarted
  | damaged_file
  | disk_stalled
  | of_feed(FeedTrouble, feed: Text)
  // Only earlier programs recorded these two, which name no feed.
  | feed_lost
  | unreadable_line

pub type FeedTrouble = feed_lost | unreadable_line

pub fn Incident.feed(self) -> Text? {
  if self is :of_feed(_, feed) { feed } else { none }
}

// The samples of a numbered batch that was given up. The office may have received it all the same.
pub data Withdrawal { stream: Text, batch: Int, gaps: Gaps }

pub data Report {
  gaps: Gaps = Gaps {},
  withdrawn: List<Withdrawal> = [],
  incidents: Map<Incident, Span> = Map(),
}

pub fn Report.is_empty(self) -> Bool {
  claim result == (self == Report {})

  @gaps.by_channel.is_empty() and @withdrawn.is_empty() and @incidents.is_empty()
}

pub fn Report.note(edit self, incident: Incident, from: Moment, to: Moment, count: Int = 1) {
  claim @incidents.get(incident) is some(span)
    and if (old @incidents).get(incident) is some(was) {
      span.count == was.count + count
        and span.from == min(was.from, from)
        and span.to == max(was.to, to)
    } else {
      span == Span { from, to, count }
    }

  // One feed's trouble never adds to another's count, or widens its time range.
  claim every other: Incident {
    other == incident or @incidents.get(other) == (old @incidents).get(other)
  }

  @incidents[incident] = widen(@incidents.get(incident), Span { from, to, count })
}

// None of this report's lists can come to have more than `limit` gaps.
pub spec fn Report.keeps_to(self, limit: Int, marks: Marks) -> Bool {
  @gaps.size_limit(marks) <= limit
    and every withdrawal in @withdrawn { withdrawal.gaps.size_limit(marks) <= limit }
}

// The most gaps that any one of this report's lists can come to have.
pub fn Report.max_gaps(self, marks: Marks) -> Int {
  claim @keeps_to(result, marks)

  var most = @gaps.max_size(marks)
  for withdrawal in @withdrawn { most = max(most, withdrawal.gaps.max_size(marks)) }
  most
}

// An upper bound on one encoded incident, apart from its feed's name.
const incident_overhead = 48

// The most bytes that this report's incidents of feeds can come to take, in a run that reads these
// feeds. It may hold those of feeds that only an earlier run was given.
pub fn Report.max_feed_bytes(self, feed_names: Set<Text>) -> Int {
  var total = 0
  for name in feed_names {
    total += FeedTrouble.all.size * (incident_overhead + name.size)
  }

  for incident, _ in @incidents {
    if incident is :of_feed(_, name) and not feed_names.has(name) {
      total += incident_overhead + name.size
    }
  }

  total
}
