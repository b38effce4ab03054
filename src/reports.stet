// What the office is told about missing samples. A report grows with the number of channels, and
// not with the number of samples that are lost, so there's always room for it.
import ./samples { Marks, Sample }

// Once a list of gaps has this many, further unmarked channels share one, under a name that no
// channel can have. Otherwise a noisy feed could make up names until the disk was full.
pub const max_unmarked_gaps = 64
pub const other_channels = "*"

// How many times something happened, and the earliest and latest of those times.
pub data Span { from: Moment, to: Moment, count: Int }

fn widen(earlier: Span?, added: Span) -> Span {
  span = earlier else return added
  Span {
    from: min(span.from, added.from),
    to: max(span.to, added.to),
    count: span.count + added.count,
  }
}

// Samples that were dropped.
pub data Gaps { by_channel: Map<Text, Span> = Map() }

pub spec fn Gaps.total(self) -> Int { @by_channel.values().sum(span => span.count) }

pub spec fn Gaps.covers(self, channel: Text, time: Moment) -> Bool {
  @by_channel.get(channel) is some(span) and span.from <= time <= span.to
}

pub spec fn Gaps.explains(self, sample: Sample, marks: Marks) -> Bool {
  is_marked = marks.critical.has(sample.channel) or marks.routine.has(sample.channel)
  @covers(sample.channel, sample.time) or (not is_marked and @covers(other_channels, sample.time))
}

pub fn Gaps.record(edit self, dropped: [Sample], marks: Marks) {
  claim every sample in dropped { @explains(sample, marks) }
  claim @total() == (old self).total() + dropped.size
  claim every channel: Text, time: Moment {
    if (old self).covers(channel, time) { @covers(channel, time) }
  }

  for sample in dropped {
    name = @name_for(sample.channel, marks)
    added = Span { from: sample.time, to: sample.time, count: 1 }
    @by_channel[name] = widen(@by_channel.get(name), added)
  }
}

fn Gaps.name_for(self, channel: Str, marks: Marks) -> Text {
  has_own = marks.has(channel) or @by_channel.has(channel) or @by_channel.size < max_unmarked_gaps
  if has_own { channel } else { other_channels }
}

// The most gaps that this list can come to have. It may hold channels that an earlier run marked
// and this one doesn't.
pub fn Gaps.max_size(self, marks: Marks) -> Int {
  unmarked = @by_channel.count((name, _) => name != other_channels and not marks.has(name))
  marks.critical.size + marks.routine.size + max(unmarked, max_unmarked_gaps) + 1
}

// Something that may have cost samples whose channels and times the forwarder can't know.
pub type Incident = restarted | feed_lost | unreadable_line | damaged_file | disk_stalled

// The samples of a numbered batch that was given up. The office may have received it all the same.
pub data Withdrawal { batch: Int, gaps: Gaps }

pub data Report {
  gaps: Gaps = Gaps {},
  withdrawn: List<Withdrawal> = [],
  incidents: Map<Incident, Span> = Map(),
}

pub fn Report.is_empty(self) -> Bool {
  claim result == (self == Report {})

  @gaps.by_channel.is_empty() and @withdrawn.is_empty() and @incidents.is_empty()
}

pub fn Report.note(edit self, incident: Incident, from: Moment, to: Moment) {
  @incidents[incident] = widen(@incidents.get(incident), Span { from, to, count: 1 })
}

// The most gaps that any one of this report's lists can come to have.
pub fn Report.max_gaps(self, marks: Marks) -> Int {
  var most = @gaps.max_size(marks)
  for withdrawal in @withdrawn { most = max(most, withdrawal.gaps.max_size(marks)) }
  most
}
