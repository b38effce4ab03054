// The files that samples wait in: their names, and how many samples fit in one.
import ./ledger { Segment }
import ./samples { Priority, Sample }

// A segment is also what's sent in one batch, so it's small enough for a slow link.
pub const max_bytes = 16 * 1024

// Upper bounds on what the encoding adds to a file, and to each sample's two texts.
const file_overhead = 64
const sample_overhead = 16

// Whether a file of these samples is sure to be within `max_bytes`.
pub spec fn fit(samples: [Sample]) -> Bool { size_bound(samples) <= max_bytes }

spec fn size_bound(samples: [Sample]) -> Int {
  file_overhead + samples.sum(sample => sample_overhead + sample.channel.size + sample.value.size)
}

// How many of the first samples fit in one segment.
pub fn count_that_fit(samples: [Sample]) -> Int {
  claim min(1, samples.size) <= result <= samples.size and fit(samples[..result])
  claim result == samples.size or not fit(samples[..result + 1])

  var size = file_overhead
  for at, sample in samples {
    size += sample_overhead + sample.channel.size + sample.value.size
    if size > max_bytes { return at }
  }

  samples.size
}

// The padding makes names sort in the order of their numbers.
pub fn name(segment: Segment) -> Text { "{segment.priority.name}-{segment.number.zero_pad(12)}" }

pub fn from_name(file_name: Str) -> Segment? {
  (word, digits) = file_name.cut('-')
  number = try Size.of(try (try digits).parse_digits(10))
  segment = Segment { priority: try Priority.from_name(word), number }
  if name(segment) == file_name { segment } else { none }
}
