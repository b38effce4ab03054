// Samples, marks and feeds that several modules' tests use.
import ./samples { Marks, Sample }

pub const rig_marks = Marks { critical: Set.of(["alarm"]), routine: Set.of(["depth", "pressure"]) }

pub const rig_feeds: Set<Text> = Set.of(["floor:7001", "pumps:7002"])

pub fn second(n: Int) -> Moment { Moment.from_seconds(1_803_891_600 + n) }

pub fn reading(channel: Str, n: Int) -> Sample { Sample { time: second(n), channel, value: "{n}" } }

pub fn instant(n: Int) -> MonotonicTime { MonotonicTime.distant_past() + 1h + 1s * n }
