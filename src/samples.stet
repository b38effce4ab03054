// Sensor readings, the lines that they arrive in, and how much each channel matters.
import bytes { Bytes }
import time

// These two limits bound a sample and the record of its loss, so that room can be kept for both.
pub const max_channel_bytes = 64
pub const max_value_bytes = 1024

pub type Channel = Text
  where is_channel(it), "must be 1 to 64 ASCII letters, digits or any of _ - . : /"

fn is_channel(name: Str) -> Bool {
  1 <= name.size <= max_channel_bytes
    and name.bytes.all(c => c.is_letter() or c.is_digit() or c is '_' | '-' | '.' | ':' | '/')
}

// A value stays as the feed spelled it, so that an alarm can be words and no number is rounded.
pub type Value = Text where it.size <= max_value_bytes

pub data Sample { time: Moment, channel: Channel, value: Value }
pub Sample is Bytes { is_saved = true }

// Reads a line such as "2027-03-01T09:00:00Z depth 1520.4".
pub fn parse(line: [u8]) -> Sample? {
  (at, channel, value) = try split_line(try line.utf8())
  if value.is_empty() { return none }
  Sample { time: at, channel, value: try Value.of(value) }
}

// Keeps what it can of a critical sample that `parse` refuses for its value.
pub fn salvage(line: [u8], marks: Marks) -> Sample? {
  text = line.utf8_lossy()
  (at, channel, value) = try split_line(text)
  if marks.priority(channel) is :routine { return none }
  Sample { time: at, channel, value: value.first_bytes(max_value_bytes) }
}

fn split_line(line: Str) -> (Moment, Channel, Str)? {
  (stamp, rest) = first_word(line.trim())
  (channel, value) = first_word(rest)
  (try time.parse(stamp), try Channel.of(channel), value)
}

const blanks = ascii_set(" \t")

fn first_word(text: Str) -> (Str, Str) {
  end = text.find_in(blanks) else text.size
  (text[..end], text[end..].trim_start())
}

pub type Priority = routine | critical

// The channels that the technician has marked.
pub data Marks { critical: Set<Text> = Set(), routine: Set<Text> = Set() }

pub fn Marks.has(self, channel: Str) -> Bool { @critical.has(channel) or @routine.has(channel) }

pub fn Marks.priority(self, channel: Str) -> Priority {
  if @critical.has(channel) { :critical } else { :routine }
}
