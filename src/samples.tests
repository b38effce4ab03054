const nine = Moment.from_seconds(1_803_891_600)

test "a line has a time, a channel and a value" {
  expect parse("2027-03-01T09:00:00Z depth 1520.40")
    == Sample { time: nine, channel: "depth", value: "1520.40" }
  expect parse(" 2027-03-01T10:00:00.5+01:00\talarm/h2s  HIGH at shaker 2 \r")
    == Sample { time: nine + 500ms, channel: "alarm/h2s", value: "HIGH at shaker 2" }
}

test "anything else is refused" {
  line = each(
    "",
    "depth 1",
    "2027-03-01T09:00:00Z depth ",
    "2027-02-30T09:00:00Z depth 1",
    "2027-03-01T09:00:00 depth 1",
    "2027-03-01T09:00:00Z * 1",
  )
  expect parse(line) is none
  expect parse(concat(["2027-03-01T09:00:00Z depth ", [0xff]])) is none
}

test "a channel and a value may be as long as their limits, and no longer" {
  expect parse("{nine} {"c".repeat(64)} {"v".repeat(1024)}") is not none
  expect parse("{nine} {"c".repeat(65)} v") is none
  expect parse("{nine} c {"v".repeat(1025)}") is none
}

test "a time that's accepted can be written for the office" {
  stamp = each(
    "0000-01-01T00:00:00Z",
    "0000-01-01T00:00:00+23:59",
    "9999-12-31T23:59:59.999999999Z",
    "9999-12-31T23:59:59-23:59",
  )
  if parse("{stamp} depth 1") is some(sample) { expect time.parse("{sample.time}") == sample.time }
}

test "only a channel that's marked critical is critical" {
  marks = Marks { critical: Set.of(["alarm"]), routine: Set.of(["depth"]) }
  expect marks.priority("alarm") is :critical
  expect marks.priority("depth") is :routine and marks.priority("torque") is :routine
  expect marks.has("alarm") and marks.has("depth") and not marks.has("torque")
}

test "nothing is salvaged from a line whose time or channel can't be read" {
  marks = Marks { critical: Set.of(["alarm"]) }
  expect salvage(concat(["{nine} alarm ", [0xb0]]), marks)?.value == "\u{fffd}"
  expect salvage(concat(["{nine} alarm", [0xb0], " high"]), marks) is none
  expect salvage(concat(["{nine}", [0xb0], " alarm high"]), marks) is none
  expect salvage(each("", "alarm", "{nine}", "{nine} torque"), marks) is none
}
