test "only a segment's exact name is taken for one" {
  segment = Segment { priority: :critical, number: 42 }
  expect name(segment) == "critical-000000000042" and from_name(name(segment)) == segment
  expect from_name(each("ledger", "routine-42", "routine-000000000042.bak", "x-000000000042"))
    is none
}
