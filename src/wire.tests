import ./fixtures { reading, rig_marks, second }
import ./reports { Report, Withdrawal }

test "a batch of samples" {
  expect encode(Batch {
    stream: "s",
    number: 7,
    contents: :samples(:routine, [reading("depth", 5)]),
  })
    == `{"stream":"s","batch":7,"samples":[`
      + `{"time":"2027-03-01T09:00:05.000Z","channel":"depth","value":"5"}`
      + `],"gaps":[],"incidents":[]}`
}

test "a batch of backlog" {
  contents: Contents = :samples(:routine, [reading("depth", 5)])
  expect encode(Batch { stream: "s", number: 7, contents, is_backlog: true })
    .starts_with(`{"stream":"s","batch":7,"backlog":true,"samples":[`)
}

test "a report" {
  var report = Report {}, withdrawn = Gaps {}
  withdrawn.record([reading("depth", 1)], rig_marks)
  report.withdrawn.push(Withdrawal { stream: "s", batch: 7, gaps: withdrawn })
  report.gaps.record([reading("depth", 2), reading("depth", 3)], rig_marks)
  report.note(:disk_stalled, second(4), second(30))

  expect encode(Batch { stream: "s", number: 8, contents: :report(report) })
    == `{"stream":"s","batch":8,"samples":[],"gaps":[`
      + `{"channel":"depth","from":"2027-03-01T09:00:01.000Z","to":"2027-03-01T09:00:01.000Z",`
      + `"count":1,"withdrawn_batch":7},`
      + `{"channel":"depth","from":"2027-03-01T09:00:02.000Z","to":"2027-03-01T09:00:03.000Z",`
      + `"count":2}],"incidents":[`
      + `{"kind":"disk_stalled","from":"2027-03-01T09:00:04.000Z","to":"2027-03-01T09:00:30.000Z",`
      + `"count":1}]}`
}

test "a withdrawn batch of another stream is named with that stream" {
  var gaps = Gaps {}
  gaps.record([reading("depth", 1)], rig_marks)
  report = Report { withdrawn: [Withdrawal { stream: "earlier", batch: 7, gaps }] }

  expect encode(Batch { stream: "s", number: 8, contents: :report(report) })
    == `{"stream":"s","batch":8,"samples":[],"gaps":[`
      + `{"channel":"depth","from":"2027-03-01T09:00:01.000Z","to":"2027-03-01T09:00:01.000Z",`
      + `"count":1,"withdrawn_batch":7,"withdrawn_stream":"earlier"}],"incidents":[]}`
}

test "a feed's incident names it" {
  var report = Report {}
  report.note(:of_feed(:feed_lost, "mudlog:7001"), second(600), second(658), 16)

  expect encode(Batch { stream: "s", number: 8, contents: :report(report) })
    == `{"stream":"s","batch":8,"samples":[],"gaps":[],"incidents":[`
      + `{"kind":"feed_lost","feed":"mudlog:7001","from":"2027-03-01T09:10:00.000Z",`
      + `"to":"2027-03-01T09:10:58.000Z","count":16}]}`
}
