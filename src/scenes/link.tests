// Timeouts, pauses and https.
import tls { CertificateError }
import server/scenarios {
  Peers, becomes_true, checkpoint, count_files_containing, read_file_bytes, set_certificate_problem,
  set_peer, wait,
}
import ../fake_office { FakeOffice }
import ../main { on_rig }
import ./rig { Setup, emit, expect_refused, line, office_over, quiet_feeds, start_forwarder }

with scenarios
with Peers = FakeOffice {}

test "pauses grow to a minute, and start again from a second once a batch gets through" {
  on_rig(() => {
    _ = start_forwarder(quiet_feeds)
    for n in 1..=2 {
      set_peer("office", :status(if n == 1 { 503 } else { 400 }))
      since = checkpoint()
      emit("floor", line("depth", n))
      wait(5m)

      tries = since.outgoing_calls("POST /batches")
      for at, full_ms in [1000, 2000, 4000, 8000, 16_000, 32_000, 60_000, 60_000] {
        expect full_ms / 2 <= tries[at + 1].at - tries[at].at <= full_ms + 100
      }

      set_peer("office", :ok)
      expect becomes_true(61s, () => Peers.samples().size == n)
    }
  })
}

test "a silent office is timed out, and the feeds are read meanwhile" {
  on_rig(() => {
    set_peer("office", :stall)
    _ = start_forwarder()
    emit("floor", line("depth", 1))
    wait(2s)
    emit("pumps", line("alarm", 2))
    set_peer("office", :ok)
    wait(7s)
    expect Peers.values() == "" and read_file_bytes("buffer/critical-000000000000") is not none
    expect becomes_true(4s, () => Peers.values() == "2 1")
  })
}

test "on a slow link, a trickle of critical samples doesn't keep routine ones waiting" {
  on_rig(() => {
    set_peer("office", :slow(2s))
    _ = start_forwarder()
    emit("floor", line("depth", 0))
    for n in 1..=20 {
      emit("pumps", line("alarm", n))
      wait(400ms)
    }

    expect Peers.samples().any(sample => sample.channel == "depth")
  })
}

// ## https

const token = "made-up-token"

test "over https, nothing is sent until the office's certificate is good, and then all of it is" {
  problem = each(CertificateError.all)
  on_rig(["OFFICE_TOKEN={token}"], () => {
    set_certificate_problem("office", problem)
    since = checkpoint()
    forwarding = start_forwarder(Setup { office: office_over("https") })
    emit("floor", line("alarm", 1))
    wait(1m)
    expect since.outgoing_calls("POST").is_empty() and forwarding.stderr().contains("certificate")

    set_certificate_problem("office", none)
    expect becomes_true(61s, () => Peers.values() == "1")
    expect since.outgoing_calls("POST") is [call]
      and call.header("authorization") == "Bearer {token}"
    expect not forwarding.stderr().contains(token) and count_files_containing(token) == 0
  })
}

test "a token is never sent over plain http to another machine" {
  on_rig(["OFFICE_TOKEN={token}"], () => {
    expect_refused(Setup { office: "http://office.example" }, "https")
  })
}
