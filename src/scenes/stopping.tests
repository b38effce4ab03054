// Stopping on a signal.
import unix
import server/scenarios { Peers, becomes_true, set_disk_fault, set_peer, wait }
import ../fake_office { FakeOffice }
import ../main { on_rig }
import ./rig { Setup, emit, incident_count, line, start_forwarder }

with scenarios
with Peers = FakeOffice {}

test "a signal stops it at once, even in mid-call, and the next run sends all that was read" {
  signal = each(unix.SignalKind.term, unix.SignalKind.int, unix.SignalKind.hup)
  on_rig(() => {
    set_peer("office", :stall)
    first = start_forwarder()
    emit("floor", line("depth", 1))
    wait(2s)
    emit("floor", line("depth", 2))
    first.signal(signal)
    expect first.wait_for_exit(500ms) == 0

    set_peer("office", :ok)
    _ = start_forwarder()
    expect becomes_true(3s, () => Peers.values() == "1 2")
    expect incident_count("restarted") == 1
  })
}

test "stopping also saves the lines that a slow disk had kept waiting" {
  on_rig(() => {
    first = start_forwarder(Setup { allowance: "10M" })
    wait(1s)
    set_disk_fault(:slow(3s))
    emit("floor", line("depth", 0))
    wait(2s)
    emit("floor", List.filled_by(4000, n => line("depth", n)).join(""))
    emit("floor", List.filled_by(200, n => line("depth", n)).join(""))  // The inbox fills up.
    first.signal(:term)
    set_disk_fault(:ok)
    expect first.wait_for_exit(10s) == 0

    _ = start_forwarder(Setup { allowance: "10M" })
    expect becomes_true(10s, () => Peers.samples().size == 4201)
  })
}

test "a signal while the buffer is being opened is a clean stop too" {
  on_rig(() => {
    set_disk_fault(:slow(1s))
    starting = start_forwarder()
    wait(1500ms)
    starting.signal(:term)
    expect starting.wait_for_exit(10s) == 0 and starting.stderr() == ""
  })
}
