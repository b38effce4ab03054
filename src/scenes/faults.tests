// A disk that fails, and simulated kills, power cuts and lost replies.
import server/scenarios {
  DiskFault, Peers, becomes_true, kill, power_loss, set_disk_fault, set_peer, wait,
}
import ../fake_office { FakeOffice }
import ../main { on_rig }
import ./rig {
  break_link, bulky_lines, emit, expect_accounted_for, incident_count, line, roomy, seconds,
  start_forwarder, times_received,
}

with scenarios
with Peers = FakeOffice {}

test "a failing disk is waited out, and the office is told for how long" {
  fault = each(DiskFault.full, DiskFault.error)
  on_rig(() => {
    _ = start_forwarder()
    wait(1s)
    set_disk_fault(fault)
    for n in 1..=3 {
      emit("floor", line("alarm", n))
      wait(1m)
    }

    set_disk_fault(:ok)
    wait(40s)
    expect Peers.values() == "1 2 3"
    expect Peers.incidents("disk_stalled") is [stall] and 179s <= stall.to - stall.from <= 210s
  })
}

// Leaves the link down and every slot full, with depths 0 to 29 and alarms 0 to 29. The first
// fifteen depths are batch 1.
fn fill_buffer() {
  set_peer("office", :down)
  _ = start_forwarder()
  emit("floor", bulky_lines("depth", 0, 30))
  wait(2s)
  emit("pumps", bulky_lines("alarm", 0, 30))
  wait(2s)
}

fn recover_and_catch_up() {
  power_loss()
  set_peer("office", :ok)
  _ = start_forwarder()
  wait(5s)
}

test "whatever fails while catching up, nothing is lost and no number changes its meaning" {
  set_time_limit(120s)
  on_rig(() => {
    fill_buffer()
    kill()
    set_peer("office", :ok, optional: true)
    simulate(() => {
      _ = start_forwarder()
      wait(900ms)
    })

    recover_and_catch_up()
    expect times_received("depth") == seconds(0, 30) and times_received("alarm") == seconds(0, 30)
    expect Peers.gaps().is_empty() and incident_count("damaged_file") == 0
  })
}

test "whatever fails while the present and the past take turns, each sample arrives once" {
  set_time_limit(120s)
  on_rig(() => {
    break_link()
    _ = start_forwarder(roomy)
    emit("pumps", bulky_lines("alarm", 0, 15))
    wait(2s)
    emit("floor", bulky_lines("depth", 0, 45))
    wait(3m)

    emit("floor", bulky_lines("depth", 45, 75))
    wait(2s)
    set_peer("office", :slow(2s), optional: true)
    expect becomes_true(61s, () => not Peers.stored.is_empty())
    set_peer("office", :ok, optional: true)
    simulate(() => wait(3s))

    power_loss()
    set_peer("office", :ok)
    _ = start_forwarder(roomy)
    wait(5s)
    expect times_received("depth").sorted() == seconds(0, 75)
    expect times_received("alarm") == seconds(0, 15)
    expect Peers.gaps().is_empty() and incident_count("damaged_file") == 0
  })
}

test "whatever fails while dropping, each buffered sample is delivered or reported" {
  set_time_limit(120s)
  on_rig(() => {
    fill_buffer()

    // This drops a routine segment, then batch 1, and then a critical segment.
    simulate(() => {
      emit("pumps", bulky_lines("gas", 0, 45))
      wait(1500ms)
    })

    recover_and_catch_up()
    expect_accounted_for("depth", seconds(0, 30))
    expect_accounted_for("alarm", seconds(0, 30))
    expect times_received("alarm").size == 30 or times_received("depth").is_empty()
    expect incident_count("damaged_file") == 0
  })
}
