// Many segments are deleted or damaged during a run.
import server/scenarios { Peers, becomes_true, main_host, set_disk_fault, set_peer, wait }
import ../fake_office { FakeOffice }
import ../main { on_rig }
import ./rig {
  bulky_lines, emit, fail_an_alarm_as_batch_1, incident_count, line, open_feeds, roomy,
  start_forwarder,
}

with scenarios
with Peers = FakeOffice {}

type Damage = deleted | emptied | denied

data Wreck { damage: Damage, is_critical: Bool, is_live: Bool, is_disk_full: Bool, has_stop: Bool }

// Batch 1 has been posted, and all the segments behind it are harmed. Returns how many they are.
fn Wreck.inflict(self) -> Int {
  count = if @damage is :denied { 16 } else { 90 }  // README.md's limit is for the denied ones.
  fail_an_alarm_as_batch_1()
  for start in 0..count * 15 by 15 {
    emit("floor", bulky_lines(if @is_critical { "gas" } else { "depth" }, start, start + 15))
  }

  wait(if @is_live { 2s } else { 3m })
  main_host().edit_disk(disk => {
    for path in disk.files.keys().filter(path => path.contains("-0")) {
      match @damage {
        :deleted => _ = disk.files.swap_remove(path)
        :emptied => disk.files[path] = []
        :denied => disk.denied.push(path)
      }
    }

    if @is_disk_full { disk.free_bytes = 0 }
  })

  count
}

// A segment whose reads fail takes up to 1.5 s to give up on. An alarm waits for all of those if it
// needs their room, and for four of them if they're live alarms too.
fn Wreck.patience(self) -> Duration {
  if @damage is not :denied { return 5s }
  if @is_disk_full { 29s } else if @is_critical and @is_live { 8s } else { 5s }
}

test "however segments are lost, they hold up no live alarm and no stop, and each is counted once" {
  set_time_limit(120s)
  wreck = Wreck {
    damage: each(Damage.all),
    is_critical: each(false, true),
    is_live: each(false, true),
    is_disk_full: each(false, true),
    has_stop: each(false, true),
  }

  on_rig(() => {
    first = start_forwarder(roomy)
    count = wreck.inflict()
    set_disk_fault(:slow(30ms))
    set_peer("office", :ok)
    expect becomes_true(61s, () => not Peers.stored.is_empty())
    wait(1s)
    emit("pumps", line("alarm", 1))
    if wreck.has_stop {
      first.signal(:term)
      expect first.wait_for_exit(wreck.patience()) == 0
      open_feeds()
      _ = start_forwarder(roomy)
    }

    expect becomes_true(
      if wreck.has_stop { 1m } else { wreck.patience() },
      () => Peers.values() == "0 1",
    )
    wait(1m)
    expect Peers.values() == "0 1" and Peers.gaps().is_empty()
    expect incident_count("damaged_file") == count
  })
}
