// A disk that gives the same answer however little is free, as one with a user's quota does.
import system

pub data BlindDisk { answer: Disk.free_space }

pub BlindDisk is Disk {
  fn free_space(self, _f: system.OpenFile) -> Disk.free_space { @answer }

  forward open,
    open_like,
    open_to_change,
    open_above,
    save_target,
    draft,
    draft_in_turn,
    draft_like,
    create_to_replace,
    publish,
    copy_range,
    read_at,
    read_at_yielding,
    write_at,
    sync,
    sync_yielding,
    resize,
    reserve,
    truncate_and_reopen,
    size,
    stat_file,
    lock,
    is_locked,
    sync_parent,
    unlink,
    keep_open,
    close,
    real_path
}
