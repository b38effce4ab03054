// A disk that gives the same answer however little is free, as one with a user's quota does.
// It may also have room for only so many files.
import system

with Fs, Disk, FileInfo, FileControl = system.FakeDisk.new()

pub data BlindDisk { answer: Disk.free_space, max_files: Int = Int.max_value() }

pub BlindDisk is Disk {
  fn free_space(self, _f: system.OpenFile) -> Disk.free_space { @answer }

  fn draft(
    self,
    folder: system.OpenFile,
    name: [u8],
    overwrite: system.Overwrite,
    mode: Int?,
  ) -> Disk.draft {
    if Fs.files.size >= @max_files { return :failed(:full) }
    Disk.draft(folder, name, overwrite, mode)
  }

  forward open,
    open_like,
    open_to_change,
    open_above,
    save_target,
    draft_in_turn,
    draft_like,
    create_to_replace,
    publish,
    copy_range,
    read_at,
    read_at_yielding,
    write_at,
    sync,
    sync_yielding,
    resize,
    reserve,
    truncate_and_reopen,
    size,
    stat_file,
    lock,
    is_locked,
    sync_parent,
    unlink,
    keep_open,
    close,
    real_path
}
