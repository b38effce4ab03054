// A disk that works, apart from some files of its own, as when their inodes are corrupt.
import system

with Fs, Disk, FileInfo, FileControl = system.FakeDisk.new()

// None of these files can be removed, and some can't be read or saved again either.
pub table Flaw | can_read: Bool | can_replace: Bool {
  corrupt      | false          | false
  immutable    | true           | false
  stays        | true           | true
}

pub data BadFiles { flaws: Map<Text, Flaw> = Map() }

fn BadFiles.flaw_of(self, name: [u8]) -> Flaw? { @flaws.get(name.utf8_lossy()) }

pub BadFiles is Fs {
  fn read(self, at: system.At, max_bytes: Int) -> Fs.read {
    if at is :below(_, name) and @flaw_of(name)?.can_read == false { return :failed(:other) }
    Fs.read(at, max_bytes)
  }

  forward begin,
    write,
    list,
    list_with_stat,
    stat_path,
    prefetch,
    mkdir,
    mkdir_above,
    rename,
    remove
}

pub BadFiles is FileControl {
  fn remove_in(self, folder: system.OpenFile, name: [u8]) -> FileControl.remove_in {
    if @flaw_of(name) is none { FileControl.remove_in(folder, name) } else { :failed(:other) }
  }

  forward reopen,
    check_write_access_in,
    open_append,
    append,
    set_crash_log,
    set_crash_file,
    make_pipe_in,
    remove_folder_in,
    rename_new_in,
    swap_in,
    link_in,
    symlink_in,
    any_link_in,
    chmod_in,
    chown_in,
    set_times_in,
    flock,
    sync_filesystem,
    send_to_drive,
    set_attribute,
    clone_file
}

pub BadFiles is Disk {
  fn draft(
    self,
    folder: system.OpenFile,
    name: [u8],
    overwrite: system.Overwrite,
    mode: Int?,
  ) -> Disk.draft {
    if @flaw_of(name)?.can_replace == false { return :failed(:other) }
    Disk.draft(folder, name, overwrite, mode)
  }

  forward open,
    open_like,
    open_to_change,
    open_above,
    save_target,
    draft_in_turn,
    draft_like,
    create_to_replace,
    publish,
    copy_range,
    read_at,
    read_at_yielding,
    write_at,
    sync,
    sync_yielding,
    resize,
    reserve,
    truncate_and_reopen,
    size,
    stat_file,
    lock,
    is_locked,
    sync_parent,
    unlink,
    keep_open,
    free_space,
    close,
    real_path
}
