// The buffer's folder. Each file in it is saved whole, with a checksum.
//
// Nobody may be watching the rig, so a disk that fails is tried again until it works. These calls
// fail only if their task is canceled meanwhile. One bad file isn't a failing disk, so the calls on
// a file that's already there can give up on it.
import backoff
import crc
import file_changes
import io

const checksum_bytes = 4
const spare_file = "spare"
const probe_file = "probe"

// A disk can run out of files as well as bytes, so these empty ones are part of the spare room.
const spare_entries = ["spare-1", "spare-2", "spare-3", "spare-4"]

// A bad sector never gets better, and mustn't hold up the samples behind it.
const max_bad_tries = 5

pub type Folder { files: io.Folder, lock: io.Lock }

pub data InUse {}

InUse is Shown {
  fn text(self) -> LogLine { "another forwarder is using this buffer" }
}

// Unlike the other calls, this gives up at once, since the technician is there to see why.
pub fn Folder.open(path: Path) -> Folder {
  claim if succeeds {
    file_changes.remove_temps returned _ and io.Folder.sync returned _
  }

  io.make_folders(path)
  files = io.Folder.open_to_edit(path)
  lock = files.lock(0s) catch io.Error { reason: :busy, .. } { fail InUse {} }
  _ = file_changes.remove_temps(path)  // The allowance has no room for a killed save's leftovers.

  // A run that was killed may have left files whose names wouldn't yet survive a power cut.
  files.sync()
  Folder { files, lock }
}

pub fn Folder.names(self) -> List<Text> { keep_trying(() => @files.list_names()) }

pub fn Folder.save(self, name: Str, take contents: List<u8>) {
  contents.put_be32(crc.crc32c(0, contents))
  keep_trying(() => @try_save(name, contents))
}

// Like `save`, but returns false if the file that's there is bad. It may have been replaced even
// so.
pub fn Folder.replace(self, name: Str, take contents: List<u8>) -> Bool {
  contents.put_be32(crc.crc32c(0, contents))
  @unless_bad(() => {
    @try_save(name, contents)
    true
  }) else false
}

fn Folder.try_save(self, name: Str, contents: [u8]) {
  @files.save(name, contents) catch io.Error { reason: :full, .. } {
    @files.remove(spare_file)
    for entry in spare_entries { @files.remove(entry) }
    @files.save(name, contents)
  }
}

// Holds this much of the disk until a save finds the disk full, and returns false if it can't be
// spared. Freeing a segment takes a save, so without this a full disk would stop all work.
pub fn Folder.hold_spare_room(self, size: Size) -> Bool {
  keep_trying(() => {
    if @files.stat(spare_file) is some(held) {
      if held.size == size and spare_entries.all(entry => @files.exists(entry)) { return true }
      @files.remove(spare_file)  // An earlier run wanted other spare room.
    }

    if @free_bytes() is some(free) and free < 2 * size { return false }

    // A disk with a quota says that it has room, and only a save shows that it hasn't.
    {
      for entry in spare_entries { @files.save(entry, []) }
      @files.save(spare_file, List.filled(size, u8(0)))
    } catch io.Error { reason: :full, .. } {
      return false
    }

    true
  })
}

pub fn is_spare_room(name: Str) -> Bool { name == spare_file or spare_entries.has(name) }

pub type Loaded = intact(List<u8>) | missing | damaged

// A file that's too precious to give up on for its permissions is waited for, if they're the
// trouble.
pub fn Folder.load(self, name: Str, waits_if_denied: Bool = false) -> Loaded {
  @unless_bad(waits_if_denied, () => {
    verify(@files.read(name)) catch io.Error { reason: :missing, .. } { Loaded.missing }
  }) else :damaged
}

// Returns none if the attempt keeps failing on account of its own file.
fn Folder.unless_bad<T>(
  self,
  waits_if_denied: Bool = false,
  attempt: fn() -> T fails io.Error,
) -> T? {
  var bad_tries = 0
  keep_trying(() => some(attempt()) catch e {
    may_be_bad = e.reason is :other | :is_folder | :link | :not_file
      or (e.reason is :denied and not waits_if_denied)
    if may_be_bad and @is_disk_working() { bad_tries += 1 }
    if bad_tries < max_bad_tries { fail e }
    none
  })
}

// Tells a bad sector from a disk that's failing altogether, whose files may be fine when it's back.
// This writes, since a read may be answered from memory. An empty file takes none of the allowance.
fn Folder.is_disk_working(self) -> Bool {
  {
    @try_save(probe_file, [])
    @files.remove(probe_file, durable: false)
  } catch _ {
    return false
  }

  true
}

fn verify(take saved: List<u8>) -> Loaded {
  size = saved.size - checksum_bytes
  if size < 0 or saved.be32(size) != crc.crc32c(0, saved[..size]) { return :damaged }
  saved.truncate(size)
  :intact(saved)
}

// Returns false if the file won't go, though the disk works. That harms no sample, so it's decided
// with no pause. After a power cut a removed file may be back, unless something has been saved
// since.
pub fn Folder.remove(self, name: Str) -> Bool {
  keep_trying(() => {
    @files.remove(name, durable: false) catch e {
      if not @is_disk_working() { fail e }
      return @try_remove(name)
    }

    true
  })
}

fn Folder.try_remove(self, name: Str) -> Bool {
  @files.remove(name, durable: false) catch _ { return false }
  true
}

// Waits until one of these files can be removed, and returns its position.
pub fn Folder.remove_one_of(self, names: [Text]) -> Int {
  keep_trying(() => names.find_where(name => @try_remove(name)) else fail @files.error("", :other))
}

// Makes the removals so far outlast a power cut.
pub fn Folder.sync(self) {
  claim if succeeds { io.Folder.sync returned _ }

  keep_trying(() => @files.sync())
}

// Returns none if the disk won't say.
pub fn Folder.free_bytes(self) -> Int? {
  if Disk.free_space(@files.handle) is :ok(free) { free } else { none }
}

fn keep_trying<T>(attempt: fn() -> T fails io.Error) -> T {
  var pauses = backoff.Backoff.new(max_attempts: Int.max_value(), max_delay: 30s)
  loop {
    return attempt() catch e {
      if e.reason is not :canceled { Log.line("the buffer's disk is failing: {e}") }
      if pauses.wait() { continue }
      fail e
    }
  }
}
