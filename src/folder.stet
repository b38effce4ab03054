// The buffer's folder. Each file in it is saved whole, with a checksum.
//
// Nobody may be watching the rig, so a disk that fails is tried again until it works. These calls
// fail only if their task is canceled meanwhile.
import backoff
import crc
import file_changes
import io

const checksum_bytes = 4
const spare_file = "spare"
const probe_file = "probe"

// A disk can run out of files as well as bytes, so these empty ones are part of the spare room.
const spare_entries = ["spare-1", "spare-2", "spare-3", "spare-4"]

// A bad sector never gets better, and mustn't hold up the samples behind it.
const max_bad_reads = 5

pub type Folder { files: io.Folder, lock: io.Lock }

pub data InUse {}

InUse is Shown {
  fn text(self) -> LogLine { "another forwarder is using this buffer" }
}

// Unlike the other calls, this gives up at once, since the technician is there to see why.
pub fn Folder.open(path: Path) -> Folder {
  claim if succeeds {
    file_changes.remove_temps returned _ and io.Folder.sync returned _
  }

  io.make_folders(path)
  files = io.Folder.open_to_edit(path)
  lock = files.lock(0s) catch io.Error { reason: :busy, .. } { fail InUse {} }
  _ = file_changes.remove_temps(path)  // The allowance has no room for a killed save's leftovers.

  // A run that was killed may have left files whose names wouldn't yet survive a power cut.
  files.sync()
  Folder { files, lock }
}

pub fn Folder.names(self) -> List<Text> { keep_trying(() => @files.list_names()) }

pub fn Folder.save(self, name: Str, take contents: List<u8>) {
  contents.put_be32(crc.crc32c(0, contents))
  keep_trying(() => @try_save(name, contents))
}

fn Folder.try_save(self, name: Str, contents: [u8]) {
  @files.save(name, contents) catch io.Error { reason: :full, .. } {
    @files.remove(spare_file)
    for entry in spare_entries { @files.remove(entry) }
    @files.save(name, contents)
  }
}

// Holds this much of the disk until a save finds the disk full, and returns false if it can't be
// spared. Freeing a segment takes a save, so without this a full disk would stop all work.
pub fn Folder.hold_spare_room(self, size: Size) -> Bool {
  keep_trying(() => {
    if @files.stat(spare_file) is some(held) {
      if held.size == size and spare_entries.all(entry => @files.exists(entry)) { return true }
      @files.remove(spare_file)  // An earlier run wanted other spare room.
    }

    if @free_bytes() is some(free) and free < 2 * size { return false }

    // A disk with a quota says that it has room, and only a save shows that it hasn't.
    {
      for entry in spare_entries { @files.save(entry, []) }
      @files.save(spare_file, List.filled(size, u8(0)))
    } catch io.Error { reason: :full, .. } {
      return false
    }

    true
  })
}

pub type Loaded = intact(List<u8>) | missing | damaged

pub fn Folder.load(self, name: Str) -> Loaded {
  var bad_reads = 0
  keep_trying(() => verify(@files.read(name)) catch e {
    if e.reason is :missing { return Loaded.missing }
    if e.reason is :other and @is_disk_working() { bad_reads += 1 }
    if bad_reads < max_bad_reads { fail e }
    Loaded.damaged
  })
}

// Tells a bad sector from a disk that's failing altogether, whose files may be fine when it's back.
// This writes, since a read may be answered from memory. An empty file takes none of the allowance.
fn Folder.is_disk_working(self) -> Bool {
  {
    @try_save(probe_file, [])
    @files.remove(probe_file, durable: false)
  } catch _ {
    return false
  }

  true
}

fn verify(take saved: List<u8>) -> Loaded {
  size = saved.size - checksum_bytes
  if size < 0 or saved.be32(size) != crc.crc32c(0, saved[..size]) { return :damaged }
  saved.truncate(size)
  :intact(saved)
}

// After a power cut the file may be back, unless something has been saved since.
pub fn Folder.remove(self, name: Str) { keep_trying(() => @files.remove(name, durable: false)) }

// Makes the removals so far outlast a power cut.
pub fn Folder.sync(self) {
  claim if succeeds { io.Folder.sync returned _ }

  keep_trying(() => @files.sync())
}

// Returns none if the disk won't say.
pub fn Folder.free_bytes(self) -> Int? {
  if Disk.free_space(@files.handle) is :ok(free) { free } else { none }
}

fn keep_trying<T>(attempt: fn() -> T fails io.Error) -> T {
  var pauses = backoff.Backoff.new(max_attempts: Int.max_value(), max_delay: 30s)
  loop {
    return attempt() catch e {
      if e.reason is not :canceled { Log.line("the buffer's disk is failing: {e}") }
      if pauses.wait() { continue }
      fail e
    }
  }
}
