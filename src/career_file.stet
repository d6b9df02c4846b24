// The file that a career is saved in, which one game at a time may play.
//
// A game holds a lock on the file for as long as it runs. A save puts a new file in the old one's
// place, so that a kill can't leave half of one, and locks the new file before it takes the name.
// That's why this doesn't call `io.save`, after which another game could get the lock first.
import bytes
import crc
import file_details
import io
import system { Disk, Overwrite }
import ./app { App, Snapshot }

pub table Problem | message: LogLine {
  already_begun   | "it already exists, so DAY can't be given"
  in_use          | "another game is playing this career"
  empty           | "it's empty"
  not_a_career    | "it isn't a career"
  damaged         | "it's cut short or damaged"
}

// A file has this, then a checksum of the rest, and then a Snapshot.
const heading = "True the Wheel career\n"

// Each move takes a hundred times as much memory as it does of the file.
const max_bytes = 1 << 20

fn encode(snapshot: Snapshot) -> List<u8> {
  body = bytes.encode(snapshot)
  concat([heading, crc.crc32(0, body).be_bytes(), body])
}

fn decode(contents: [u8]) -> App {
  App.resume(snapshot_in(contents)) else fail Problem.not_a_career
}

fn snapshot_in(contents: [u8]) -> Snapshot {
  if contents.is_empty() { fail Problem.empty }
  rest = contents.strip_prefix(heading) else fail Problem.not_a_career
  checksum = rest.be32(0) else fail Problem.damaged
  if checksum != crc.crc32(0, rest[4..]) { fail Problem.damaged }

  bytes.try_decode<Snapshot>(rest[4..]) else fail Problem.not_a_career
}

pub type CareerFile {
  path: Path,
  locked: io.File,
  // What this game last read or wrote there, which is all that a save may replace.
  contents: List<u8>,
  // Whether a save has put its file in place, but a power cut could still take that back.
  needs_sync: Bool = false,
}

// Fails if anything has this name. The first save makes the name durable, and until then a power
// cut has nothing to lose.
pub fn create(path: Path, snapshot: Snapshot) -> CareerFile {
  if path.display().ends_with("/") { fail io.error(path, :is_folder) }

  contents = encode(snapshot)
  CareerFile { path, locked: put_in_place(path, contents, none), contents }
}

pub fn open(path: Path) -> (CareerFile, App) {
  claim never uses files except [files.read, lock]

  locked = lock(path)
  contents = read_contents(locked)
  app = decode(contents)
  (CareerFile { path, locked, contents }, app)
}

pub fn CareerFile.save(edit self, snapshot: Snapshot) {
  contents = encode(snapshot)
  if contents.size > max_bytes { fail io.error(@path, :too_large) }

  exists = io.stat(@path) is not none
  if exists {
    fail_if_changed(@path, @contents)

    // If a copy has taken the file's place, another game may be playing it.
    if not is_at(@path, @locked) { @locked = lock(@path) }
  }

  @locked = put_in_place(@path, contents, if exists { @contents } else { none })
  @contents = contents
  @needs_sync = true
  io.sync_parent(file_details.resolve_link(@path))
  @needs_sync = false
}

// Saves unless the file already holds this career, so it works on one that can only be read.
pub fn CareerFile.save_if_needed(edit self, snapshot: Snapshot) {
  // If the file is missing or can't be read, the save puts it back or fails.
  found: Snapshot? = snapshot_in(read_contents(file_details.open_regular_file(@path))) catch _ {
    none
  }

  if found != snapshot or @needs_sync { @save(snapshot) }
}

// This goes by the bytes, since a file that's written in place keeps its identity, and may keep its
// size and time.
fn fail_if_changed(path: Path, expected: [u8]) {
  if read_contents(file_details.open_regular_file(path)) != expected {
    fail io.error(path, :changed)
  }
}

fn read_contents(file: io.File) -> List<u8> {
  file.read_all(max_bytes) catch io.Error { reason: :too_large, .. } { fail Problem.not_a_career }
}

fn lock(path: Path) -> io.File {
  file = file_details.open_regular_file(path)
  lock_alone(file)

  // Another game may have saved since the file was opened, and let go of this one for the next.
  if not is_at(path, file) { fail Problem.in_use }
  file
}

// An exclusive lock would need a file that can be written. So every game takes a shared one, and
// then looks for others. Of two that do so at the same instant, at most one goes on.
fn lock_alone(file: io.File) {
  if Disk.lock(file.handle, 0, 1, :shared) is :failed(reason) { fail file.error(reason) }
  match Disk.is_locked(file.handle, 0, 1) {
    :unlocked => {}
    :locked => fail Problem.in_use
    :failed(reason) => fail file.error(reason)
  }
}

fn is_at(path: Path, file: io.File) -> Bool {
  io.stat(path) is some(found) and found.is_same_file(file.stat())
}

// Replaces only a file that holds `replaced`, or with none, no file at all. Returns the new file,
// locked. After a failure, the old one is as it was.
fn put_in_place(path: Path, contents: [u8], replaced: [u8]?) -> io.File {
  target = file_details.resolve_link(path)
  name = target.name() else fail io.error(path, :is_folder)
  folder = match Disk.open_to_change(:path(target)) {
    :ok(opened) => opened
    :failed(reason) => fail io.error(path, reason)
  }

  overwrite: Overwrite = if replaced is none { :nothing } else { :writable }
  draft = match Disk.draft(folder, name.bytes, overwrite, none) {
    :ok(handle) => io.File.of(handle, path.display())
    :failed(reason) => fail io.error(path, reason)
  }

  publish(draft, contents, target, replaced) catch e {
    _ = Disk.unlink(draft.handle)
    fail e
  }

  draft
}

fn publish(draft: io.File, contents: [u8], target: Path, replaced: [u8]?) {
  lock_alone(draft)
  draft.add(contents)
  draft.sync()

  // A sync can take seconds, in which the file may have changed.
  if replaced is some(expected) { fail_if_changed(target, expected) }
  match Disk.publish(draft.handle, even_if_canceled: true, stays_open: true) {
    :done => {}
    // A rename may be made and still report a failure. The next save has to know the file as ours.
    _ if is_at(target, draft) => {}
    :failed(reason) => fail draft.error(reason)
    else => fail draft.error(:busy)
  }
}
