// The file that the diary is kept in.
//
// A run holds a lock on the file itself, to keep other runs out. `io.save` would put a new file at
// that name, with no lock on it, so the file is written in place. To make that safe, a save first
// adds a spare copy past the end, and cuts it off once the copy at the front is whole again.
import bytes
import crc
import io
import ./diary { Diary, Trouble }

// A copy is this signature, the size and the checksum of the diary's bytes, and then those bytes.
const signature = "coolside diary\n"
const header_size = signature.size + 8

// A spare copy starts on a block of its own, so that a torn write can't harm both copies.
const block_size = 4096

// Returns what the file should hold.
pub fn contents_for(kept: Diary) -> List<u8> { with_header(bytes.encode(kept)) }

fn with_header(body: [u8]) -> List<u8> {
  claim checked_body(result) == body

  var contents = copy signature.bytes
  contents.put_be32(u32(body.size))
  contents.put_be32(crc.crc32(0, body))
  contents.extend(body)
  contents
}

// Returns the diary's bytes from the copy that these start with, if it's whole.
fn checked_body(contents: [u8]) -> [u8]? {
  rest = try contents.strip_prefix(signature)
  (size, checksum) = (try rest.be32(0), try rest.be32(4))
  body = try rest.slice(8, 8 + Int(size))
  if crc.crc32(0, body) == checksum { body } else { none }
}

// Returns the first whole copy, or none if the file is damaged.
fn diary_in(contents: [u8]) -> Diary? {
  for at in 0..contents.size by block_size {
    body = checked_body(contents[at..]) else continue
    end = at + header_size + body.size
    if end < contents.size and not is_leftover(contents, at, end) { return none }
    return bytes.try_decode<Diary>(body)
  }

  none
}

// Whether a save that was cut short may have left what follows the copy from `start` to `end`. The
// next save erases that, so README.md gives this rule.
fn is_leftover(contents: [u8], start: Size, end: Size) -> Bool {
  if has_stray_signature(contents) { return false }

  // The gap before a spare copy is all zeros, unless the diary had just got shorter.
  next_block = end.round_up(block_size)
  if contents[end..].first_items(max(next_block - end, 1)).all(byte => byte == 0) { return true }

  for at in next_block..contents.size by block_size {
    if signature.starts_with(contents[at..].first_items(signature.size)) { return true }
  }

  // A power cut can bring back the last save's spare copy, with the next one's torn over its start.
  // Its end is left, since a diary grows by only a turn at a time.
  (contents.size - end) % block_size == 0
    and contents.ends_with(contents[start..end].last_items(header_size))
}

// Whether a copy starts where no save would put one, as it does when two diaries are joined.
fn has_stray_signature(contents: [u8]) -> Bool {
  var at = 0
  while contents[at..].find_bytes(signature) is some(offset) {
    if (at + offset) % block_size != 0 { return true }
    at += offset + signature.size
  }

  false
}

pub proof fn reads_back(kept: Diary) {
  claim if contents_for(kept) returns contents {
    if diary_in(contents) returns decoded { decoded is some(found) and identical(found, kept) }
  }

  maps_go_by_entries()
}

// Other runs are kept out until this is released or dropped, or the program is killed.
pub type DiaryFile { path: Path, locked: io.File }

// Returns the file, with the diary and the bytes that it holds. It's created if it's missing.
pub fn open(path: Path) -> (DiaryFile, Diary, List<u8>) fails Trouble {
  {
    if io.stat(path) is some(found) and found.kind is not :file { fail Trouble.out_of_reach }
    var locked = lock(path)

    // An empty file has no copy to fall back on, so the first one isn't written in place.
    if locked.size() == 0 {
      io.save(path, contents_for(Diary.new()))
      locked = lock(path)
    }

    contents = read_contents(locked)
    kept = diary_in(contents) else fail Trouble.damaged
    (DiaryFile { path, locked }, kept, contents)
  } catch io.Error(_) {
    fail Trouble.out_of_reach
  }
}

fn lock(path: Path, create: Bool = true) -> io.File {
  file = io.open_to_write(path, create)
  file.lock(0s) catch io.Error { reason: :busy, .. } { fail Trouble.in_use }

  // Another run may have just put a new diary in this one's place.
  if not (io.stat(path) is some(named) and named.is_same_file(file.stat())) { fail Trouble.in_use }
  file
}

// Some other file may be huge, or have a diary inside it, so its first bytes decide.
fn read_contents(file: io.File) -> List<u8> {
  if file.read_exact(0, signature.size) != signature.bytes { fail Trouble.damaged }
  file.read_all()
}

// Replaces the contents, unless something else has changed them since they were `before`. Wherever
// this stops, the file holds either the old diary or the new one.
pub fn DiaryFile.save(edit self, before: [u8], after: [u8]) fails Trouble {
  {
    // Opening it again shows whether it still has its name, and may still be written.
    file = io.open_to_write(@path, create: false)

    // If another run is opening a copy just now, there's a spare after the same diary.
    if not @is_locked(file) and read_contents(file).starts_with(before) { @move_to_copy() }

    found = read_contents(file)
    if found != before or not @is_locked(file) {
      fail if diary_in(found) is none { Trouble.damaged } else { Trouble.out_of_reach }
    }

    // A new block whose first sync fails stays lost until it's cut off. So any that the front copy
    // will grow into are written along with the spare, while they still can be. They start as a
    // copy does, since zeros could hide the signature of an earlier spare from `is_leftover`.
    first_free = before.size.round_up(block_size)
    filler = after.first_items(max(after.size.round_up(block_size) - first_free, 0))
    write(file, first_free, filler + after) catch e {
      @locked.resize(before.size)  // After a failed sync, `file` can't do this.
      fail e
    }

    write(file, 0, after)
    file.resize(after.size)
  } catch io.Error(_) {
    fail Trouble.out_of_reach
  }
}

fn DiaryFile.is_locked(self, file: io.File) -> Bool { file.stat().is_same_file(@locked.stat()) }

// Takes the file that has replaced the diary. Whatever put it there may not have synced it, and a
// power cut mustn't bring the old one back.
fn DiaryFile.move_to_copy(edit self) {
  @locked = lock(@path, create: false)
  @locked.sync()
  io.sync_parent(@path)
}

fn write(file: io.File, at: Size, contents: [u8]) {
  file.write_at(at, contents)
  file.sync()
}

// Lets another run have the diary.
pub fn DiaryFile.release(self) {
  @locked.unlock() catch _ {}  // The lock then lasts until this run ends.
}
