// The bytes of the diary's file. It knows nothing about the disk.
//
// Between saves, the file holds one copy of the diary. During a save it also holds a spare:
//
//     front copy | zeros, to the end of its block | filler, if it's to grow a block | spare copy
//
// A save can be stopped at any point, so the diary is the first copy that's whole. What follows
// that copy has to look like the remains of a save, or the file is damaged.
import bytes
import crc
import ./diary { Diary }

// A copy is this signature, the size and the checksum of the diary's bytes, and then those bytes.
pub const signature = "coolside diary\n"
const header_size = signature.size + 8

// A spare copy starts on a block of its own, so that a torn write can't harm both copies.
const block_size = 4096

// Returns what the file should hold.
pub fn contents_for(kept: Diary) -> List<u8> { with_header(bytes.encode(kept)) }

fn with_header(body: [u8]) -> List<u8> {
  claim checked_body(result) == body

  var contents = copy signature.bytes
  contents.put_be32(u32(body.size))
  contents.put_be32(crc.crc32(0, body))
  contents.extend(body)
  contents
}

// Returns the diary's bytes from the copy that these start with, if it's whole.
fn checked_body(contents: [u8]) -> [u8]? {
  rest = try contents.strip_prefix(signature)
  (size, checksum) = (try rest.be32(0), try rest.be32(4))
  body = try rest.slice(8, 8 + Int(size))
  if crc.crc32(0, body) == checksum { body } else { none }
}

// Returns what a save adds past the end of the file, and where that starts. It's any filler, and
// then the spare copy of `contents`.
pub fn spare_for(contents: [u8], file_size: Size) -> (Size, List<u8>) {
  // A new block whose first sync fails stays lost until it's cut off. So any that the front copy
  // will grow into are written along with the spare, while they still can be. They start as a copy
  // does, since zeros could hide the signature of an earlier spare from `is_leftover`.
  first_free = file_size.round_up(block_size)
  filler = contents.first_items(max(contents.size.round_up(block_size) - first_free, 0))
  (first_free, filler + contents)
}

// Returns the first whole copy, or none if the file is damaged.
pub fn diary_in(contents: [u8]) -> Diary? {
  for at in 0..contents.size by block_size {
    body = checked_body(contents[at..]) else continue
    end = at + header_size + body.size
    if end < contents.size and not is_leftover(contents, at, end) { return none }
    return bytes.try_decode<Diary>(body)
  }

  none
}

// Whether a save that was cut short may have left what follows the copy from `start` to `end`. The
// next save erases that, so README.md gives this rule.
fn is_leftover(contents: [u8], start: Size, end: Size) -> Bool {
  has_sign_of_a_save = has_gap_before_spare(contents, end)
    or has_start_of_spare(contents, end)
    or has_end_of_spare(contents, start, end)
  has_sign_of_a_save and not has_stray_signature(contents)
}

// The gap before a spare copy is all zeros, unless the diary had just got shorter.
fn has_gap_before_spare(contents: [u8], end: Size) -> Bool {
  contents[end..].first_items(max(end.round_up(block_size) - end, 1)).all(byte => byte == 0)
}

// Whether a later block starts with the signature, or with as much of it as the file has room for.
fn has_start_of_spare(contents: [u8], end: Size) -> Bool {
  for at in end.round_up(block_size)..contents.size by block_size {
    if signature.starts_with(contents[at..].first_items(signature.size)) { return true }
  }

  false
}

// A power cut can bring back the last save's spare copy, with the next one's torn over its start.
// Its end is left, since a diary grows by only a turn at a time.
fn has_end_of_spare(contents: [u8], start: Size, end: Size) -> Bool {
  (contents.size - end) % block_size == 0
    and contents.ends_with(contents[start..end].last_items(header_size))
}

// Whether a copy starts where no save would put one, as it does when two diaries are joined.
fn has_stray_signature(contents: [u8]) -> Bool {
  var at = 0
  while contents[at..].find_bytes(signature) is some(offset) {
    if (at + offset) % block_size != 0 { return true }
    at += offset + signature.size
  }

  false
}

pub proof fn reads_back(kept: Diary) {
  claim if contents_for(kept) returns contents {
    if diary_in(contents) returns decoded { decoded is some(found) and identical(found, kept) }
  }

  maps_go_by_entries()
}
