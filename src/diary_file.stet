// The file that the diary is kept in. Its bytes are described in src/diary_format.stet.
//
// A run holds a lock on the file itself, to keep other runs out. `io.save` would put a new file at
// that name, with no lock on it, so the file is written in place. A save goes like this:
//
// 1. If an exact copy has replaced the file, as syncing does, the run moves its lock to that.
// 2. It checks that the file still holds what this run left there.
// 3. It adds a spare copy past the end, after filler for any blocks that the diary will grow into.
// 4. It writes over the copy at the front, and cuts the rest off once that's whole again.
import io
import ./diary { Diary, Trouble }
import ./diary_format { contents_for, diary_in, signature }

// Other runs are kept out until this is released or dropped, or the program is killed.
pub type DiaryFile {
  path: Path,
  locked: io.File,
  // What this run last read or wrote. It's frozen so that borrowing the file doesn't copy it.
  contents: Frozen<List<u8>>,
}

// Returns the file, with the diary that it holds. It's created if it's missing.
pub fn open(path: Path) -> (DiaryFile, Diary) fails Trouble {
  {
    if io.stat(path) is some(found) and found.kind is not :file { fail Trouble.out_of_reach }
    var locked = lock(path)

    // An empty file has no copy to fall back on, so the first one isn't written in place.
    if locked.size() == 0 {
      io.save(path, contents_for(Diary.new()))
      locked = lock(path)
    }

    contents = read_contents(locked)
    kept = diary_in(contents) else fail Trouble.damaged
    (DiaryFile { path, locked, contents: Frozen.of(contents) }, kept)
  } catch io.Error(_) {
    fail Trouble.out_of_reach
  }
}

fn lock(path: Path, create: Bool = true) -> io.File {
  file = io.open_to_write(path, create)
  file.lock(0s) catch io.Error { reason: :busy, .. } { fail Trouble.in_use }

  // Another run may have just put a new diary in this one's place.
  if not (io.stat(path) is some(named) and named.is_same_file(file.stat())) { fail Trouble.in_use }
  file
}

// Some other file may be huge, or have a diary inside it, so its first bytes decide.
fn read_contents(file: io.File) -> List<u8> {
  if file.read_exact(0, signature.size) != signature.bytes { fail Trouble.damaged }
  file.read_all()
}

// Replaces the diary, unless something else has changed the file. Wherever this stops, the file
// holds either the old diary or the new one.
pub fn DiaryFile.save(edit self, kept: Diary, even_if_unchanged: Bool = false) fails Trouble {
  contents = contents_for(kept)
  if contents == @contents.value and not even_if_unchanged { return }

  // A signal cancels this task, and a save that's under way should still finish.
  as_cleanup(() => {
    // Opening it again shows whether it still has its name, and may still be written.
    file = io.open_to_write(@path, create: false)
    if @is_exact_copy(file) { @move_to_copy() }
    @check_unchanged(file)
    @write_over(file, contents)
  }) catch io.Error(_) {
    fail Trouble.out_of_reach
  }

  @contents = Frozen.of(contents)
}

fn DiaryFile.is_locked(self, file: io.File) -> Bool { file.stat().is_same_file(@locked.stat()) }

// If another run is opening the copy just now, there's a spare after the same diary.
fn DiaryFile.is_exact_copy(self, file: io.File) -> Bool {
  not @is_locked(file) and read_contents(file).starts_with(@contents.value)
}

// Takes the file that has replaced the diary. Whatever put it there may not have synced it, and a
// power cut mustn't bring the old one back.
fn DiaryFile.move_to_copy(edit self) {
  @locked = lock(@path, create: false)
  @locked.sync()
  io.sync_parent(@path)
}

fn DiaryFile.check_unchanged(self, file: io.File) {
  found = read_contents(file)
  if found != @contents.value or not @is_locked(file) {
    fail if diary_in(found) is none { Trouble.damaged } else { Trouble.out_of_reach }
  }
}

fn DiaryFile.write_over(self, file: io.File, contents: [u8]) {
  (at, spare) = diary_format.spare_for(contents, @contents.size)
  write(file, at, spare) catch e {
    @locked.resize(@contents.size)  // After a failed sync, `file` can't do this.
    fail e
  }

  write(file, 0, contents)
  file.resize(contents.size)
}

fn write(file: io.File, at: Size, contents: [u8]) {
  file.write_at(at, contents)
  file.sync()
}

// Lets another run have the diary.
pub fn DiaryFile.release(self) {
  @locked.unlock() catch _ {}  // The lock then lasts until this run ends.
}
