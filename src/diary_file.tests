import random
import system { FakeDisk }
import ./samples { game_of }

with Fs, Disk, FileInfo, FileControl = FakeDisk.new()

// A diary of 400 nights takes several blocks.
fn diary_of(night_count: Int) -> Diary {
  var made = Diary.new()
  played = game_of("8765 8765", "ac ca ab")
  for night in 0..night_count { made.note(u32(night), played) }
  made
}

// A diary whose file has just this many bytes.
fn diary_sized(size: Int) -> Diary {
  var made = Diary.new()
  while contents_for(made).size < size - 70 {
    made.note(u32(made.entries.size), game_of("8765 8765", "ac ca ab"))
  }

  for turns in 1..20 {
    for digits in 3..=9 {
      var longer = made
      longer.note(u32(10.pow(digits)), game_of("1", "ab ba ".repeat(turns)[..3 * turns]))
      if contents_for(longer).size == size { return longer }
    }
  }

  panic("no diary has {size} bytes")
}

fn save_diary(kept: Diary) {
  var (file, _) = open("diary")
  file.save(kept, even_if_unchanged: true)
}

fn saved_diary() -> Diary { open("diary").1 }

test "a missing or empty file is a new diary" {
  if each(true, false) { Fs.files["diary"] = [] }
  expect saved_diary() == Diary.new()
}

test "a diary reads back in order, as it grows and shrinks, and is just one file" {
  for night_count in [1, 400, 401, 2, 0] {
    var kept = diary_of(night_count)
    kept.note(1, game_of("8765 8765", ""))
    save_diary(kept)
    expect saved_diary() == kept and saved_diary().entries.keys() == kept.entries.keys()
    expect Fs.files.keys() == ["diary"] and Fs.files.get("diary") == contents_for(kept)
  }
}

fn expect_damaged(contents: [u8]) {
  Fs.files["diary"] = copy contents
  expect open("diary") fails :damaged
  expect Fs.files.get("diary") == contents
}

test "a diary that's cut short, or has any byte changed, is damaged and left alone" {
  whole = contents_for(diary_of(2))
  for at in 0..whole.size {
    if at > 0 { expect_damaged(whole[..at]) }
    var changed = copy whole
    changed[at] ^= 1
    expect_damaged(changed)
  }
}

test "a file isn't a diary just because there's one inside it" {
  expect_damaged(List.filled(4096, u8('x')) + contents_for(diary_of(2)))
}

test "whatever is added to a diary, the file is damaged and left alone" (
  first: u8,
  rest: List<u8>,
  repeats: u8,
) {
  whole = contents_for(diary_of(2))
  added = List.filled(Int(repeats) + 1, [first] + rest).join([])

  // A stopped save leaves zeros as far as the next block, so the file can't show who added those.
  if added.first_items(4096 - whole.size).all(byte => byte == 0) { return }
  expect_damaged(whole + added)
}

test "text is noticed wherever it starts and ends in a block" {
  whole = contents_for(diary_sized(each(100, 4095, 4096, 4097, 8192)))
  to_next_block = 4096 - whole.size % 4096
  for size in [1, 15, to_next_block, to_next_block + 1, to_next_block + 15, 4096, 8192, 10_000] {
    expect_damaged(whole + "hello\n".repeat(size).bytes[..size])
  }
}

// The file as a save leaves it, if it's stopped just before it cuts its spare copy off.
fn with_spare(whole: [u8]) -> List<u8> {
  concat([whole, List.filled(whole.size.round_up(4096) - whole.size, u8(0)), whole])
}

test "two diaries that are joined are damaged, even if either one's last save was stopped" {
  files = [100, 4095, 4097, 9000]
    .map(size => contents_for(diary_sized(size)))
    .flat_map(whole => [copy whole, with_spare(whole)])
  for first in files {
    for second in files { expect_damaged(first + second) }
  }
}

test "only one run has the diary, however often it saves, until it lets go" {
  var (file, _) = open("diary")
  expect open("diary") fails :in_use
  file.save(diary_of(1))
  file.save(diary_of(2))
  expect open("diary") fails :in_use
  file.release()
  expect saved_diary() == diary_of(2)
}

test "a missing folder, a folder, a device and a forbidden file are out of reach" {
  Fs.files["folder/diary"] = []
  Fs.denied = ["folder/diary"]
  paths: List<Path> = ["nowhere/diary", "folder", "/dev/null", "folder/diary"]
  for path in paths { expect open(path) fails :out_of_reach }
  expect Fs.files.keys() == ["folder/diary"]
}

// The fake disk also lists a file that has lost its name, for as long as it's open.
fn named_files() -> Map<Text, List<u8>> {
  var files = copy Fs.files
  files.retain((name, _) => not name.starts_with("\x00"))
  files
}

test "a file that something else has changed is left as it is" {
  save_diary(diary_of(1))
  var (file, _) = open("diary")
  trouble = match each(
    "written over",
    "cut",
    "added to",
    "restored",
    "replaced by a longer file",
    "replaced",
    "removed",
  ) {
    "written over" => {
      io.open_to_write("diary").write_at(0, "hello")
      Trouble.damaged
    }
    "cut" => {
      io.open_to_write("diary").resize(30)
      :damaged
    }
    "added to" => {
      io.open_to_write("diary").add("hello")
      :damaged
    }
    "restored" => {
      io.open_to_write("diary").write_at(0, contents_for(diary_of(5)))
      :out_of_reach
    }
    "replaced by a longer file" => {
      io.save("diary", contents_for(diary_of(1)) + "hello".bytes)
      :damaged
    }
    "replaced" => {
      io.save("diary", contents_for(diary_of(5)))
      :out_of_reach
    }
    else => {
      io.remove("diary")
      :out_of_reach
    }
  }

  files = named_files()
  expect file.save(diary_of(2)) fails trouble
  expect named_files() == files
}

test "an exact copy is in use while another run is in the middle of its first save there" {
  var (file, _) = open("diary")
  io.save("diary", with_spare(contents_for(Diary.new())))
  _other = open("diary")
  expect file.save(diary_of(1)) fails :in_use
}

type Step = start | save | save_and_lose_power | quit | write_over | replace_with_a_copy

// A run that's saving, with the number of nights in the diary that it last saw.
type Run { file: DiaryFile, night_count: Int }

// The model knows only what the file holds, and which run has taken it.
test "however runs and exact copies take turns, just one run saves, and no save is lost" {
  var rng = random.new(each(0..20)), runs: [Run?; 3] = [none, none, none]
  var night_count = 0, holder: Int? = none
  save_diary(diary_of(0))
  for _ in 0..100 {
    (step, who) = (Step.all[rng.below(Step.all.size)], rng.below(3))
    contents = contents_for(diary_of(night_count))
    match step {
      :start => if runs[who] is none {
        if holder is not none {
          expect open("diary") fails :in_use
        } else {
          (runs[who], holder) = (Run { file: open("diary").0, night_count }, who)
        }
      }
      :save | :save_and_lose_power => {
        var run = runs[who].take() else continue
        longer = diary_of(run.night_count + 1)
        if run.night_count != night_count {
          expect run.file.save(longer) fails :out_of_reach
        } else if holder is some(other) and other != who {
          expect run.file.save(longer) fails :in_use
        } else {
          run.file.save(longer)
          night_count += 1
          (runs[who], holder) = (Run { file: take run.file, night_count }, who)
          if step is :save_and_lose_power {
            (runs, holder) = ([none, none, none], none)
            Disk.restart(rng.below(4))
            save_diary(saved_diary())  // This tidies the file, as the next start would.
          }
        }
      }
      :quit => {
        runs[who] = none
        if holder == who { holder = none }
      }
      :write_over => io.open_to_write("diary", create: false).write_at(0, contents)
      :replace_with_a_copy => {
        io.save("diary", contents, durable: false)
        holder = none
      }
    }

    expect Fs.files.get("diary") == contents_for(diary_of(night_count))
  }
}

test "a full disk leaves the file as it was" {
  Fs.files["diary"] = each(List<u8>(), contents_for(diary_of(1)))
  files = copy Fs.files
  Fs.free_bytes = 10
  expect save_diary(diary_of(2)) fails :out_of_reach
  expect Fs.files == files
}

// Saves in a run that's stopped at the given change to the disk, or just after the save if that has
// fewer. Returns whether the save returned.
fn stopped_save(kept: Diary, how: Str, change: Int, seed: Int) -> Bool {
  if how == "power cut" { Disk.power_loss_after = change } else { Fs.failing_changes = [change] }
  var has_saved = true
  save_diary(kept) catch :out_of_reach { has_saved = false }
  Fs.failing_changes = []
  if how == "power cut" { Disk.restart(seed) }
  has_saved
}

test "wherever a save stops, the diary is the old one or the new one" {
  set_time_limit(120s)
  (before, after) = each((0, 1), (1, 2), (1, 400), (400, 401), (400, 1))
  if before > 0 { save_diary(diary_of(before)) }
  (how, seed) = each(("failure", 0), ("power cut", each(0..6)))
  last_change = if before > 0 { 7 } else { 16 }
  change = each(0..=last_change)
  has_saved = stopped_save(diary_of(after), how, change, seed)
  if change == last_change { expect has_saved }  // So no step was left out.

  found = saved_diary()
  expect found == diary_of(after) or (found == diary_of(before) and not has_saved)
}

test "after two stopped saves, the diary is no older than the last one that returned" {
  set_time_limit(120s)
  save_diary(diary_of(40))
  var allowed: List<Int> = [40]
  for (size, how, seed) in [(60, each("failure", "power cut"), 1), (50, "power cut", each(0..3))] {
    if stopped_save(diary_of(size), how, each(0..=7), seed) { allowed.clear() }
    allowed.push(size)
  }

  found = saved_diary()
  expect allowed.any(size => found == diary_of(size))
}

test "a diary that failed to grow into a new block still has the next run's save after a power cut" {
  save_diary(diary_sized(4096))
  _ = stopped_save(diary_sized(4100), "failure", each(0..=7), 0)
  save_diary(diary_sized(4104))
  Disk.restart(each(0..6))
  expect saved_diary() == diary_sized(4104)
}

// Saves these in turn, in a run that stops at its first failure. Returns how many were saved.
fn save_each(diaries: [Diary]) -> Int {
  var (file, _) = open("diary") catch :out_of_reach { return 0 }
  for at, kept in diaries {
    file.save(kept, even_if_unchanged: true) catch :out_of_reach { return at }
  }

  diaries.size
}

// The second save's spare copy starts a block earlier than the first's, and runs over its start.
test "a diary opens if a power cut brings back one spare copy, and tears the next one over it" {
  [long, undone, next] = [8196, 8188, 8192].map(diary_sized) else panic("there are three")
  for seed in 0..200 {
    io.save("diary", contents_for(long))
    Disk.power_loss_after = 7
    expect save_each([undone, next]) == 1
    Disk.restart(seed)
    expect saved_diary() == undone
  }
}

// A power cut can also bring back what an earlier save cut off, mixed with the next one's bytes.
test "whatever a series of stopped runs leaves, the diary opens with the last save that returned" {
  set_time_limit(120s)
  var rng = random.new(each(0..4))
  sizes = [100, 104, 600, 4090, 4096, 4100, 8188, 8192, 8196, 8200, 12_290]
  diaries = sizes.map(diary_sized)
  for _ in 0..500 {
    var at = rng.below(sizes.size)
    io.save("diary", contents_for(diaries[at]))
    var allowed: List<Int> = [at]
    for _ in 0..3 {
      // As in play, a diary grows by a turn at a time, and can lose a whole game at once.
      steps = List.filled_by(3, _ => {
        near = sizes.count(size => size < sizes[at] + 20)
        at = if rng.below(4) == 0 { rng.below(near) } else { max(near - 1 - rng.below(3), 0) }
        at
      })

      (is_power_cut, change) = (rng.below(3) > 0, rng.below(16))
      if is_power_cut { Disk.power_loss_after = change } else { Fs.failing_changes = [change] }
      saved_count = save_each(steps.map(step => copy diaries[step]))
      Fs.failing_changes = []
      if is_power_cut or rng.below(2) == 0 { Disk.restart(rng.below(1000)) }
      if saved_count > 0 { allowed = [steps[saved_count - 1]] }
      if saved_count < steps.size { allowed.push(steps[saved_count]) }

      found = saved_diary()
      at = diaries.find(found) else panic("it was never saved")
      expect allowed.has(at)
    }
  }
}
