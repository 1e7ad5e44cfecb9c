// Several runs of the real main on one simulated machine, which share a diary.
import codec
import sim
import extra/tui { Frame }
import server/scenarios {
  CommandResult, HostProcess, run_command, power_loss, read_file, read_file_bytes, remove_file,
  set_disk_fault, start_command, wait, write_file,
}
import ./deal
import ./main as program
import ./player { down, escape, hinted_key, pasted }
import ./screens {
  Shown, last_frame, notice_row, picture_of, picture_on, shown_on, smallest_window,
}

const home_diary = "/tmp/.coolside"
const damaged = "The diary is damaged, so nothing is being saved."
const in_use = "The diary is in use, so nothing is being saved."
const out_of_reach = "The diary is out of reach, so nothing is being saved."

fn on_a_machine(scene: fn()) {
  scenarios.run(program.main, autostart: false, settings: ["HOME=/tmp"], scene)
}

// Starts it on a terminal of the smallest size.
fn launch(arguments: Str) -> HostProcess {
  run = start_command(arguments, has_terminal: true)
  run.resize(smallest_window.0, smallest_window.1)
  run
}

fn start(arguments: Str) -> HostProcess {
  run = launch(arguments)
  wait(1s)
  run
}

fn frame_of(run: HostProcess) -> Frame { last_frame(run.terminal_output()) }

fn shown(run: HostProcess) -> Shown { shown_on(frame_of(run)) }

fn press(run: HostProcess, keys: Str) -> Shown {
  run.type_text(keys)
  wait(1s)
  shown(run)
}

// Presses the keys, and returns the heading and the rows of the diary's page.
fn page_after(run: HostProcess, keys: Str) -> List<Text> {
  _ = press(run, keys)
  lines = frame_of(run).text().lines()[1..notice_row]
  lines.filter(line => not line.is_blank()).map(line => "{line.trim()}")
}

fn quit(run: HostProcess) {
  run.type_text("q")
  expect run.wait_for_exit(1s) == 0
}

// What it wrote once it had given the screen back.
fn last_words(run: HostProcess) -> Text {
  (_, some(after)) =
    run.terminal_output().cut_text(screens.leaves_screen) else panic("it's still running")
  after.cut_text("coolside: ").1?.trim() else ""
}

fn follow_hints(run: HostProcess) -> Shown {
  loop {
    now = press(run, hinted_key(press(run, "h").notice))
    if not now.prompt.starts_with("Press a pile's letter") { return now }
  }
}

fn is_at_deal(run: HostProcess, night: u32) -> Bool {
  picture_on(frame_of(run)) == picture_of(deal.for_night(night), none)
}

test "an unfinished night reopens as it was left, however the run ended" with scenarios {
  set_time_limit(120s)
  on_a_machine(() => {
    first = start("--night 1")
    _ = press(first, "agae")
    left = picture_on(frame_of(first))
    expect press(first, "b").prompt.starts_with("Holding")
    match each("q", "Ctrl-C", "closed", "killed", "power cut") {
      "q" => quit(first)
      "Ctrl-C" => first.type_text("\x03")
      "closed" => first.signal(:hup)
      "killed" => first.signal(:kill)
      else => power_loss()
    }

    wait(1s)
    second = start("")
    expect shown(second) == Shown { title: "night 1 · turn 2 · 24 cards", notice: "Welcome back." }
    piles = picture_on(frame_of(second))
    expect piles == left
    for (pile, number, warmth) in [(4, 3, "cool"), (0, 5, "cool"), (6, 6, "mild")] {
      end = piles[pile].last_items(3)
      expect end[0].starts_with("╭ {number} ") and end[1].contains(warmth)
    }

    expect press(second, "uu").title == "night 1 · turn 0 · 24 cards" and is_at_deal(second, 1)
    expect press(second, "u").notice == "There's nothing to undo."
    quit(second)
    expect last_words(second) == ""
  })
}

test "n leaves a night without asking, and the page leads back to it" with scenarios {
  on_a_machine(() => {
    run = start("--night 1")
    stuck = press(run, "bgdt").prompt
    expect stuck.starts_with("You're stuck")
    expect press(run, "n") == Shown { title: "night 2 · turn 0 · 24 cards" }
    expect page_after(run, "l") == ["1 night, 0 slept", "▸ night 1 · turn 2 · 24 cards"]
    expect press(run, "\r")
      == Shown { title: "night 1 · turn 2 · 24 cards", notice: "Welcome back.", prompt: stuck }
    expect press(run, "uuh").notice == "Found a win in 27 moves. Lay 1 card from e on b."
  })
}

test "a pillow that was turned stays turned after a kill, until it's undone" with scenarios {
  on_a_machine(() => {
    first = start("--night 1")
    _ = press(first, "at")
    left = picture_on(frame_of(first))
    first.signal(:kill)

    second = start("")
    expect shown(second) == Shown { title: "night 1 · turn 1 · 24 cards", notice: "Welcome back." }
    expect picture_on(frame_of(second)) == left
    expect press(second, "bt").notice == "You've already turned the pillow tonight."
    expect press(second, "udt").notice == "You turn the pillow over."
  })
}

test "a night that reopens with the pillow as its only move says so" with scenarios {
  on_a_machine(() => {
    first = start("--night 1")
    _ = press(first, "bg")
    quit(first)
    expect shown(start("")) == Shown {
      title: "night 1 · turn 1 · 24 cards",
      notice: "Welcome back.",
      prompt: screens.only_the_pillow,
    }
  })
}

// An earlier version wrote this after `a` `g` on night 1, and then `n` `a` `t`.
const earlier_diary = "636f6f6c736964652064696172790a000000334316556182abed60fa64018334073814f858a1"
  + "03610ab81545e4060001e01818028334073814f858a103610ab81545e4000001e0181802"

test "an earlier version's diary opens, and the same keys still write the same bytes"
    with scenarios {
  on_a_machine(() => {
    contents = codec.from_hex(earlier_diary) else panic("it isn't hex")
    write_file(home_diary, contents)
    reopened = start("")
    expect page_after(reopened, "l")
      == ["2 nights, 0 slept", "▸ night 2 · turn 1 · 24 cards", "night 1 · turn 1 · 24 cards"]

    _ = press(start("--night 1 --diary new"), "agnat")
    expect read_file_bytes("new") == contents
  })
}

test "a best gets better, and outlasts undoing and a slower win" with scenarios {
  set_time_limit(120s)
  on_a_machine(() => {
    run = start("--night 1")
    _ = press(run, "ag")
    expect follow_hints(run).prompt == "You're asleep, after 32 turns. Good night."
    expect page_after(run, "l") == ["1 night, 1 slept", "▸ night 1 · turn 32 · 0 cards · best 32"]
    expect press(run, "\r") == Shown { title: "night 1 · turn 0 · 24 cards" } and is_at_deal(run, 1)
    expect follow_hints(run).prompt == "You're asleep, after 27 turns. Good night."
    expect page_after(run, "ul") == ["1 night, 1 slept", "▸ night 1 · turn 26 · 8 cards · best 27"]
    _ = press(run, escape)
    expect press(run, "u".repeat(26)).title == "night 1 · turn 0 · 24 cards"
    _ = press(run, "eg")
    expect follow_hints(run).prompt == "You're asleep, after 31 turns. Good night."
    expect page_after(run, "l") == ["1 night, 1 slept", "▸ night 1 · turn 31 · 0 cards · best 27"]
  })
}

test "a night that's typed is remembered as the last, but isn't kept until it's played"
    with scenarios {
  on_a_machine(() => {
    first = start("--night 7")
    expect page_after(first, "l") == ["0 nights, 0 slept"]
    expect page_after(first, "\r") == ["0 nights, 0 slept"] and shown(first).notice == ""
    expect press(first, "4294967296\r").notice == "There's no such night."
    expect press(first, "29100\x7f\r") == Shown { title: "night 2910 · turn 0 · 24 cards" }
    quit(first)
    second = start("")
    expect shown(second) == Shown { title: "night 2910 · turn 0 · 24 cards" }
    expect page_after(second, "l") == ["0 nights, 0 slept"]
    quit(second)
  })
}

test "the page starts afresh each time, and quitting from it opens no night" with scenarios {
  on_a_machine(() => {
    first = start("--night 1")
    _ = press(first, "agnagl{down}42{escape}")
    expect page_after(first, "l")
      == ["2 nights, 0 slept", "▸ night 2 · turn 1 · 24 cards", "night 1 · turn 1 · 24 cards"]
    expect shown(first).prompt == "Choose a night, or type its number."
    _ = press(first, "7")
    quit(first)
    expect shown(start("")).title == "night 2 · turn 1 · 24 cards"
  })
}

test "a night's number can be pasted on the diary's page, and a paste plays nothing"
    with scenarios {
  on_a_machine(() => {
    run = start("--night 1")
    _ = press(run, "agl")
    page = press(run, pasted("15{each("\r", "\n", "\r\n")}"))
    expect page == Shown { title: "", prompt: "Open night: 15" }
    expect press(run, pasted("q2")) == page
    expect press(run, pasted(" 7")).prompt == "Open night: 157"
    expect press(run, "\r") == Shown { title: "night 157 · turn 0 · 24 cards" }
    expect press(run, pasted("ag")) == Shown { title: "night 157 · turn 0 · 24 cards" }
    expect is_at_deal(run, 157)
  })
}

test "after a night that was left asleep, the next one opens" with scenarios {
  set_time_limit(120s)
  on_a_machine(() => {
    first = start("--night 1")
    expect follow_hints(first).prompt == "You're asleep, after 27 turns. Good night."
    quit(first)
    second = start("")
    expect shown(second) == Shown { title: "night 2 · turn 0 · 24 cards" } and is_at_deal(second, 2)
    expect page_after(second, "agl") == [
      "2 nights, 1 slept",
      "▸ night 2 · turn 1 · 24 cards",
      "night 1 · turn 27 · 0 cards · best 27",
    ]
    expect press(second, "{down}{down}\r") == Shown { title: "night 1 · turn 0 · 24 cards" }
    expect is_at_deal(second, 1)
    expect page_after(second, "l") == [
      "2 nights, 1 slept",
      "▸ night 1 · turn 0 · 24 cards · best 27",
      "night 2 · turn 1 · 24 cards",
    ]
    quit(second)
  })
}

fn check_damaged(contents: [u8]) {
  write_file(home_diary, contents)
  run = start("--night 1")
  expect shown(run) == Shown { title: "night 1 · turn 0 · 24 cards · not saved", notice: damaged }
  expect press(run, "ag") == Shown { title: "night 1 · turn 1 · 24 cards · not saved" }
  expect press(run, "n").notice == "Press n again to give up this deal, or Esc to keep it."
  quit(run)
  expect last_words(run) == "{home_diary}: {damaged}" and read_file_bytes(home_diary) == contents
}

test "a file that isn't a diary is left alone" with scenarios {
  on_a_machine(() => check_damaged("hello"))
}

// Plays a turn of this night in a new diary, and returns the file's bytes.
fn diary_after_a_turn(night: Int) -> List<u8> {
  run = start("--night {night} --diary night{night}")
  _ = press(run, "ag")
  quit(run)
  read_file_bytes("night{night}") else panic("there's no diary")
}

test "a diary that has lost its second half is damaged, and left alone" with scenarios {
  set_time_limit(120s)
  on_a_machine(() => {
    run = start("--night 1")
    _ = follow_hints(run)
    _ = press(run, "nag")
    quit(run)
    whole = read_file_bytes(home_diary) else panic("there's no diary")
    check_damaged(whole[..whole.size / 2])
  })
}

test "a diary with another diary or some text after it is damaged, and left alone" with scenarios {
  on_a_machine(() => {
    added = if each(true, false) { diary_after_a_turn(2) } else { copy "hello\n".bytes }
    check_damaged(diary_after_a_turn(1) + added)
  })
}

test "a second copy plays without the diary, which is free once the first is killed"
    with scenarios {
  on_a_machine(() => {
    first = start("--night 1")
    _ = press(first, "ag")
    second = start("--night 7")
    expect shown(second).notice == in_use
    expect press(second, "ag").title == "night 7 · turn 1 · 24 cards · not saved"
    quit(second)
    expect last_words(second) == "{home_diary}: {in_use}"
    first.signal(:kill)

    third = start("")
    expect shown(third) == Shown { title: "night 1 · turn 1 · 24 cards", notice: "Welcome back." }
    expect page_after(third, "l") == ["1 night, 0 slept", "▸ night 1 · turn 1 · 24 cards"]
  })
}

// Puts a new file with the same bytes in the diary's place, as syncing does.
fn replace_with_a_copy() {
  contents = read_file_bytes(home_diary) else panic("there's no diary")
  remove_file(home_diary)
  write_file(home_diary, contents)
}

test "it goes on saving in an exact copy of the diary, and keeps others out of that"
    with scenarios {
  on_a_machine(() => {
    first = start("--night 1")
    _ = press(first, "ag")
    replace_with_a_copy()
    expect press(first, "ge") == Shown { title: "night 1 · turn 2 · 24 cards" }
    second = start("")
    expect shown(second).notice == in_use
    for run in [first, second] { quit(run) }
    expect last_words(first) == ""
    expect shown(start("")).title == "night 1 · turn 2 · 24 cards"
  })
}

test "an exact copy of the diary is in use if another run takes it first" with scenarios {
  on_a_machine(() => {
    first = start("--night 1")
    _ = press(first, "ag")
    replace_with_a_copy()
    second = start("")
    expect shown(second) == Shown { title: "night 1 · turn 1 · 24 cards", notice: "Welcome back." }
    expect press(first, "ge")
      == Shown { title: "night 1 · turn 2 · 24 cards · not saved", notice: in_use }
    expect press(second, "u").title == "night 1 · turn 0 · 24 cards"
    for run in [first, second] { quit(run) }
    expect shown(start("")).title == "night 1 · turn 0 · 24 cards"
  })
}

test "an exact copy of the diary is out of reach once another run has played in it" with scenarios {
  on_a_machine(() => {
    first = start("--night 1")
    _ = press(first, "ag")
    replace_with_a_copy()
    second = start("")
    _ = press(second, "ae")
    left = picture_on(frame_of(second))
    expect press(first, "ge").notice == out_of_reach
    for run in [first, second] { quit(run) }

    third = start("")
    expect shown(third).title == "night 1 · turn 2 · 24 cards"
    expect picture_on(frame_of(third)) == left and left[6][1].starts_with("╭ 6 ")
  })
}

test "if a turn and another run reach an exact copy together, just one has it" with scenarios {
  set_time_limit(120s)
  on_a_machine(() => {
    first = start("--night 1")
    _ = press(first, "ag")
    replace_with_a_copy()
    second = simulate(only: [], () => {
      started = launch("")
      first.type_text("ge")
      wait(10m)
      started
    })

    [refused] = [first, second].filter(run => shown(run).title.ends_with("not saved"))
      else panic("they show {[first, second].map(shown)}")
    expect shown(refused).notice == in_use
    turn = if shown(first).notice == in_use { 1 } else { 2 }
    for run in [first, second] { quit(run) }
    expect shown(start("")).title == "night 1 · turn {turn} · 24 cards"
  })
}

test "of three copies that start together, just one has the diary" with scenarios {
  set_time_limit(120s)
  on_a_machine(() => {
    runs = simulate(only: [], () => {
      started = [1, 2, 7].map(night => launch("--night {night}"))
      for run in started { run.type_text("ag") }
      wait(10m)
      started
    })

    [saving] = runs.filter(run => not shown(run).title.ends_with("not saved"))
      else panic("they show {runs.map(shown)}")
    left = shown(saving).title
    for run in runs { quit(run) }
    expect runs.count(run => last_words(run) == "{home_diary}: {in_use}") == 2
    expect shown(start("")) == Shown { title: left, notice: "Welcome back." }
  })
}

test "--help names the options, an unknown one is refused, and neither makes a diary"
    with scenarios {
  on_a_machine(() => {
    help = run_command("--help")
    expect help.exit_code == 0
    expect help.stdout.contains("--night N") and help.stdout.contains("--diary FILE")
    expect run_command("--bogus")
      == CommandResult { exit_code: 2, stderr: "coolside: unknown option --bogus (see --help)\n" }
    expect read_file_bytes(home_diary) is none
  })
}

test "--diary names another diary" with scenarios {
  on_a_machine(() => {
    first = start("--night 1 --diary one")
    second = start("--night 1 --diary two")
    expect press(first, "ag").title == "night 1 · turn 1 · 24 cards"
    expect press(second, "n").title == "night 2 · turn 0 · 24 cards"
    for run in [first, second] { quit(run) }
    expect shown(start("--diary one")).title == "night 1 · turn 1 · 24 cards"
    expect shown(start("--diary two")).title == "night 2 · turn 0 · 24 cards"
    expect read_file_bytes(home_diary) is none
  })
}

test "with a diary in a folder that doesn't exist, the hints still lead to sleep" with scenarios {
  set_time_limit(120s)
  on_a_machine(() => {
    run = start("--night 1 --diary nowhere/diary")
    expect shown(run).notice == out_of_reach
    expect follow_hints(run).prompt == "You're asleep, after 27 turns. Good night."
    expect press(run, "l").notice == out_of_reach
    run.type_text("\x03")
    expect run.wait_for_exit(1s) == 130 and last_words(run) == "nowhere/diary: {out_of_reach}"
  })
}

test "with no home folder, the diary is out of reach" with scenarios {
  scenarios.run(program.main, autostart: false, () => {
    run = start("--night 1")
    expect shown(run).notice == out_of_reach
    quit(run)
    expect last_words(run) == "$HOME/.coolside: {out_of_reach}"
  })
}

test "a turn that can't be saved says so, and nothing is saved after it" with scenarios {
  on_a_machine(() => {
    run = start("--night 1")
    _ = press(run, "ag")
    saved = read_file_bytes(home_diary)
    set_disk_fault(each(:full, :error))
    expect press(run, "ae")
      == Shown { title: "night 1 · turn 2 · 24 cards · not saved", notice: out_of_reach }
    set_disk_fault(:ok)
    expect press(run, "uu").title == "night 1 · turn 0 · 24 cards · not saved"
    expect read_file_bytes(home_diary) == saved

    // It has let go of the diary, too.
    expect shown(start(""))
      == Shown { title: "night 1 · turn 1 · 24 cards", notice: "Welcome back." }
  })
}

test "a diary that can be read but not saved says so at the start, and keeps its game"
    with scenarios {
  on_a_machine(() => {
    first = start("--night 1")
    _ = press(first, "ag")
    quit(first)
    set_disk_fault(:full)
    expect shown(start(""))
      == Shown { title: "night 1 · turn 0 · 24 cards · not saved", notice: out_of_reach }
    set_disk_fault(:ok)
    expect shown(start("")).title == "night 1 · turn 1 · 24 cards"
  })
}

test "a diary that's damaged during play is left alone" with scenarios {
  on_a_machine(() => {
    run = start("--night 1")
    write_file(home_diary, "hello")
    expect press(run, "ag").notice == damaged
    expect press(run, "ae").title == "night 1 · turn 2 · 24 cards · not saved"
    expect read_file(home_diary) == "hello"
  })
}

test "a diary that's added to during play is left alone, and moving it away starts afresh"
    with scenarios {
  on_a_machine(() => {
    first = start("--night 1")
    _ = press(first, "ag")
    added_to = (read_file_bytes(home_diary) else panic("there's no diary")) + "hello\n".bytes
    write_file(home_diary, added_to)
    expect press(first, "ae").notice == damaged
    quit(first)
    expect read_file_bytes(home_diary) == added_to

    write_file("/tmp/damaged", added_to)
    remove_file(home_diary)
    second = start("--night 1")
    expect shown(second) == Shown { title: "night 1 · turn 0 · 24 cards" }
    expect page_after(second, "l") == ["0 nights, 0 slept"]
  })
}

test "a night whose opening can't be saved opens at its deal" with scenarios {
  on_a_machine(() => {
    run = start("--night 1")
    _ = press(run, "agn")
    remove_file(home_diary)
    expect press(run, "l\r")
      == Shown { title: "night 1 · turn 0 · 24 cards · not saved", notice: out_of_reach }
    quit(run)
    expect read_file_bytes(home_diary) is none
  })
}

test "opening the night that's on the screen has nothing to save, so its game is kept"
    with scenarios {
  on_a_machine(() => {
    run = start("--night 1")
    _ = press(run, "ag")
    remove_file(home_diary)
    expect press(run, "l\r")
      == Shown { title: "night 1 · turn 1 · 24 cards", notice: "Welcome back." }
  })
}

test "a night that has reopened goes on if its next turn can't be saved" with scenarios {
  on_a_machine(() => {
    first = start("--night 1")
    _ = press(first, "ag")
    quit(first)
    second = start("")
    expect shown(second).notice == "Welcome back."
    remove_file(home_diary)
    expect press(second, "ae")
      == Shown { title: "night 1 · turn 2 · 24 cards · not saved", notice: out_of_reach }
  })
}

test "whatever fails, the diary opens with all that was shown as saved" with scenarios {
  set_time_limit(120s)
  check_saves_under_faults()
}

test "after a panic in the middle of a save, no turn is wrongly shown as saved" with scenarios {
  check_saves_under_faults(replay: "task_panic(Disk.sync_yielding, 7)")
}

fn check_saves_under_faults(replay: Str = "") {
  on_a_machine(() => {
    first = simulate(replay: replay, () => {
      run = start("--night 1")
      for keys in ["ag", "ae", "n"] {
        run.type_text(keys)
        wait(1s)
      }

      run
    })

    first.signal(:kill)
    steps = ["night 1 · turn 0", "night 1 · turn 1", "night 1 · turn 2", "night 2 · turn 0"].map(
      step => "{step} · 24 cards"
    )
    next = start("")
    reopened = shown(next).title
    expect not reopened.ends_with("not saved")
    if last_saved_title(first) is some(title) {
      expect steps.find(title) is some(seen)
        and steps.find(reopened) is some(found)
        and found >= seen
    }
  })
}

// The title of the last frame that didn't say "not saved".
fn last_saved_title(run: HostProcess) -> Text? {
  var pane = screens.blank_terminal(), last: Text? = none
  for byte in run.terminal_output().bytes {
    _ = pane.push([byte])
    if byte != 'l' or pane.is_updating() { continue }  // The code that ends a frame ends in l.
    title = shown_on(pane.frame(0)).title
    if title.ends_with(" cards") { last = title }
  }

  last
}
