// What's remembered of each night. It knows nothing about the file that it's kept in.
import bytes { Bytes }
import ./deal { Night }
import ./game { Game }
import ./layout { Move }

// A night's game, as the moves from its deal. A deal takes a search, so the cards are counted here
// and the diary can be read without one.
pub data Entry {
  moves: List<Move>,
  card_count: Int,
  best: Size?,  // The fewest turns to sleep, in any game on this night.
}

// Why the diary can't be saved.
pub table Trouble | reason: Str {
  damaged         | "damaged"
  in_use          | "in use"
  out_of_reach    | "out of reach"
}

// The entries are in the order that their nights were last on the screen, with the latest last.
pub type Diary {
  pub readonly last_night: Night? = none,
  pub readonly entries: Map<Night, Entry> = Map(),
}

pub Diary is Bytes { is_saved = true }

pub fn Diary.new() -> Diary { Diary {} }

pub fn Diary.best(self, night: Night) -> Size? { @entries.get(night)?.best }

// Whether this night was the last on the screen, and this is the game that's kept for it. A night
// on which no turn was ever played has no entry.
pub spec fn is_up_to_date(diary: Diary, night: Night, shown: Game) -> Bool {
  diary.last_night == night and match diary.entries.get(night) {
    none => shown.moves.size == 0
    some(entry) => entry.moves == shown.moves
      and entry.card_count == shown.layout.card_count()
      and if shown.layout.is_clear() { entry.best is some(best) and best <= shown.moves.size }
  }
}

// Whether no night has lost its entry or its best, and no best has grown.
pub spec fn loses_nothing(before: Diary, after: Diary) -> Bool {
  every night: Night {
    (if before.entries.has(night) { after.entries.has(night) })
      and if before.best(night) is some(was) { after.best(night) is some(now) and now <= was }
  }
}

// Whether `after` differs only in this night's game, and in a best that this very game has earned.
pub spec fn changes_only(before: Diary, after: Diary, night: Night, shown: Game) -> Bool {
  (every other: Night {
    other == night or after.entries.get(other) == before.entries.get(other)
  })
    and (after.best(night) == before.best(night)
      or (shown.layout.is_clear() and after.best(night) == shown.moves.size))
}

// Writes down the game that's about to be on the screen.
pub fn Diary.note(edit self, night: Night, shown: Game) {
  claim is_up_to_date(self, night, shown) and loses_nothing(old self, self)
  claim @entries.has(night) == ((old @entries).has(night) or shown.past.size > 0)
  claim every other: Night {
    other == night or @entries.get(other) == (old @entries).get(other)
  }

  // Only falling asleep makes a best.
  spec turns = shown.past.size
  claim @best(night)
    == if shown.layout.is_clear() and @entries.has(night) {
      min((old self).best(night) else turns, turns)
    } else {
      (old self).best(night)
    }

  @last_night = night
  played = shown.turns_played()
  if played == 0 and not @entries.has(night) { return }

  var best = @best(night)
  if shown.layout.is_clear() { best = min(best else played, played) }
  @entries.retain((kept, _) => kept != night)
  @entries[night] = Entry { moves: shown.moves, card_count: shown.layout.card_count(), best }
}

fn Diary.was_left_asleep(self, night: Night) -> Bool { @entries.get(night)?.card_count == 0 }

// The moves that a night opens with. There are none if it's new, or was left asleep.
pub fn Diary.moves_to_resume(self, night: Night) -> List<Move> {
  claim if @entries.get(night) is some(entry) and entry.card_count != 0 {
    result == entry.moves
  } else {
    result.size == 0
  }

  entry = @entries.get(night) else return []
  if @was_left_asleep(night) { [] } else { entry.moves }
}

// The night to start on, if none is asked for.
pub fn Diary.night_to_resume(self) -> Night? {
  claim match @last_night {
    none => result is none
    some(last) => result is some(night)
      and night == if @entries.get(last)?.card_count == 0 { (last + 1) % (1 << 32) } else { last }
  }

  last = try @last_night
  if @was_left_asleep(last) { last +% 1 } else { last }
}
