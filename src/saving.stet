// Keeps the diary's file in step with the game, and tells the game when it can't.
import ./app { App }
import ./diary { Diary, Trouble }
import ./diary_file { DiaryFile }

// A save changes the open file. The view runs as a task on a copy of the state, and an open file
// can't be copied, so each save borrows it from here.
pub shared type Slot { file: DiaryFile? }

pub shared port OpenDiary = Slot { exchange }

fn Slot.exchange(edit self, take file: DiaryFile?) -> DiaryFile? { replace(edit @file, file) }

// Returns what provides OpenDiary, and the diary. If that can't be opened, it returns a new diary
// and the reason. There's no path if there's no home folder.
pub fn open(path: Path?) -> (Slot, Diary, Trouble?) {
  {
    (file, kept) = diary_file.open(path else fail Trouble.out_of_reach)
    (Slot { file }, kept, none)
  } catch trouble {
    (Slot { file: none }, Diary.new(), trouble)
  }
}

// Saves the diary if it has changed. `is_opening` says that this night has only just come onto the
// screen. That's always saved, so that a run finds out at its start whether it can save.
pub fn save(edit app: App, is_opening: Bool) {
  var file = OpenDiary.exchange(none) else {
    // The view outlives a panic in a save, but the file that it had borrowed doesn't.
    if app.trouble is none { app.stop_saving(:out_of_reach) }
    return
  }

  if app.trouble is none {
    file.save(app.diary, even_if_unchanged: is_opening) catch trouble {
      app.stop_saving(trouble, is_opening)
    }
  }

  if app.trouble is not none { file.release() }
  _ = OpenDiary.exchange(file)
}
