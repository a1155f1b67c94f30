// Saves the table, and with it a backtest's outcomes, so that the two come from one run.
import error
import file_details
import io
import sockets

pub type NotSaved = no_table(LogLine) | no_outcomes(LogLine)

pub NotSaved is Shown {
  fn text(self) -> LogLine {
    match self {
      :no_table(reason) => "can't save the table: {reason}"
      :no_outcomes(reason) => "the table was saved, but the outcomes couldn't be: {reason}"
    }
  }
}

pub fn save_table(file: Path, text: Str) {
  claim before io.save(_, contents, _) { contents == text.bytes }
  claim never uses files except [io.save]
  claim if succeeds { io.save returned _ }

  io.save(file, text) catch e { fail NotSaved.no_table("{e}") }
}

// Backtests take turns by locking the outcomes file that's already there. A save puts a new file in
// its place, which the next run can lock, so the outcomes have to be saved last.
pub fn save_backtest(table_file: Path, table_text: Str, outcomes_file: Path, outcomes_text: Str) {
  // Nothing else is saved, the outcomes follow the table, and it only succeeds if both are saved.
  claim never uses files except [files.read, wait_for_turn, save_table, save_outcomes]
  claim before save_table(_, text) { text == table_text }
  claim before save_outcomes(_, text, _) { text == outcomes_text and last save_table returned _ }
  claim if succeeds { last save_outcomes returned true }

  // What keeps this run from locking the outcomes is met again, and reported, when it saves them.
  var turn = wait_for_turn(outcomes_file) catch _ { Turn.no_file }
  sockets.ignore_signals(
    [:int, :term, :hup, :quit],
    () => loop {
      save_table(table_file, table_text)
      {
        // On a disk that ignores case, two new names are only found to be one once the file exists.
        check_differ(table_file, outcomes_file)
        if save_outcomes(outcomes_file, outcomes_text, turn) { return }

        // Another run made the file first. Either table may be the later, so save both again.
        turn = wait_for_turn(outcomes_file)
        if turn is :no_file { fail io.error(outcomes_file, :changed) }
      } catch e {
        fail NotSaved.no_outcomes("{e}")
      }
    },
  )
}

type Turn =
  | locked(io.File)
  | no_file     // so there's nothing to lock yet
  | unlockable  // such as a device, or a file on a disk that has no locks

fn wait_for_turn(path: Path) -> Turn {
  claim never uses files except [files.read, io.open_to_write, io.File.lock]

  loop {
    found = io.stat(path) else return :no_file
    if found.kind is not :file { return :unlockable }
    file = io.open_to_write(path, create: false)
    file.lock() catch io.Error { reason: :unsupported, .. } { return :unlockable }

    // The run that had the lock may have replaced the file meanwhile.
    if io.stat(path) is some(current) and current.is_same_file(file.stat()) { return :locked(file) }
  }
}

// Returns false, and saves nothing, if there's now a file that this run hasn't tried to lock.
fn save_outcomes(file: Path, text: Str, turn: Turn) -> Bool {
  claim before io.save(_, contents, _) { contents == text.bytes }
  claim before io.save_new(_, contents, _) { contents == text.bytes }
  claim never uses files except [files.read, io.save, io.save_new, io.update]
  claim if succeeds and result {
    io.save returned _ or io.save_new returned _ or io.update returned _
  }

  if turn is :no_file {
    io.save_new(file_details.resolve_link(file), text) catch io.Error { reason: :exists, .. } {
      return false
    }
  } else {
    // A run that's too late to make the file may still be trying to, which `update` waits out.
    io.save(file, text) catch io.Error { reason: :busy, .. } {
      io.update(file, _ => {
        claim result == text.bytes

        copy text.bytes
      })
    }
  }

  true
}

pub fn check_differ(table_file: Path, outcomes_file: Path) {
  if would_overwrite(outcomes_file, table_file) {
    fail error.other("--outcomes would overwrite the table")
  }
}

// Neither file has to exist yet, and a save follows a link even if it leads to nothing.
pub fn would_overwrite(output: Path, other: Path) -> Bool {
  {
    // The size and time have to match too, since another run's saves can free an inode and reuse
    // it.
    if io.stat(output) is some(found) and io.stat(other) == found { return true }
    saved = file_details.resolve_link(output)
    kept = file_details.resolve_link(other)
    io.is_within(saved, kept) and io.is_within(kept, saved)
  } catch io.Error { reason: :not_folder | :invalid | :denied, .. } {
    false  // A path that leads nowhere is reported when it's read or saved.
  }
}
