// Saves the table, and with it a backtest's outcomes, so that the two come from one run.
import error
import file_details
import io
import sockets

pub type NotSaved = no_table(LogLine) | no_outcomes(LogLine)

pub NotSaved is Shown {
  fn text(self) -> LogLine {
    match self {
      :no_table(reason) => "can't save the table: {reason}"
      :no_outcomes(reason) => "the table was saved, but the outcomes couldn't be: {reason}"
    }
  }
}

pub fn save_table(file: Path, text: Str) {
  claim before io.save(_, contents, _) { contents == text.bytes }
  claim never uses files except [io.save]
  claim if succeeds { io.save returned _ }

  io.save(file, text) catch e { fail NotSaved.no_table("{e}") }
}

// A backtest's two outputs.
pub data Pair { table_file: Path, table_text: Text, outcomes_file: Path, outcomes_text: Text }

// Backtests take turns by locking the outcomes file that's already there. A save puts a new file in
// its place, which the next run can lock, so the outcomes have to be saved last.
pub fn save_backtest(pair: Pair) {
  // Nothing else is saved, the outcomes follow the table, and it only succeeds if both are saved.
  claim never uses files except [
    files.read,
    wait_for_turn,
    save_table,
    replace_outcomes,
    create_outcomes,
  ]
  claim before save_table(_, text) { text == pair.table_text }
  claim before replace_outcomes(_, text) {
    text == pair.outcomes_text and last save_table returned _
  }

  claim before create_outcomes(_, text) {
    text == pair.outcomes_text and last save_table returned _
  }

  claim if succeeds {
    last replace_outcomes returned _ or last create_outcomes returned :created
  }

  turn = wait_for_turn(pair.outcomes_file) catch _ { Turn.lock_failed }
  sockets.ignore_signals([:int, :term, :hup, :quit], () => match turn {
    :locked(_) | :unlockable => save_in_turn(pair)
    // What kept this run from locking the outcomes is met again, and reported, after the table.
    :no_file | :lock_failed => save_without_turn(pair)
  })
}

fn save_in_turn(pair: Pair) {
  save_and_check_table(pair)
  replace_outcomes(pair.outcomes_file, pair.outcomes_text) catch e {
    fail NotSaved.no_outcomes("{e}")
  }
}

// A run that has no turn may create the outcomes, but not replace them.
fn save_without_turn(pair: Pair) {
  save_and_check_table(pair)
  creation = create_outcomes(pair.outcomes_file, pair.outcomes_text) catch e {
    fail NotSaved.no_outcomes("{e}")
  }

  if creation is :created { return }

  // If another run made the file first, either table may be the later, so save both again.
  _turn = wait_for_late_turn(pair.outcomes_file) catch e { fail NotSaved.no_outcomes("{e}") }
  save_in_turn(pair)
}

// Saves the table, and checks that saving the outcomes won't overwrite it.
fn save_and_check_table(pair: Pair) {
  save_table(pair.table_file, pair.table_text)

  // On a disk that ignores case, two new names are only found to be one once the file exists.
  check_differ(pair.table_file, pair.outcomes_file) catch e { fail NotSaved.no_outcomes("{e}") }
}

fn replace_outcomes(file: Path, text: Str) {
  claim before io.save(_, contents, _) { contents == text.bytes }
  claim never uses files except [io.save, io.update]
  claim if succeeds { io.save returned _ or io.update returned _ }

  // A run that's too late to create the file may still be trying to, which `update` waits out.
  io.save(file, text) catch io.Error { reason: :busy, .. } {
    io.update(file, _ => {
      claim result == text.bytes

      copy text.bytes
    })
  }
}

type Creation = created | already_there

fn create_outcomes(file: Path, text: Str) -> Creation {
  claim before io.save_new(_, contents, _) { contents == text.bytes }
  claim never uses files except [files.read, io.save_new]
  claim if succeeds and result is :created { io.save_new returned _ }

  io.save_new(file_details.resolve_link(file), text) catch io.Error { reason: :exists, .. } {
    return :already_there
  }

  :created
}

type Turn =
  | locked(io.File)
  | unlockable   // such as a device, or a file on a disk that has no locks, so nobody takes turns
  | no_file      // so there's nothing to lock yet
  | lock_failed  // as when the file may not be written

fn wait_for_turn(path: Path) -> Turn {
  claim never uses files except [files.read, io.open_to_write, io.File.lock]

  loop {
    found = io.stat(path) else return :no_file
    if found.kind is not :file { return :unlockable }
    file = io.open_to_write(path, create: false)
    file.lock() catch io.Error { reason: :unsupported, .. } { return :unlockable }

    // The run that had the lock may have replaced the file meanwhile.
    if io.stat(path) is some(current) and current.is_same_file(file.stat()) { return :locked(file) }
  }
}

// Waits for a turn at a file that was there a moment ago.
fn wait_for_late_turn(path: Path) -> Turn {
  turn = wait_for_turn(path)
  if turn is :no_file { fail io.error(path, :changed) }
  turn
}

pub fn check_differ(table_file: Path, outcomes_file: Path) {
  if would_overwrite(outcomes_file, table_file) {
    fail error.other("--outcomes would overwrite the table")
  }
}

// Neither file has to exist yet, and a save follows a link even if it leads to nothing.
pub fn would_overwrite(output: Path, other: Path) -> Bool {
  {
    // The size and time have to match too, since another run's saves can free an inode and reuse
    // it.
    if io.stat(output) is some(found) and io.stat(other) == found { return true }
    saved = file_details.resolve_link(output)
    kept = file_details.resolve_link(other)
    io.is_within(saved, kept) and io.is_within(kept, saved)
  } catch io.Error { reason: :not_folder | :invalid | :denied, .. } {
    false  // A path that leads nowhere is reported when it's read or saved.
  }
}
