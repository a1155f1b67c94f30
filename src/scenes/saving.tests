// What's left on disk when a save fails, a run is stopped, or backtests share their outputs.
import io
import tasks
import unix
import server/scenarios {
  Peers, check_all_or_nothing, check_concurrent, main_host, read_file, remove_file, run_command,
  set_disk_fault, set_peer, start_command, wait, write_file,
}
import ../fake_services { FakeServices }
import ./setup {
  backtest_command, command, has_earlier_files, january, log_record, sample_table, with_backtest,
  with_sample,
}

with scenarios
with Peers = FakeServices.new()

const lone_table = "parcel,at,depot,delay_7d\na,2027-01-04,north,\n"

const lone_counts = "column,filled,stale,missing\ndelay_7d,0,0,1\n"

const lone_backtest_counts =
  "{lone_counts}\nset,known,pending,withdrawn,early,missing\ntrain,0,1,0,0,0\ntest,0,0,0,0,0\n"

// Each of these backtests has one example, whose parcel has the backtest's name.
const rivals: List<Text> = ["a", "b", "c"]

fn rival_command(name: Str) -> Text { backtest_command.replace("examples.csv", "{name}.csv") }

// Runs the story for each choice of the outputs that are there already.
fn with_rivals(story: fn()) {
  absent = each<List<Str>>([], ["table.csv"], ["outcomes.csv"], ["table.csv", "outcomes.csv"])
  with_backtest(() => {
    for name in rivals {
      write_file("{name}.csv", "parcel,at,depot\n{name},2027-01-04,north\n")
    }

    for path in absent { remove_file(path) }
    story()
  })
}

fn has_files_of(name: Str) -> Bool {
  read_file("table.csv") == "parcel,at,depot,delay_7d\n{name},2027-01-04,north,\n"
    and read_file("outcomes.csv")
      == "parcel,at,depot,delay_set,delay_state,delay\n{name},2027-01-04,north,train,pending,\n"
}

test "whatever fails, the table is whole or untouched" {
  with_sample(() => {
    ran = simulate(() => run_command(command))
    saved = read_file("table.csv")
    expect saved == sample_table or (ran.exit_code != 0 and saved == "an earlier table")
  })
}

test "a kill, a power cut or a failing disk never leaves part of a table" {
  with_sample(() => check_all_or_nothing(command))
}

test "a table that can't be saved has no counts" {
  with_sample(() => {
    ran = run_command("examples.csv columns.json --out nowhere/table.csv")
    expect ran.exit_code == 1 and ran.stdout == ""
    expect ran.stderr.contains("can't save the table")
  })
}

test "if the outcomes can't be saved, it says that the table was, and prints no counts" {
  path = each("nowhere/outcomes.csv", "outcomes.csv/below.csv")
  with_backtest(() => {
    ran = run_command(backtest_command.replace("outcomes.csv", path))
    expect ran.exit_code == 1 and ran.stdout == "" and ran.stderr.contains("the table was saved")
    expect read_file("table.csv") == lone_table
  })
}

test "if the table can't be saved, nor are the outcomes" {
  with_backtest(() => {
    ran = run_command(backtest_command.replace("table.csv", "nowhere/table.csv"))
    expect ran.exit_code == 1 and ran.stdout == "" and has_earlier_files()
  })
}

test "whatever fails in a backtest, each file is whole or untouched, and the table comes first" {
  log_record(:delay_minutes, "a", january(6), january(6), 10.0)
  outcomes = "parcel,at,depot,delay_set,delay_state,delay\na,2027-01-04,north,train,known,10\n"
  with_backtest(() => {
    ran = simulate(() => run_command(backtest_command))
    has_table = read_file("table.csv") == lone_table
    if not (has_table and read_file("outcomes.csv") == outcomes) {
      expect ran.exit_code != 0 and ran.stdout == ""
      expect has_earlier_files() or (has_table and read_file("outcomes.csv") == "earlier outcomes")
    }
  })
}

test "wherever one backtest overtakes another, it's as if they had run one after the other" {
  with_rivals(() => check_concurrent(rival_command("a"), rival_command("b")))
}

test "however three backtests interleave, they all succeed, and both files come from one" {
  with_rivals(() => {
    ran = simulate(only: [], () => tasks.map(rivals, name => run_command(rival_command(name))))
    expect ran.all(each => each.exit_code == 0) and rivals.any(name => has_files_of(name))
  })
}

test "a backtest is still saved on a disk that has no locks" {
  with_rivals(() => {
    main_host().edit_disk(disk => { disk.has_flock = false })
    expect run_command(rival_command("a")).exit_code == 0 and has_files_of("a")
  })
}

test "outcomes that may not be written, and so can't be locked, are reported as a failed save" {
  with_backtest(() => {
    main_host().edit_disk(disk => disk.denied.push("outcomes.csv"))
    ran = run_command(backtest_command)
    expect ran.exit_code == 1 and ran.stdout == "" and ran.stderr.contains("the table was saved")
    expect read_file("table.csv") == lone_table
  })
}

test "whenever a backtest is told to stop, it does so at once or saves both files" {
  kind = each<unix.SignalKind>(:int, :term, :hup, :quit)
  delay = 500ms + 1s * each(0..7)
  with_rivals(() => {
    // The calls take 2 s in all, and then the saves take 4 s.
    set_peer("deliveries", :slow(1s), optional: true)
    set_disk_fault(:slow(1s), optional: true)
    before = (read_file("table.csv"), read_file("outcomes.csv"))
    running = start_command(rival_command("a"))
    wait(delay)
    running.signal(kind)
    if delay < 2s {
      expect running.wait_for_exit(100ms) is some(code) and code != 0
      expect (read_file("table.csv"), read_file("outcomes.csv")) == before
    } else {
      expect running.wait_for_exit(1m) is not none and has_files_of("a")
    }
  })
}

test "a backtest that gets SIGTERM as its table is replaced carries on as if it hadn't" {
  with_rivals(() => {
    set_disk_fault(:slow(1s))
    earlier_outcomes = read_file("outcomes.csv")
    running = start_command(rival_command("a"))
    while read_file("table.csv") != lone_table { wait(10ms) }
    expect read_file("outcomes.csv") == earlier_outcomes

    running.signal(:term)
    expect running.wait_for_exit(1m) == 0 and running.stdout() == lone_backtest_counts
    expect has_files_of("a")
  })
}

test "a lock on the earlier outcomes doesn't hold up a run with no backtest" {
  with_backtest(() => {
    earlier = io.open_to_write("outcomes.csv")
    earlier.lock()
    running = start_command(command)
    expect running.wait_for_exit(100ms) == 0 and running.stdout() == lone_counts
    expect read_file("table.csv") == lone_table and read_file("outcomes.csv") == "earlier outcomes"
    earlier.unlock()
  })
}

test "a backtest saves neither file until a lock on the earlier outcomes is released" {
  with_backtest(() => {
    earlier = io.open_to_write("outcomes.csv")
    earlier.lock()
    running = start_command(backtest_command)
    expect running.wait_for_exit(1m) is none and has_earlier_files()

    earlier.unlock()
    expect running.wait_for_exit(10s) == 0 and running.stdout() == lone_backtest_counts
    expect has_files_of("a")
  })
}
