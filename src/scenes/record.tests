// Keeping a record, and carrying on from it after a run that ended or was cut short.
import tasks
import server/scenarios {
  CommandResult, main_host, power_loss, read_file, run_command, set_disk_fault, start_command, wait,
  write_file,
}
import ./machine { all_files, refusal, with_willing_firms, write_script }
import ./samples {
  book_after_cedar, both_loops, brent_book, cedar_loop, cedar_report, nothing_done,
  record_as_of_yesterday, record_header, report_of_both, slow_dogwood, with_brent,
}

fn stopped_after_cedar() -> Text {
  "Stopped early, dropping 1 open proposal.\n\n{cedar_report.replace("1\n  Dogwood", "0")}\nLoops on record: 1 (1 new)\n"
}

test "a second run carries on from the record, and asks nobody about its loops" with scenarios {
  with_brent(() => {
    expect run_command("book.csv away.csv -q --record record.csv --remaining left.csv")
      == CommandResult { stdout: "{cedar_report}\nLoops on record: 1 (1 new)\n" }
    expect record_as_of_yesterday() == record_header + cedar_loop
    expect read_file("left.csv") == book_after_cedar

    expect run_command("left.csv firms.csv --record record.csv")
      == refusal("record.csv: line 2: the book and the earlier rows leave 40 of T1")

    expect run_command("book.csv firms.csv --record record.csv") == CommandResult {
      stdout: report_of_both(1),
      stderr: """
        #1 proposed: reduce T1, T4, T5 by 40 (Alder > Birch > Dogwood > Alder)
        #1 agreed, and submitted to the registry

        """,
    }

    expect run_command("book.csv away.csv --record record.csv")
      == CommandResult { stdout: report_of_both(0) }
    expect record_as_of_yesterday() == both_loops
  })
}

test "a refusal isn't carried over to the next run" with scenarios {
  with_brent(() => {
    write_script("Dogwood,,refuse,,\n*,,consent,10ms,1m\n", "wary.csv")
    expect run_command("book.csv wary.csv --record record.csv").stderr.contains("Dogwood refused")
    expect run_command("book.csv firms.csv -q --record record.csv")
      == CommandResult { stdout: report_of_both(1) }
  })
}

test "a record that lacks its last line break fits a book that has grown and been reordered"
    with scenarios {
  with_willing_firms(() => {
    rows = brent_book.lines()
    write_file(
      "book.csv",
      "{rows[0]}\nT6,Alder,Birch,25,Brent\n{rows[1..].reversed().join("\n")}\n",
    )
    write_file("record.csv", both_loops.trim_end())
    expect run_command("book.csv firms.csv --record record.csv -q") == CommandResult {
      stdout: """
        Contracts retired: 3
          id  seller  buyer  terms  before  after
          T6  Alder   Birch  Brent      25      0
          T2  Birch   Cedar  Brent      60      0
          T1  Alder   Birch  Brent     100      0

        Contracts reduced: 3
          id  seller   buyer    terms  before  after
          T5  Dogwood  Alder    Brent      70      5
          T4  Birch    Dogwood  Brent     100     35
          T3  Cedar    Alder    Brent      80     20

        Firms that never answered: 0

        Loops on record: 3 (1 new)

        """,
    }

    expect read_file("record.csv") is some(text) and text.starts_with("{both_loops}3,T6,")
  })
}

test "a loop that was cut off is removed with a warning, and proposed again" with scenarios {
  with_brent(() => {
    write_file("record.csv", both_loops.trim_suffix(":03:59Z\n"))
    expect run_command("book.csv firms.csv --record record.csv -q") == CommandResult {
      stdout: report_of_both(1),
      stderr: "tearup: record.csv: line 5: dropping an incomplete loop, which was never submitted\n",
    }

    expect record_as_of_yesterday() == both_loops
  })
}

test "another run can't use the record, until the first is killed" with scenarios {
  with_brent(() => {
    first = start_command("book.csv away.csv -q --record record.csv")
    wait(1s)
    before = all_files()
    expect run_command("book.csv firms.csv --record ./record.csv --remaining left.csv")
      == refusal("./record.csv: another run is using it")
    expect all_files() == before

    first.signal(:kill)
    _ = first.wait_for_exit(1s)
    expect run_command("book.csv firms.csv -q --record record.csv")
      == CommandResult { stdout: report_of_both(1) }
  })
}

test "runs that start together never tear up the same units" with scenarios {
  with_brent(() => {
    results = simulate(only: [], () => {
      tasks.map_index(3, _ => run_command("book.csv firms.csv --record record.csv"))
    })

    expect results.all(
      result => result.exit_code == 0 or result == refusal("record.csv: another run is using it")
    )
    expect results.sum(result => result.stderr.count("agreed")) == 2
    expect run_command("book.csv firms.csv --record record.csv")
      == CommandResult { stdout: report_of_both(0) }
  })
}

test "Ctrl-C leaves the report, the record and the remaining book alike" with scenarios {
  with_brent(() => {
    write_script(slow_dogwood)
    process = start_command("book.csv firms.csv -q --record record.csv --remaining left.csv")
    wait(1s)
    process.signal(:int)
    expect process.wait_for_exit(1s) == 130 and process.stdout() == stopped_after_cedar()
    expect record_as_of_yesterday() == record_header + cedar_loop
      and read_file("left.csv") == book_after_cedar
  })
}

test "if the record can't be written, the run stops and reports just its loops" with scenarios {
  with_brent(() => {
    write_script(slow_dogwood)
    process = start_command("book.csv firms.csv --record record.csv --remaining left.csv")
    wait(1s)
    main_host().edit_disk(disk => disk.max_file_size = both_loops.size - 10)
    expect process.wait_for_exit(1m) == 3 and process.stdout() == stopped_after_cedar()
    expect process.stderr().count("agreed") == 1
    expect process.stderr().contains("tearup: the record couldn't be written: record.csv: ")
    expect record_as_of_yesterday() == record_header + cedar_loop
      and read_file("left.csv") == book_after_cedar
  })
}

test "if even the header can't be written, nobody is asked" with scenarios {
  with_brent(() => {
    write_file("record.csv", "")
    set_disk_fault(:full)
    result = run_command("book.csv firms.csv --record record.csv")
    expect result.exit_code == 3 and not result.stderr.contains("proposed")
    expect result.stdout
      == "Stopped early, dropping 0 open proposals.\n\n{nothing_done}\nLoops on record: 0 (0 new)\n"
  })
}

test "a header whose sync failed isn't left for the next run to build on" with scenarios {
  with_brent(() => {
    command = "book.csv firms.csv -q --record record.csv"
    first = simulate(
      replay: "error(Disk.sync_yielding, 1, failed(other)), error(Disk.size, 2, failed(other)), late_power_loss(after_failed_sync, 1)",
      () => run_command(command),
    )
    expect first.exit_code == 3

    // The power fails after this run.
    expect run_command(command) == CommandResult { stdout: report_of_both(2) }
    expect run_command(command) == CommandResult { stdout: report_of_both(0) }
  })
}

test "whatever fails, no loop that was shown as agreed is lost, and none counts twice"
    with scenarios {
  with_brent(() => {
    write_script(slow_dogwood)
    earlier =
      each<Text?>(none, record_header + cedar_loop.trim_end(), both_loops.trim_suffix("Z\n"))
    if earlier is some(text) { write_file("record.csv", text) }
    had = if earlier is none { 0 } else { 1 }
    command = "book.csv firms.csv --record record.csv --remaining left.csv"
    first = simulate(() => run_command(command))

    // With every firm silent, a run reports the record and adds nothing to it.
    write_script("", "silent.csv")
    look = run_command("book.csv silent.csv --record record.csv --remaining seen.csv")
    loops = [0, 1, 2].first_where(
      count => look.stdout.ends_with("Loops on record: {count} (0 new)\n")
    ) else panic("the record is refused: {look.stderr}")
    expect loops >= had + first.stderr.count("agreed")
    if first.stdout.contains("Loops on record") {
      expect first.stdout.ends_with("Loops on record: {loops} ({loops - had} new)\n")
      expect read_file("left.csv") is none or read_file("left.csv") == read_file("seen.csv")
    }

    expect run_command("{command} -q") == CommandResult { stdout: report_of_both(2 - loops) }
    power_loss()
    expect run_command(command) == CommandResult { stdout: report_of_both(0) }
  })
}
