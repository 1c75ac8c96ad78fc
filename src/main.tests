// These tests run the real main on a simulated machine.
import file_details
import tasks
import server/scenarios {
  CommandResult, main_host, power_loss, read_file, run_command, set_disk_fault, start_command, wait,
  write_file,
}
import ./helpers { Trade, book_from, script_of }

const demo_book: [u8] = embed "../demo/book.csv"
const demo_firms: [u8] = embed "../demo/firms.csv"

// The machine begins with no files.
fn with_tool(scene: fn()) { scenarios.run(main, autostart: false, scene) }

fn write_book(rows: Str) {
  write_file("book.csv", "id,seller,buyer,units,product\n{rows}")
}

fn write_script(rows: Str, path: Str = "firms.csv") { write_file(path, script_of(rows)) }

// Everyone consents in firms.csv, and the scene writes its own book.
fn with_willing_firms(scene: fn()) {
  with_tool(() => {
    write_script("*,,consent,10ms,1m\n")
    scene()
  })
}

fn with_demo(scene: fn()) {
  with_tool(() => {
    write_file("book.csv", demo_book)
    write_file("firms.csv", demo_firms)
    scene()
  })
}

const demo_progress = """
  #1 proposed: reduce T1, T2, T3 by 60 (Alder > Birch > Cedar > Alder)
  #2 proposed: reduce T1, T4, T5 by 40 (Alder > Birch > Dogwood > Alder)
  #3 proposed: reduce T6, T7 by 40 (Alder > Elm > Alder)
  #4 proposed: reduce T10, T11 by 25 (Fir > Gum > Fir)
  #2 agreed, and submitted to the registry
  #1 withdrawn: Cedar refused
  #5 proposed: reduce T1, T4, T5 by 30 (Alder > Birch > Dogwood > Alder)
  #5 agreed, and submitted to the registry
  #4 withdrawn: the consent of Fir expired
  #6 proposed: reduce T12, T13, T10 by 25 (Gum > Birch > Fir > Gum)
  #6 agreed, and submitted to the registry
  #3 withdrawn: Elm didn't answer in time

  """

const demo_report = """
  Contracts retired: 3
    id   seller   buyer  terms            before  after
    T5   Dogwood  Alder  Brent / 2027-06      70      0
    T10  Fir      Gum    Wheat / 2027-03      25      0
    T12  Gum      Birch  Wheat / 2027-03      25      0

  Contracts reduced: 3
    id   seller  buyer    terms            before  after
    T1   Alder   Birch    Brent / 2027-06     100     30
    T4   Birch   Dogwood  Brent / 2027-06     100     30
    T13  Birch   Fir      Wheat / 2027-03      30      5

  Firms that never answered: 1
    Elm

  """

const nothing_done =
  "Contracts retired: 0\n\nContracts reduced: 0\n\nFirms that never answered: 0\n"

test "the demo works around a refusal, an expiry and silence" with scenarios {
  with_demo(() => {
    expect run_command("book.csv firms.csv")
      == CommandResult { stdout: demo_report, stderr: demo_progress }
    expect run_command("book.csv firms.csv -q") == CommandResult { stdout: demo_report }
  })
}

test "a book with no loop asks nobody" with scenarios {
  with_tool(() => {
    write_book(each("", "c1,A,B,5,oil\nc2,B,A,5,gas\n"))
    write_script("")
    expect run_command("book.csv firms.csv") == CommandResult { stdout: nothing_done }
  })
}

test "--wait decides who is silent" with scenarios {
  with_tool(() => {
    write_book("c1,B,A,5,oil\nc2,A,B,5,oil\n")
    write_script("*,,consent,6s,1m\n")
    expect run_command("book.csv firms.csv").stdout.ends_with("never answered: 2\n  A\n  B\n")
    expect run_command("book.csv firms.csv --wait 7s").stdout.starts_with("Contracts retired: 2\n")
  })
}

test "contracts that ran out of tries are named" with scenarios {
  with_tool(() => {
    write_book("c1,A,B,5,oil\nc2,B,A,5,oil\nc3,B,A,5,oil\n")
    write_script("B,c2,refuse,,\n*,,consent,,1m\n")
    expect run_command("book.csv firms.csv --tries 1").stdout
      == "{nothing_done}\nContracts that ran out of tries: 2\n  c1\n  c2\n"
    expect run_command("book.csv firms.csv --tries 2").stdout.starts_with("Contracts retired: 2\n")
  })
}

fn refusal(message: Str) -> CommandResult {
  CommandResult { exit_code: 2, stderr: "tearup: {message}\n" }
}

test "bad input is refused before any firm is asked" with scenarios {
  with_demo(() => {
    expect run_command("missing.csv firms.csv") == refusal("missing.csv: no such file or folder")
    expect run_command("book.csv firms.csv --wait 0s")
      == refusal("--wait: must be longer than 0s (see --help)")
    expect run_command("book.csv firms.csv --tries 0")
      == refusal("--tries must be at least 1 (see --help)")
    expect run_command("book.csv book.csv")
      == refusal("book.csv: line 1: the column firm is missing")

    write_book("c1,A,B,5,\n")
    expect run_command("book.csv firms.csv")
      == refusal("book.csv: line 2: the contract has no terms")
  })
}

test "a report that can't be written is an error" with scenarios {
  with_demo(() => {
    process = start_command("book.csv firms.csv -q")
    process.close_output()
    expect process.wait_for_exit(1m) == 3
    expect process.stderr().starts_with("tearup: the report is incomplete")
  })
}

test "Ctrl-C reports what was submitted, and blames no firm that still had time" with scenarios {
  with_demo(() => {
    process = start_command("book.csv firms.csv -q")
    wait(3s)
    process.signal(:int)
    expect process.wait_for_exit(1s) == 130
    expect process.stdout()
      == "Stopped early, dropping 1 open proposal.\n\n" + demo_report.replace("1\n  Elm", "0")
  })
}

test "the report shows wide names, blank terms and the largest amounts in full" with scenarios {
  with_tool(() => {
    write_file(
      "book.csv",
      """
        id,seller,buyer,units,product,grade
        c 1,"Ash, Ltd",三井,9223372036854775807,oil,
        c2,三井,"Ash, Ltd",1,oil,
        """,
    )
    write_script("*,,consent,,1m\n")
    expect run_command("book.csv firms.csv").stdout == """
      Contracts retired: 1
        id  seller  buyer     terms   before  after
        c2  三井    Ash, Ltd  oil /        1      0

      Contracts reduced: 1
        id   seller    buyer  terms                before                after
        c 1  Ash, Ltd  三井   oil /   9223372036854775807  9223372036854775806

      Firms that never answered: 0

      """
  })
}

// T1 is first proposed in two loops through Cedar, and `detours` are its other ways round.
fn run_with_detours(detours: Str, refusals: Str = "Cedar,,refuse,,") -> CommandResult {
  write_book("""
    T1,Alder,Birch,100,Brent
    T2,Birch,Cedar,50,Brent
    T3,Birch,Cedar,50,Brent
    T4,Cedar,Alder,100,Brent
    {detours}
    """)
  write_script("{refusals}\n*,,consent,,1m\n")
  result = run_command("book.csv firms.csv")
  expect result.exit_code == 0
  result
}

fn by_dogwood(units: Int) -> Text {
  "T5,Birch,Dogwood,{units},Brent\nT6,Dogwood,Alder,100,Brent\n"
}

fn by_elm(units: Int) -> Text { "T7,Birch,Elm,{units},Brent\nT8,Elm,Alder,{units},Brent\n" }

fn proposals_after_cedar(result: CommandResult) -> List<Text> {
  result.stderr.lines()
    .filter(line => line.contains("proposed") and not line.contains("Cedar"))
    .map(line => "{line.cut('(').0.trim()}")
}

const dogwood_retired = """
  Contracts retired: 3
    id  seller   buyer    terms  before  after
    T1  Alder    Birch    Brent     100      0
    T5  Birch    Dogwood  Brent     100      0
    T6  Dogwood  Alder    Brent     100      0

  Contracts reduced: 0

  Firms that never answered: 0

  """

test "a loop is proposed once, for all that two refusals have freed" with scenarios {
  with_tool(() => {
    result = run_with_detours(by_dogwood(100))
    expect proposals_after_cedar(result) == ["#3 proposed: reduce T1, T5, T6 by 100"]
    expect result.stdout == dogwood_retired
  })
}

test "a loop isn't held back for a refusal that hasn't come" with scenarios {
  with_tool(() => {
    result = run_with_detours(by_dogwood(100), "Cedar,T2,refuse,100ms,\nCedar,T3,refuse,1500ms,")
    expect proposals_after_cedar(result)
      == ["#3 proposed: reduce T1, T5, T6 by 50", "#4 proposed: reduce T1, T5, T6 by 50"]
    expect result.stdout == dogwood_retired
  })
}

test "a loop is proposed for no more than its smallest contract, whatever is freed" with scenarios {
  with_tool(() => {
    result = run_with_detours(by_dogwood(70))
    expect proposals_after_cedar(result) == ["#3 proposed: reduce T1, T5, T6 by 70"]
    expect result.stdout == """
      Contracts retired: 1
        id  seller  buyer    terms  before  after
        T5  Birch   Dogwood  Brent      70      0

      Contracts reduced: 2
        id  seller   buyer  terms  before  after
        T1  Alder    Birch  Brent     100     30
        T6  Dogwood  Alder  Brent     100     30

      Firms that never answered: 0

      """
  })
}

test "freed units that one loop can't use go to another that's found later" with scenarios {
  with_tool(() => {
    result = run_with_detours(by_dogwood(80) + by_elm(80))
    expect proposals_after_cedar(result)
      == ["#3 proposed: reduce T1, T5, T6 by 80", "#4 proposed: reduce T1, T7, T8 by 20"]
    expect result.stdout == """
      Contracts retired: 2
        id  seller  buyer    terms  before  after
        T1  Alder   Birch    Brent     100      0
        T5  Birch   Dogwood  Brent      80      0

      Contracts reduced: 3
        id  seller   buyer  terms  before  after
        T6  Dogwood  Alder  Brent     100     20
        T7  Birch    Elm    Brent      80     60
        T8  Elm      Alder  Brent      80     60

      Firms that never answered: 0

      """
  })
}

test "freed units that one loop can't use go to the next from the same search" with scenarios {
  with_tool(() => {
    result = run_with_detours(by_dogwood(30) + by_elm(100))
    expect proposals_after_cedar(result)
      == ["#3 proposed: reduce T1, T5, T6 by 30", "#4 proposed: reduce T1, T7, T8 by 70"]
    expect result.stdout == """
      Contracts retired: 2
        id  seller  buyer    terms  before  after
        T1  Alder   Birch    Brent     100      0
        T5  Birch   Dogwood  Brent      30      0

      Contracts reduced: 3
        id  seller   buyer  terms  before  after
        T6  Dogwood  Alder  Brent     100     70
        T7  Birch    Elm    Brent     100     30
        T8  Elm      Alder  Brent     100     30

      Firms that never answered: 0

      """
  })
}

const brent_book = """
  id,seller,buyer,units,product
  T1,Alder,Birch,100,Brent
  T2,Birch,Cedar,60,Brent
  T3,Cedar,Alder,80,Brent
  T4,Birch,Dogwood,100,Brent
  T5,Dogwood,Alder,70,Brent

  """

// Everyone consents in firms.csv, but Dogwood is silent in away.csv.
fn with_brent(scene: fn()) {
  with_willing_firms(() => {
    write_file("book.csv", brent_book)
    write_script("Dogwood,,silent,,\n*,,consent,10ms,1m\n", "away.csv")
    scene()
  })
}

const cedar_report = """
  Contracts retired: 1
    id  seller  buyer  terms  before  after
    T2  Birch   Cedar  Brent      60      0

  Contracts reduced: 2
    id  seller  buyer  terms  before  after
    T1  Alder   Birch  Brent     100     40
    T3  Cedar   Alder  Brent      80     20

  Firms that never answered: 1
    Dogwood

  """

const book_after_cedar = """
  id,seller,buyer,units,product
  T1,Alder,Birch,40,Brent
  T3,Cedar,Alder,20,Brent
  T4,Birch,Dogwood,100,Brent
  T5,Dogwood,Alder,70,Brent

  """

test "the remaining book is ready to be the next one" with scenarios {
  with_brent(() => {
    expect run_command("book.csv away.csv -q --remaining left.csv")
      == CommandResult { stdout: cedar_report }
    expect read_file("left.csv") == book_after_cedar
    expect run_command("left.csv firms.csv").stdout == """
      Contracts retired: 1
        id  seller  buyer  terms  before  after
        T1  Alder   Birch  Brent      40      0

      Contracts reduced: 2
        id  seller   buyer    terms  before  after
        T4  Birch    Dogwood  Brent     100     60
        T5  Dogwood  Alder    Brent      70     30

      Firms that never answered: 0

      """
  })
}

test "the remaining book is written after Ctrl-C, or if the report can't be" with scenarios {
  with_brent(() => {
    process = start_command("book.csv away.csv -q --remaining left.csv")
    wait(1s)
    exit_code = each(130, 3)
    if exit_code == 3 { process.close_output() } else { process.signal(:int) }
    expect process.wait_for_exit(1m) == exit_code and read_file("left.csv") == book_after_cedar
  })
}

test "if the remaining book can't be saved, the old one stays and the report is printed"
    with scenarios {
  with_brent(() => {
    write_file("left.csv", "old")
    path = each("left.csv", "missing/left.csv", "book.csv/left.csv", ".")
    if path == "left.csv" { set_disk_fault(:full) }
    result = run_command("book.csv away.csv -q --remaining {path}")
    expect result.exit_code == 3 and result.stdout == cedar_report
    expect result.stderr.starts_with("tearup: the remaining book couldn't be saved: {path}: ")
    expect read_file("left.csv") == "old"
  })
}

test "the remaining book is replaced whole or not at all" with scenarios {
  with_brent(() => {
    write_file("left.csv", "old")
    _ = simulate(() => run_command("book.csv away.csv -q --remaining left.csv"))
    expect read_file("left.csv") is some(text) and ["old", book_after_cedar].has(text)
  })
}

test "an output can't be the book or the script, by whatever path" with scenarios {
  with_brent(() => {
    option = each("--record", "--remaining")
    (target, role) = each<(Path, Text)>(("book.csv", "the book"), ("firms.csv", "the script"))
    input = "{target}"
    main_host().run_function(() => {
      file_details.make_symlink(target, "soft")
      file_details.make_hard_link(target, "hard")
    })

    before = read_file(input)
    for path in ["{input}", "./{input}", "/here/{input}", "soft", "hard"] {
      expect run_command("book.csv firms.csv {option} {path}")
        == refusal("{path}: {option} names {role}")
    }

    expect read_file(input) == before
  })
}

const record_header = "loop,id,seller,buyer,before,after,submitted\n"

const cedar_loop = """
  1,T1,Alder,Birch,100,40,2027-01-08T14:03:59Z
  1,T2,Birch,Cedar,60,0,2027-01-08T14:03:59Z
  1,T3,Cedar,Alder,80,20,2027-01-08T14:03:59Z

  """

const dogwood_loop = """
  2,T1,Alder,Birch,40,0,2027-01-08T14:03:59Z
  2,T4,Birch,Dogwood,100,60,2027-01-08T14:03:59Z
  2,T5,Dogwood,Alder,70,30,2027-01-08T14:03:59Z

  """

const both_loops = record_header + cedar_loop + dogwood_loop

fn report_of_both(new_loops: Int) -> Text {
  """
    Contracts retired: 2
      id  seller  buyer  terms  before  after
      T1  Alder   Birch  Brent     100      0
      T2  Birch   Cedar  Brent      60      0

    Contracts reduced: 3
      id  seller   buyer    terms  before  after
      T3  Cedar    Alder    Brent      80     20
      T4  Birch    Dogwood  Brent     100     60
      T5  Dogwood  Alder    Brent      70     30

    Firms that never answered: 0

    Loops on record: 2 ({new_loops} new)

    """
}

// Returns the record with the times that the constants above have. A test's clock starts at 9:00.
fn record_as_of_yesterday() -> Text? {
  (try read_file("record.csv")).split('\n')
    .map(line => {
      (row, time) = line.cut_last(',')
      is_from_test = time is some(cell) and cell.size == 20 and cell.starts_with("2027-03-01T09:0")
      if is_from_test { "{row},2027-01-08T14:03:59Z" } else { copy line }
    })
    .join("\n")
}

test "a second run carries on from the record, and asks nobody about its loops" with scenarios {
  with_brent(() => {
    expect run_command("book.csv away.csv -q --record record.csv --remaining left.csv")
      == CommandResult { stdout: "{cedar_report}\nLoops on record: 1 (1 new)\n" }
    expect record_as_of_yesterday() == record_header + cedar_loop
    expect read_file("left.csv") == book_after_cedar

    expect run_command("left.csv firms.csv --record record.csv")
      == refusal("record.csv: line 2: the book and the earlier rows leave 40 of T1")

    expect run_command("book.csv firms.csv --record record.csv") == CommandResult {
      stdout: report_of_both(1),
      stderr: """
        #1 proposed: reduce T1, T4, T5 by 40 (Alder > Birch > Dogwood > Alder)
        #1 agreed, and submitted to the registry

        """,
    }

    expect run_command("book.csv away.csv --record record.csv")
      == CommandResult { stdout: report_of_both(0) }
    expect record_as_of_yesterday() == both_loops
  })
}

test "a loop that was cut off is removed with a warning, and proposed again" with scenarios {
  with_brent(() => {
    write_file("record.csv", both_loops.trim_suffix(":03:59Z\n"))
    expect run_command("book.csv firms.csv --record record.csv -q") == CommandResult {
      stdout: report_of_both(1),
      stderr: "tearup: record.csv: line 5: dropping an incomplete loop, which was never submitted\n",
    }

    expect record_as_of_yesterday() == both_loops
  })
}

test "a record that lacks its last line break fits a book that has grown and been reordered"
    with scenarios {
  with_willing_firms(() => {
    rows = brent_book.lines()
    write_file(
      "book.csv",
      "{rows[0]}\nT6,Alder,Birch,25,Brent\n{rows[1..].reversed().join("\n")}\n",
    )
    write_file("record.csv", both_loops.trim_end())
    expect run_command("book.csv firms.csv --record record.csv -q") == CommandResult {
      stdout: """
        Contracts retired: 3
          id  seller  buyer  terms  before  after
          T6  Alder   Birch  Brent      25      0
          T2  Birch   Cedar  Brent      60      0
          T1  Alder   Birch  Brent     100      0

        Contracts reduced: 3
          id  seller   buyer    terms  before  after
          T5  Dogwood  Alder    Brent      70      5
          T4  Birch    Dogwood  Brent     100     35
          T3  Cedar    Alder    Brent      80     20

        Firms that never answered: 0

        Loops on record: 3 (1 new)

        """,
    }

    expect read_file("record.csv") is some(text) and text.starts_with("{both_loops}3,T6,")
  })
}

// The fake disk also keeps files that have been removed, under names that begin with a zero byte.
fn all_files() -> Map<Text, List<u8>> {
  var files = main_host().edit_disk(disk => copy disk.files)
  files.retain((name, _) => not name.starts_with("\u{0}"))
  files
}

test "a refused run changes no file" with scenarios {
  with_brent(() => {
    cut_off = both_loops.trim_suffix("Z\n")
    write_file("cut.csv", cut_off)
    write_file("wrong.csv", record_header + cedar_loop.replace("80,20", "80,30"))
    main_host().run_function(() => file_details.make_symlink("new.csv", "soon"))
    main_host().edit_disk(disk => disk.ignores_case = true)
    before = all_files()
    (arguments, message) = each<(Text, Text)>(
      (
        "firms.csv --record wrong.csv --remaining left.csv",
        "wrong.csv: line 4: loop 1 takes 60 from its first contract, but 50 from T3",
      ),
      (
        "firms.csv --record away.csv",
        "away.csv: line 1: a record begins with {record_header.trim()}",
      ),
      ("firms.csv --record missing/new.csv", "missing/new.csv: no such file or folder"),
      ("book.csv --record new.csv", "book.csv: line 1: the column firm is missing"),
      ("book.csv --record cut.csv", "book.csv: line 1: the column firm is missing"),
      (
        "firms.csv --record cut.csv --remaining ./cut.csv",
        "./cut.csv: --remaining names the record",
      ),
      (
        "firms.csv --record new.csv --remaining ./new.csv",
        "./new.csv: --remaining names the record",
      ),
      ("firms.csv --record new.csv --remaining soon", "soon: --remaining names the record"),
      ("firms.csv --record soon --remaining new.csv", "new.csv: --remaining names the record"),
      ("firms.csv --record new.csv --remaining NEW.csv", "NEW.csv: --remaining names the record"),
    )

    expect run_command("book.csv {arguments}") == refusal(message)
    expect all_files() == before
  })
}

test "another run can't use the record, until the first is killed" with scenarios {
  with_brent(() => {
    first = start_command("book.csv away.csv -q --record record.csv")
    wait(1s)
    before = all_files()
    expect run_command("book.csv firms.csv --record ./record.csv --remaining left.csv")
      == refusal("./record.csv: another run is using it")
    expect all_files() == before

    first.signal(:kill)
    _ = first.wait_for_exit(1s)
    expect run_command("book.csv firms.csv -q --record record.csv")
      == CommandResult { stdout: report_of_both(1) }
  })
}

test "runs that start together never tear up the same units" with scenarios {
  with_brent(() => {
    results = simulate(only: [], () => {
      tasks.map_index(3, _ => run_command("book.csv firms.csv --record record.csv"))
    })

    expect results.all(
      result => result.exit_code == 0 or result == refusal("record.csv: another run is using it")
    )
    expect results.sum(result => result.stderr.count("agreed")) == 2
    expect run_command("book.csv firms.csv --record record.csv")
      == CommandResult { stdout: report_of_both(0) }
  })
}

// Birch and Cedar agree at once, and Dogwood two seconds later.
const slow_dogwood = "Dogwood,,consent,2s,1m\n*,,consent,,1m\n"

test "Ctrl-C leaves the report, the record and the remaining book alike" with scenarios {
  with_brent(() => {
    write_script(slow_dogwood)
    process = start_command("book.csv firms.csv -q --record record.csv --remaining left.csv")
    wait(1s)
    process.signal(:int)
    expect process.wait_for_exit(1s) == 130 and process.stdout() == stopped_after_cedar()
    expect record_as_of_yesterday() == record_header + cedar_loop
      and read_file("left.csv") == book_after_cedar
  })
}

fn stopped_after_cedar() -> Text {
  "Stopped early, dropping 1 open proposal.\n\n{cedar_report.replace("1\n  Dogwood", "0")}\nLoops on record: 1 (1 new)\n"
}

test "if the record can't be written, the run stops and reports just its loops" with scenarios {
  with_brent(() => {
    write_script(slow_dogwood)
    process = start_command("book.csv firms.csv --record record.csv --remaining left.csv")
    wait(1s)
    main_host().edit_disk(disk => disk.max_file_size = both_loops.size - 10)
    expect process.wait_for_exit(1m) == 3 and process.stdout() == stopped_after_cedar()
    expect process.stderr().count("agreed") == 1
    expect process.stderr().contains("tearup: the record couldn't be written: record.csv: ")
    expect record_as_of_yesterday() == record_header + cedar_loop
      and read_file("left.csv") == book_after_cedar
  })
}

test "if even the header can't be written, nobody is asked" with scenarios {
  with_brent(() => {
    write_file("record.csv", "")
    set_disk_fault(:full)
    result = run_command("book.csv firms.csv --record record.csv")
    expect result.exit_code == 3 and not result.stderr.contains("proposed")
    expect result.stdout
      == "Stopped early, dropping 0 open proposals.\n\n{nothing_done}\nLoops on record: 0 (0 new)\n"
  })
}

test "whatever fails, no loop that was shown as agreed is lost, and none counts twice"
    with scenarios {
  with_brent(() => {
    write_script(slow_dogwood)
    earlier =
      each<Text?>(none, record_header + cedar_loop.trim_end(), both_loops.trim_suffix("Z\n"))
    if earlier is some(text) { write_file("record.csv", text) }
    had = if earlier is none { 0 } else { 1 }
    command = "book.csv firms.csv --record record.csv --remaining left.csv"
    first = simulate(() => run_command(command))

    // With every firm silent, a run reports the record and adds nothing to it.
    write_script("", "silent.csv")
    look = run_command("book.csv silent.csv --record record.csv --remaining seen.csv")
    loops = [0, 1, 2].first_where(
      count => look.stdout.ends_with("Loops on record: {count} (0 new)\n")
    ) else panic("the record is refused: {look.stderr}")
    expect loops >= had + first.stderr.count("agreed")
    if first.stdout.contains("Loops on record") {
      expect first.stdout.ends_with("Loops on record: {loops} ({loops - had} new)\n")
      expect read_file("left.csv") is none or read_file("left.csv") == read_file("seen.csv")
    }

    expect run_command("{command} -q") == CommandResult { stdout: report_of_both(2 - loops) }
    power_loss()
    expect run_command(command) == CommandResult { stdout: report_of_both(0) }
  })
}

test "a signal while the remaining book is saved loses neither it nor the report" with scenarios {
  with_brent(() => {
    set_disk_fault(:slow(2s))
    process = start_command("book.csv away.csv -q --wait 1s --remaining left.csv")
    wait(2s)
    process.signal(:int)
    expect process.wait_for_exit(1m) == 130 and process.stdout() == cedar_report
    expect read_file("left.csv") == book_after_cedar
  })
}

// Returns the report of a run that has to succeed.
fn report_on(rows: Str, options: Str = "") -> Text {
  write_book(rows)
  result = run_command("book.csv firms.csv {options}")
  expect result.exit_code == 0
  result.stdout
}

test "a negative row is proposed, recorded and reported the way that it really runs"
    with scenarios {
  with_willing_firms(() => {
    rows = "T1,Alder,Birch,100,Brent\nT2,Alder,Birch,-60,Brent\n"
    expect report_on(rows) == small_report
    expect run_command("book.csv firms.csv --record record.csv") == CommandResult {
      stdout: "{small_report}\nLoops on record: 1 (1 new)\n",
      stderr: """
        #1 proposed: reduce T1, T2 by 60 (Alder > Birch > Alder)
        #1 agreed, and submitted to the registry

        """,
    }

    expect record_as_of_yesterday() == record_of_t2
  })
}

const record_of_t2 = """
  loop,id,seller,buyer,before,after,submitted
  1,T1,Alder,Birch,100,40,2027-01-08T14:03:59Z
  1,T2,Birch,Alder,60,0,2027-01-08T14:03:59Z

  """

test "a loop may mix both kinds of row" with scenarios {
  with_willing_firms(() => {
    rows = "T1,Birch,Alder,-50,Brent\nT2,Birch,Cedar,70,Brent\nT3,Alder,Cedar,-80,Brent\n"
    expect report_on(rows) == """
      Contracts retired: 1
        id  seller  buyer  terms  before  after
        T1  Alder   Birch  Brent      50      0

      Contracts reduced: 2
        id  seller  buyer  terms  before  after
        T2  Birch   Cedar  Brent      70     20
        T3  Cedar   Alder  Brent      80     30

      Firms that never answered: 0

      """
  })
}

test "rows that only look opposed make no loop" with scenarios {
  with_willing_firms(() => {
    expect report_on("T1,Alder,Birch,100,Brent\nT2,Birch,Alder,-60,Brent\n") == nothing_done
  })
}

test "a refusal frees a negative row for another loop" with scenarios {
  with_tool(() => {
    write_script("Birch,T2,refuse,10ms,\n*,,consent,10ms,1m\n")
    rows = """
      T1,Birch,Alder,-100,Brent
      T2,Alder,Birch,-100,Brent
      T3,Cedar,Birch,-30,Brent
      T4,Alder,Cedar,-45,Brent
      """
    expect report_on(rows) == """
      Contracts retired: 1
        id  seller  buyer  terms  before  after
        T3  Birch   Cedar  Brent      30      0

      Contracts reduced: 2
        id  seller  buyer  terms  before  after
        T1  Alder   Birch  Brent     100     70
        T4  Cedar   Alder  Brent      45     15

      Firms that never answered: 0

      """
  })
}

test "a record fits whichever way round the book writes its contracts" with scenarios {
  with_willing_firms(() => {
    write_file("record.csv", record_of_t2)
    first = each("T1,Alder,Birch,100,Brent", "T1,Birch,Alder,-100,Brent")
    second = each("T2,Alder,Birch,-60,Brent", "T2,Birch,Alder,60,Brent")
    rows = "{first}\n{second}\nT3,Alder,Birch,-55,Brent\n"
    expect report_on(rows, "--record record.csv") == """
      Contracts retired: 2
        id  seller  buyer  terms  before  after
        T1  Alder   Birch  Brent     100      0
        T2  Birch   Alder  Brent      60      0

      Contracts reduced: 1
        id  seller  buyer  terms  before  after
        T3  Birch   Alder  Brent      55     15

      Firms that never answered: 0

      Loops on record: 2 (1 new)

      """
  })
}

test "a record doesn't fit a contract whose sign alone has changed" with scenarios {
  with_willing_firms(() => {
    write_file("record.csv", record_of_t2)
    write_book("T1,Alder,Birch,100,Brent\nT2,Birch,Alder,-60,Brent\n")
    expect run_command("book.csv firms.csv --record record.csv")
      == refusal("record.csv: line 3: in the book, T2 is from Alder to Birch")
  })
}

test "the largest negative amount is reported in full" with scenarios {
  with_willing_firms(() => {
    rows = "T1,Alder,Birch,-9223372036854775807,Brent\nT2,Alder,Birch,9223372036854775806,Brent\n"
    expect report_on(rows) == """
      Contracts retired: 1
        id  seller  buyer  terms               before  after
        T2  Alder   Birch  Brent  9223372036854775806      0

      Contracts reduced: 1
        id  seller  buyer  terms               before  after
        T1  Birch   Alder  Brent  9223372036854775807      1

      Firms that never answered: 0

      """
  })
}

test "bad units are refused with the file, the line and the range" with scenarios {
  with_willing_firms(() => {
    units = each("-9223372036854775808", "0", "-0", "(60)", "60-", "--60", "- 60")
    write_book("T1,Alder,Birch,100,Brent\nT2,Alder,Birch,{units},Brent\n")
    range = "from -9223372036854775807 to 9223372036854775807"
    expect run_command("book.csv firms.csv")
      == refusal("book.csv: line 3: units must be a whole number {range}, and not zero")
  })
}

// Returns all that a run shows and saves. The record's times are left out.
fn outcome_of(rows: Str) -> (CommandResult, Text?, List<Contract>) {
  write_book(rows)
  write_file("record.csv", "")
  result = run_command("book.csv firms.csv --record record.csv --remaining left.csv")
  expect result.exit_code == 0
  left = read_file("left.csv") else panic("the remaining book is missing")
  (result, record_as_of_yesterday(), book.parse(left))
}

test "writing any rows the other way round changes nothing" (drawn: List<(Trade, Bool)>)
    with scenarios {
  with_tool(() => {
    // These rows put the firms that the script names in every book.
    var plain = "x1,A,B,2,oil\nx2,C,D,2,oil\n", mixed = "x1,B,A,-2,oil\nx2,C,D,2,oil\n"
    for at, Contract { id, seller, buyer, units, terms } in book_from(drawn.map(pair => pair.0)) {
      row = "{id},{seller},{buyer},{units},{terms[0]}\n"
      plain.add(row)
      mixed.add(if drawn[at].1 { "{id},{buyer},{seller},-{units},{terms[0]}\n" } else { row })
    }

    write_script("A,x1,refuse,5ms,\nD,x2,silent,,\n*,,consent,10ms,1m\n")
    expect outcome_of(mixed) == outcome_of(plain)
  })
}

const small_book = "T1,Alder,Birch,100,Brent\nT2,Birch,Alder,60,Brent\n"

const small_report = """
  Contracts retired: 1
    id  seller  buyer  terms  before  after
    T2  Birch   Alder  Brent      60      0

  Contracts reduced: 1
    id  seller  buyer  terms  before  after
    T1  Alder   Birch  Brent     100     40

  Firms that never answered: 0

  """

fn refusal_to_replace(path: Str) -> CommandResult {
  refusal("{path}: it's a record, which --remaining never replaces")
}

test "--remaining is refused if it names a record, which still works afterward" with scenarios {
  with_willing_firms(() => {
    write_book(small_book)
    write_file("record.csv", record_of_t2)
    expect run_command("book.csv firms.csv --remaining record.csv")
      == refusal_to_replace("record.csv")
    expect run_command("book.csv firms.csv --record record.csv")
      == CommandResult { stdout: "{small_report}\nLoops on record: 1 (0 new)\n" }
  })
}

test "--remaining is refused if it names another book's record, and no record is begun"
    with scenarios {
  with_brent(() => {
    write_file(
      "old.csv",
      "Loop, ID, Seller, Buyer, Before, After, Submitted\r\n"
        + "1,U1,Elm,Fir,5,0,2027-01-08T14:03:59Z\r\n1,U2,Fir,Elm,5,0,2027-01-08T14:03:59Z\r\n",
    )
    before = all_files()
    expect run_command("book.csv firms.csv --record new.csv --remaining old.csv")
      == refusal_to_replace("old.csv")
    expect all_files() == before
  })
}

test "--remaining replaces a file that only resembles a record" with scenarios {
  with_willing_firms(() => {
    write_file(
      "left.csv",
      each(
        "loop,id,seller,buyer,before,after,submitted,units\nx,U1,Elm,Fir,x,x,x,5\n",
        "id,loop,seller,buyer,before,after,submitted\n",
        "loop,id,seller\n",
        "notes\n{record_header}",
        "",
      ),
    )
    expect report_on(small_book, "--remaining left.csv") == small_report
    expect read_file("left.csv") == "id,seller,buyer,units,product\nT1,Alder,Birch,40,Brent\n"
  })
}

test "--remaining leaves a record that another run is using" with scenarios {
  with_brent(() => {
    first = start_command("book.csv away.csv -q --record record.csv")
    wait(1s)
    expect run_command("book.csv firms.csv --remaining record.csv")
      == refusal_to_replace("record.csv")
    expect first.wait_for_exit(1m) == 0 and record_as_of_yesterday() == record_header + cedar_loop
  })
}

test "--remaining leaves a file that becomes a record during the run" with scenarios {
  with_brent(() => {
    if each(false, true) { write_file("record.csv", "") }
    first = start_command("book.csv away.csv -q --remaining record.csv")
    wait(1s)
    expect run_command("book.csv firms.csv --record record.csv").exit_code == 0
    expect first.wait_for_exit(1m) == 3 and first.stdout() == cedar_report
    expect first.stderr()
      == "tearup: the remaining book couldn't be saved: record.csv: it has become a record\n"
    expect record_as_of_yesterday() == both_loops
  })
}

const record_lost = "tearup: the record may have lost loops: record.csv: "

test "a run whose record is removed after its last write says so, and keeps the rest"
    with scenarios {
  with_brent(() => {
    process = start_command("book.csv away.csv -q --record record.csv --remaining left.csv")
    wait(1s)
    main_host().run_function(() => io.remove("record.csv"))
    expect process.wait_for_exit(1m) == 3
    expect process.stderr() == "{record_lost}it was removed during the run\n"
    expect process.stdout() == "{cedar_report}\nLoops on record: 1 (1 new)\n"
    expect read_file("left.csv") == book_after_cedar
  })
}

// Ways to write a column's name that a record's reader accepts.
table Spelling | before: Str | after: Str {
  plain        | ""          | ""
  spaced       | " \t"       | "\u{a0}"
  quoted       | " \""       | "\" "
  broken       | "\"\n"      | "\r\n\""
}

test "whatever --record accepts as a header, --remaining leaves alone" (
  spellings: [(Spelling, Bool); 7],
  choices: [u8; 3],
) with scenarios {
  with_brent(() => {
    var names = List<Text>()
    for at, name in record_header.trim().split(',').list() {
      (spelling, is_upper) = spellings[at]
      names.push(
        spelling.before + (if is_upper { name.upper_ascii() } else { name }) + spelling.after
      )
    }

    start = ["", "\u{feff}", "\r\n\n", "\n".repeat(70_000)][choices[0] % 4]
    header = start + names.join(",")
    write_file("record.csv", "{header}\n")
    expect run_command("book.csv firms.csv --record record.csv").exit_code == 0

    // Only the first row counts, since a record with damaged rows can still be mended by hand.
    end = ["", "\r", "\u{0}\u{0}", "\n", "\r\n{cedar_loop}", "\n1,T1,Al"][choices[1] % 6]
    damages: List<List<u8>> = [['\n', 0xff], ['\n', '"'], ['\n', 0, ',']]
    write_file("record.csv", concat([header, damages.get(choices[2] % 6) else end.bytes]))
    main_host().run_function(() => file_details.make_symlink("record.csv", "soft"))
    before = all_files()
    for path in ["record.csv", "soft"] {
      expect run_command("book.csv firms.csv --remaining {path}") == refusal_to_replace(path)
    }

    expect all_files() == before
  })
}

test "whenever a record is begun, it isn't replaced by a book that's being saved" with scenarios {
  with_brent(() => {
    set_disk_fault(:slow(1s))
    first = start_command("book.csv firms.csv -q --remaining record.csv")
    wait(250ms * each(0..12))
    second = run_command("book.csv firms.csv --record record.csv")
    codes = (first.wait_for_exit(1m), second.exit_code)

    // Either the book got there first and isn't taken for a record, or the record stays.
    expect codes == (0, 2) or (codes is (some(2 | 3), 0) and record_as_of_yesterday() == both_loops)
  })
}

type Tampering = none_at_all | removed | renamed | replaced | cut | added_to | overwritten

// Does it to record.csv, at a place in the file that `spot` chooses.
fn tamper(how: Tampering, spot: u8) {
  main_host().run_function(() => {
    bytes = io.read("record.csv")
    at = Int(spot) * bytes.size / 256
    match how {
      :none_at_all => {}
      :removed => io.remove("record.csv")
      :renamed => io.rename("record.csv", "left.csv")
      :replaced => io.save("record.csv", bytes)
      :cut => io.open_to_write("record.csv").resize(at)
      :added_to => io.open_to_write("record.csv").add(bytes[at..])
      :overwritten => io.open_to_write("record.csv").write_at(at, "?")
    }
  })
}

test "a run exits with 0 only if its record is as it left it" (how: Tampering, spot: u8)
    with scenarios {
  with_brent(() => {
    // With an earlier loop on record, this run adds none.
    new_loops = each(0, 1)
    if new_loops == 0 { write_file("record.csv", record_header + cedar_loop) }
    process = start_command("book.csv away.csv -q --record record.csv --remaining left.csv")
    wait(1s)
    written = read_file("record.csv")
    tamper(how, spot)
    exit_code = process.wait_for_exit(1m)
    expect process.stdout() == "{cedar_report}\nLoops on record: 1 ({new_loops} new)\n"
    expect read_file("left.csv") == if how is :renamed { written } else { book_after_cedar }
    if how is :none_at_all {
      expect exit_code == 0 and process.stderr() == "" and read_file("record.csv") == written
    } else {
      expect exit_code == 3 and process.stderr().contains("record.csv: it was ")
    }
  })
}

test "harm to the record is noticed if a write follows, or the remaining book is being saved" (
  how: Tampering,
  spot: u8,
) with scenarios {
  with_brent(() => {
    write_script(slow_dogwood)
    process = start_command("book.csv firms.csv -q --record record.csv --remaining left.csv")
    wait(1s)
    if each(false, true) {
      // The second loop is synced by 3s, and then the remaining book takes two more syncs.
      set_disk_fault(:slow(1s))
      wait(2500ms)
    }

    tamper(how, spot)
    expect process.wait_for_exit(1m) == if how is :none_at_all { 0 } else { 3 }
  })
}

test "silent firms don't use up the tries that a willing firm's loop needs" with scenarios {
  with_tool(() => {
    (silent_firms, options) = each<(Int, Text)>((7, "--wait 1s"), (4, "--wait 1500ms --tries 2"))
    var rows = "X,A,B,100,Brent\n", names = ""
    for number in 1..=silent_firms {
      rows.add("bS{number},B,S{number},100,Brent\naS{number},S{number},A,100,Brent\n")
      names.add("  S{number}\n")
    }

    write_script("A,,consent,,200ms\nB,,consent,,200ms\nW,,consent,,200ms\n")
    expect report_on("{rows}bW,B,W,100,Brent\naW,W,A,100,Brent\n", options) == """
      Contracts retired: 3
        id  seller  buyer  terms  before  after
        X   A       B      Brent     100      0
        bW  B       W      Brent     100      0
        aW  W       A      Brent     100      0

      Contracts reduced: 0

      Firms that never answered: {silent_firms}
      {names}
      """
  })
}

test "refusals still use up a contract's tries, even if a sixth loop would be agreed"
    with scenarios {
  with_tool(() => {
    var rows = "X,A,B,100,Brent\n", refusals = ""
    for number in 1..=6 {
      rows.add("Y{number},B,A,100,Brent\n")
      if number < 6 { refusals.add("B,Y{number},refuse,,\n") }
    }

    write_script("{refusals}*,,consent,,1m\n")
    expect report_on(rows) == "{nothing_done}\nContracts that ran out of tries: 1\n  X\n"
  })
}

test "a header whose sync failed isn't left for the next run to build on" with scenarios {
  with_brent(() => {
    command = "book.csv firms.csv -q --record record.csv"
    first = simulate(
      replay: "error(Disk.sync_yielding, 1, failed(other)), error(Disk.size, 2, failed(other)), late_power_loss(after_failed_sync, 1)",
      () => run_command(command),
    )
    expect first.exit_code == 3

    // The power fails after this run.
    expect run_command(command) == CommandResult { stdout: report_of_both(2) }
    expect run_command(command) == CommandResult { stdout: report_of_both(0) }
  })
}
