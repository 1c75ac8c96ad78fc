// Saving the remaining book.
import server/scenarios {
  CommandResult, read_file, run_command, set_disk_fault, start_command, wait, write_file,
}
import ./machine { with_willing_firms, write_book, write_script }
import ./samples { book_after_cedar, cedar_report, with_brent }

test "the remaining book is ready to be the next one" with scenarios {
  with_brent(() => {
    expect run_command("book.csv away.csv -q --remaining left.csv")
      == CommandResult { stdout: cedar_report }
    expect read_file("left.csv") == book_after_cedar
    expect run_command("left.csv firms.csv").stdout == """
      Contracts retired: 1
        id  seller  buyer  terms  before  after
        T1  Alder   Birch  Brent      40      0

      Contracts reduced: 2
        id  seller   buyer    terms  before  after
        T4  Birch    Dogwood  Brent     100     60
        T5  Dogwood  Alder    Brent      70     30

      Firms that never answered: 0

      """
  })
}

test "a negative row stays negative, and a refused loop is left for the next run" with scenarios {
  with_willing_firms(() => {
    by_cedar = "T3,Alder,Cedar,30,Brent\nT4,Cedar,Birch,30,Brent\n"
    write_book("T1,Alder,Birch,-100,Brent\nT2,Alder,Birch,60,Brent\n{by_cedar}")
    write_script("Cedar,,refuse,,\n*,,consent,10ms,1m\n", "wary.csv")
    expect run_command("book.csv wary.csv -q --remaining left.csv") == CommandResult {
      stdout: """
        Contracts retired: 1
          id  seller  buyer  terms  before  after
          T2  Alder   Birch  Brent      60      0

        Contracts reduced: 1
          id  seller  buyer  terms  before  after
          T1  Birch   Alder  Brent     100     40

        Firms that never answered: 0

        """,
    }

    expect read_file("left.csv")
      == "id,seller,buyer,units,product\nT1,Alder,Birch,-40,Brent\n{by_cedar}"
    expect run_command("left.csv firms.csv -q") == CommandResult {
      stdout: """
        Contracts retired: 2
          id  seller  buyer  terms  before  after
          T3  Alder   Cedar  Brent      30      0
          T4  Cedar   Birch  Brent      30      0

        Contracts reduced: 1
          id  seller  buyer  terms  before  after
          T1  Birch   Alder  Brent      40     10

        Firms that never answered: 0

        """,
    }
  })
}

test "the remaining book is written after Ctrl-C, or if the report can't be" with scenarios {
  with_brent(() => {
    process = start_command("book.csv away.csv -q --remaining left.csv")
    wait(1s)
    exit_code = each(130, 3)
    if exit_code == 3 { process.close_output() } else { process.signal(:int) }
    expect process.wait_for_exit(1m) == exit_code and read_file("left.csv") == book_after_cedar
  })
}

test "a signal while the remaining book is saved loses neither it nor the report" with scenarios {
  with_brent(() => {
    set_disk_fault(:slow(2s))
    process = start_command("book.csv away.csv -q --wait 1s --remaining left.csv")
    wait(2s)
    process.signal(:int)
    expect process.wait_for_exit(1m) == 130 and process.stdout() == cedar_report
    expect read_file("left.csv") == book_after_cedar
  })
}

test "if the remaining book can't be saved, the old one stays and the report is printed"
    with scenarios {
  with_brent(() => {
    write_file("left.csv", "old")
    path = each("left.csv", "missing/left.csv", "book.csv/left.csv", ".")
    if path == "left.csv" { set_disk_fault(:full) }
    result = run_command("book.csv away.csv -q --remaining {path}")
    expect result.exit_code == 3 and result.stdout == cedar_report
    expect result.stderr.starts_with("tearup: the remaining book couldn't be saved: {path}: ")
    expect read_file("left.csv") == "old"
  })
}

test "the remaining book is replaced whole or not at all" with scenarios {
  with_brent(() => {
    write_file("left.csv", "old")
    _ = simulate(() => run_command("book.csv away.csv -q --remaining left.csv"))
    expect read_file("left.csv") is some(text) and ["old", book_after_cedar].has(text)
  })
}
