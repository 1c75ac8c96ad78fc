// Rows with negative units, which are contracts in the other direction.
import server/scenarios { CommandResult, read_file, run_command, write_file }
import ../book { Contract }
import ../helpers { Trade, book_from }
import ./machine { refusal, report_on, with_tool, with_willing_firms, write_book, write_script }
import ./samples { nothing_done, record_as_of_yesterday, record_of_t2, small_report }

// Returns all that a run shows and saves. The record's times are left out.
fn outcome_of(rows: Str) -> (CommandResult, Text?, List<Contract>) {
  write_book(rows)
  write_file("record.csv", "")
  result = run_command("book.csv firms.csv --record record.csv --remaining left.csv")
  expect result.exit_code == 0
  left = read_file("left.csv") else panic("the remaining book is missing")
  (result, record_as_of_yesterday(), book.parse(left))
}

test "a negative row is proposed, recorded and reported the way that it really runs"
    with scenarios {
  with_willing_firms(() => {
    rows = "T1,Alder,Birch,100,Brent\nT2,Alder,Birch,-60,Brent\n"
    expect report_on(rows) == small_report
    expect run_command("book.csv firms.csv --record record.csv") == CommandResult {
      stdout: "{small_report}\nLoops on record: 1 (1 new)\n",
      stderr: """
        #1 proposed: reduce T1, T2 by 60 (Alder > Birch > Alder)
        #1 agreed, and submitted to the registry

        """,
    }

    expect record_as_of_yesterday() == record_of_t2
  })
}

test "a loop may mix both kinds of row" with scenarios {
  with_willing_firms(() => {
    rows = "T1,Birch,Alder,-50,Brent\nT2,Birch,Cedar,70,Brent\nT3,Alder,Cedar,-80,Brent\n"
    expect report_on(rows) == """
      Contracts retired: 1
        id  seller  buyer  terms  before  after
        T1  Alder   Birch  Brent      50      0

      Contracts reduced: 2
        id  seller  buyer  terms  before  after
        T2  Birch   Cedar  Brent      70     20
        T3  Cedar   Alder  Brent      80     30

      Firms that never answered: 0

      """
  })
}

test "rows that only look opposed make no loop" with scenarios {
  with_willing_firms(() => {
    expect report_on("T1,Alder,Birch,100,Brent\nT2,Birch,Alder,-60,Brent\n") == nothing_done
  })
}

test "a refusal frees a negative row for another loop" with scenarios {
  with_tool(() => {
    write_script("Birch,T2,refuse,10ms,\n*,,consent,10ms,1m\n")
    rows = """
      T1,Birch,Alder,-100,Brent
      T2,Alder,Birch,-100,Brent
      T3,Cedar,Birch,-30,Brent
      T4,Alder,Cedar,-45,Brent
      """
    expect report_on(rows) == """
      Contracts retired: 1
        id  seller  buyer  terms  before  after
        T3  Birch   Cedar  Brent      30      0

      Contracts reduced: 2
        id  seller  buyer  terms  before  after
        T1  Alder   Birch  Brent     100     70
        T4  Cedar   Alder  Brent      45     15

      Firms that never answered: 0

      """
  })
}

test "the largest negative amount is reported in full" with scenarios {
  with_willing_firms(() => {
    rows = "T1,Alder,Birch,-9223372036854775807,Brent\nT2,Alder,Birch,9223372036854775806,Brent\n"
    expect report_on(rows) == """
      Contracts retired: 1
        id  seller  buyer  terms               before  after
        T2  Alder   Birch  Brent  9223372036854775806      0

      Contracts reduced: 1
        id  seller  buyer  terms               before  after
        T1  Birch   Alder  Brent  9223372036854775807      1

      Firms that never answered: 0

      """
  })
}

test "bad units are refused with the file, the line and the range" with scenarios {
  with_willing_firms(() => {
    units = each("-9223372036854775808", "0", "-0", "(60)", "60-", "--60", "- 60")
    write_book("T1,Alder,Birch,100,Brent\nT2,Alder,Birch,{units},Brent\n")
    range = "from -9223372036854775807 to 9223372036854775807"
    expect run_command("book.csv firms.csv")
      == refusal("book.csv: line 3: units must be a whole number {range}, and not zero")
  })
}

test "a record fits whichever way round the book writes its contracts" with scenarios {
  with_willing_firms(() => {
    write_file("record.csv", record_of_t2)
    first = each("T1,Alder,Birch,100,Brent", "T1,Birch,Alder,-100,Brent")
    second = each("T2,Alder,Birch,-60,Brent", "T2,Birch,Alder,60,Brent")
    rows = "{first}\n{second}\nT3,Alder,Birch,-55,Brent\n"
    expect report_on(rows, "--record record.csv") == """
      Contracts retired: 2
        id  seller  buyer  terms  before  after
        T1  Alder   Birch  Brent     100      0
        T2  Birch   Alder  Brent      60      0

      Contracts reduced: 1
        id  seller  buyer  terms  before  after
        T3  Birch   Alder  Brent      55     15

      Firms that never answered: 0

      Loops on record: 2 (1 new)

      """
  })
}

test "a record doesn't fit a contract whose sign alone has changed" with scenarios {
  with_willing_firms(() => {
    write_file("record.csv", record_of_t2)
    write_book("T1,Alder,Birch,100,Brent\nT2,Birch,Alder,-60,Brent\n")
    expect run_command("book.csv firms.csv --record record.csv")
      == refusal("record.csv: line 3: in the book, T2 is from Alder to Birch")
  })
}

test "writing any rows the other way round changes nothing" (drawn: List<(Trade, Bool)>)
    with scenarios {
  with_tool(() => {
    // These rows put the firms that the script names in every book.
    var plain = "x1,A,B,2,oil\nx2,C,D,2,oil\n", mixed = "x1,B,A,-2,oil\nx2,C,D,2,oil\n"
    for at, Contract { id, seller, buyer, units, terms } in book_from(drawn.map(pair => pair.0)) {
      row = "{id},{seller},{buyer},{units},{terms[0]}\n"
      plain.add(row)
      mixed.add(if drawn[at].1 { "{id},{buyer},{seller},-{units},{terms[0]}\n" } else { row })
    }

    write_script("A,x1,refuse,5ms,\nD,x2,silent,,\n*,,consent,10ms,1m\n")
    expect outcome_of(mixed) == outcome_of(plain)
  })
}
