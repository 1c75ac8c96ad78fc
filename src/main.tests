// The command as a whole, on a simulated machine. The files in scenes/ each test one feature.
import server/scenarios { CommandResult, run_command, start_command, wait, write_file }
import ./scenes/machine { refusal, with_tool, with_willing_firms, write_book, write_script }
import ./scenes/samples { nothing_done, small_book }

const demo_book: [u8] = embed "../demo/book.csv"
const demo_firms: [u8] = embed "../demo/firms.csv"

const demo_progress = """
  #1 proposed: reduce T1, T2, T3 by 60 (Alder > Birch > Cedar > Alder)
  #2 proposed: reduce T1, T4, T5 by 40 (Alder > Birch > Dogwood > Alder)
  #3 proposed: reduce T6, T7 by 40 (Alder > Elm > Alder)
  #4 proposed: reduce T10, T11 by 25 (Fir > Gum > Fir)
  #2 agreed, and submitted to the registry
  #1 withdrawn: Cedar refused
  #5 proposed: reduce T1, T4, T5 by 30 (Alder > Birch > Dogwood > Alder)
  #5 agreed, and submitted to the registry
  #4 withdrawn: the consent of Fir expired
  #6 proposed: reduce T12, T13, T10 by 25 (Gum > Birch > Fir > Gum)
  #6 agreed, and submitted to the registry
  #3 withdrawn: Elm didn't answer in time

  """

const demo_report = """
  Contracts retired: 3
    id   seller   buyer  terms            before  after
    T5   Dogwood  Alder  Brent / 2027-06      70      0
    T10  Fir      Gum    Wheat / 2027-03      25      0
    T12  Gum      Birch  Wheat / 2027-03      25      0

  Contracts reduced: 3
    id   seller  buyer    terms            before  after
    T1   Alder   Birch    Brent / 2027-06     100     30
    T4   Birch   Dogwood  Brent / 2027-06     100     30
    T13  Birch   Fir      Wheat / 2027-03      30      5

  Firms that never answered: 1
    Elm

  """

fn with_demo(scene: fn()) {
  with_tool(() => {
    write_file("book.csv", demo_book)
    write_file("firms.csv", demo_firms)
    scene()
  })
}

test "the demo works around a refusal, an expiry and silence" with scenarios {
  with_demo(() => {
    expect run_command("book.csv firms.csv")
      == CommandResult { stdout: demo_report, stderr: demo_progress }
    expect run_command("book.csv firms.csv -q") == CommandResult { stdout: demo_report }
  })
}

test "an expired consent frees its contracts for a longer loop" with scenarios {
  with_tool(() => {
    write_book(
      "T1,Fir,Gum,25,Wheat\nT2,Gum,Fir,25,Wheat\nT3,Gum,Birch,25,Wheat\nT4,Birch,Fir,30,Wheat\n"
    )
    write_script("Fir,,consent,,800ms\nGum,T2,consent,2s,1m\n*,,consent,10ms,1m\n")
    result = run_command("book.csv firms.csv")
    expect result.exit_code == 0
    expect result.stderr.contains("#1 withdrawn: the consent of Fir expired")
    expect result.stdout == """
      Contracts retired: 2
        id  seller  buyer  terms  before  after
        T1  Fir     Gum    Wheat      25      0
        T3  Gum     Birch  Wheat      25      0

      Contracts reduced: 1
        id  seller  buyer  terms  before  after
        T4  Birch   Fir    Wheat      30      5

      Firms that never answered: 0

      """
  })
}

test "a book with no loop asks nobody" with scenarios {
  with_tool(() => {
    write_book(each("", "c1,A,B,5,oil\nc2,B,A,5,gas\n"))
    write_script("")
    expect run_command("book.csv firms.csv") == CommandResult { stdout: nothing_done }
  })
}

test "--wait decides who is silent" with scenarios {
  with_tool(() => {
    write_book("c1,B,A,5,oil\nc2,A,B,5,oil\n")
    write_script("*,,consent,6s,1m\n")
    expect run_command("book.csv firms.csv").stdout.ends_with("never answered: 2\n  A\n  B\n")
    expect run_command("book.csv firms.csv --wait 7s").stdout.starts_with("Contracts retired: 2\n")
  })
}

test "a firm that answers too late is listed, but not one that was never asked" with scenarios {
  with_tool(() => {
    write_book("{small_book}T3,Alder,Cedar,10,Brent\n")
    write_script("Birch,,consent,3s,1m\nCedar,,silent,,\n*,,consent,10ms,1m\n")
    result = run_command("book.csv firms.csv --wait 1s")
    expect result.exit_code == 0 and result.stderr.contains("Birch didn't answer in time")
    expect result.stdout == nothing_done.replace("answered: 0", "answered: 1\n  Birch")
  })
}

test "a spreadsheet's export is read, and its terms match by their spelling" with scenarios {
  with_willing_firms(() => {
    rows = [
      `Product, ID ,Units,Buyer,Seller,Price`,
      `Brent,T1,100,Birch,"Ash, Ltd",71.5`,
      `Brent,T2,100,"Ash, Ltd",Birch,71.50`,
      `Brent, T3 ,+030,"Ash, Ltd",Birch, 71.5`,
    ]

    write_file("book.csv", "{rows.join("\r\n")}\r\n")
    expect run_command("book.csv firms.csv -q") == CommandResult {
      stdout: """
        Contracts retired: 1
          id  seller  buyer     terms         before  after
          T3  Birch   Ash, Ltd  Brent / 71.5      30      0

        Contracts reduced: 1
          id  seller    buyer  terms         before  after
          T1  Ash, Ltd  Birch  Brent / 71.5     100     70

        Firms that never answered: 0

        """,
    }
  })
}

test "the report shows wide names, blank terms and the largest amounts in full" with scenarios {
  with_tool(() => {
    write_file(
      "book.csv",
      """
        id,seller,buyer,units,product,grade
        c 1,"Ash, Ltd",三井,9223372036854775807,oil,
        c2,三井,"Ash, Ltd",1,oil,
        """,
    )
    write_script("*,,consent,,1m\n")
    expect run_command("book.csv firms.csv").stdout == """
      Contracts retired: 1
        id  seller  buyer     terms   before  after
        c2  三井    Ash, Ltd  oil /        1      0

      Contracts reduced: 1
        id   seller    buyer  terms                before                after
        c 1  Ash, Ltd  三井   oil /   9223372036854775807  9223372036854775806

      Firms that never answered: 0

      """
  })
}

test "bad input is refused before any firm is asked" with scenarios {
  with_demo(() => {
    expect run_command("missing.csv firms.csv") == refusal("missing.csv: no such file or folder")
    expect run_command("book.csv firms.csv --wait 0s")
      == refusal("--wait: must be longer than 0s (see --help)")
    expect run_command("book.csv firms.csv --tries 0")
      == refusal("--tries must be at least 1 (see --help)")
    expect run_command("book.csv book.csv")
      == refusal("book.csv: line 1: the column firm is missing")

    write_book("c1,A,B,5,\n")
    expect run_command("book.csv firms.csv")
      == refusal("book.csv: line 2: the contract has no terms")

    write_book(small_book)
    write_script("Birch,T9,refuse,,\n*,,consent,10ms,1m\n")
    expect run_command("book.csv firms.csv")
      == refusal(`firms.csv: line 2: the book has no contract "T9"`)
  })
}

test "a report that can't be written is an error" with scenarios {
  with_demo(() => {
    process = start_command("book.csv firms.csv -q")
    process.close_output()
    expect process.wait_for_exit(1m) == 3
    expect process.stderr().starts_with("tearup: the report is incomplete")
  })
}

test "Ctrl-C reports what was submitted, and blames no firm that still had time" with scenarios {
  with_demo(() => {
    process = start_command("book.csv firms.csv -q")
    wait(3s)
    process.signal(:int)
    expect process.wait_for_exit(1s) == 130
    expect process.stdout()
      == "Stopped early, dropping 1 open proposal.\n\n" + demo_report.replace("1\n  Elm", "0")
  })
}
