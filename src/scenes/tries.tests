// What uses up a contract's tries, and what doesn't.
import server/scenarios { run_command }
import ./machine { report_on, with_tool, write_book, write_script }
import ./samples { nothing_done }

test "contracts that ran out of tries are named" with scenarios {
  with_tool(() => {
    write_book("c1,A,B,5,oil\nc2,B,A,5,oil\nc3,B,A,5,oil\n")
    write_script("B,c2,refuse,,\n*,,consent,,1m\n")
    expect run_command("book.csv firms.csv --tries 1").stdout
      == "{nothing_done}\nContracts that ran out of tries: 2\n  c1\n  c2\n"
    expect run_command("book.csv firms.csv --tries 2").stdout.starts_with("Contracts retired: 2\n")
  })
}

test "refusals still use up a contract's tries, even if a sixth loop would be agreed"
    with scenarios {
  with_tool(() => {
    var rows = "X,A,B,100,Brent\n", refusals = ""
    for number in 1..=6 {
      rows.add("Y{number},B,A,100,Brent\n")
      if number < 6 { refusals.add("B,Y{number},refuse,,\n") }
    }

    write_script("{refusals}*,,consent,,1m\n")
    expect report_on(rows) == "{nothing_done}\nContracts that ran out of tries: 1\n  X\n"
    expect report_on(rows, "--tries 6") == """
      Contracts retired: 2
        id  seller  buyer  terms  before  after
        X   A       B      Brent     100      0
        Y6  B       A      Brent     100      0

      Contracts reduced: 0

      Firms that never answered: 0

      """
    expect run_command("book.csv firms.csv --tries 6").stderr.contains("#6 agreed")
  })
}

test "silent firms don't use up the tries that a willing firm's loop needs" with scenarios {
  with_tool(() => {
    (silent_firms, options) = each<(Int, Text)>((7, "--wait 1s"), (4, "--wait 1500ms --tries 2"))
    var rows = "X,A,B,100,Brent\n", names = ""
    for number in 1..=silent_firms {
      rows.add("bS{number},B,S{number},100,Brent\naS{number},S{number},A,100,Brent\n")
      names.add("  S{number}\n")
    }

    write_script("A,,consent,,200ms\nB,,consent,,200ms\nW,,consent,,200ms\n")
    expect report_on("{rows}bW,B,W,100,Brent\naW,W,A,100,Brent\n", options) == """
      Contracts retired: 3
        id  seller  buyer  terms  before  after
        X   A       B      Brent     100      0
        bW  B       W      Brent     100      0
        aW  W       A      Brent     100      0

      Contracts reduced: 0

      Firms that never answered: {silent_firms}
      {names}
      """
  })
}
