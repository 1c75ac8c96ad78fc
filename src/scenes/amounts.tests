// How much a loop is proposed for, after refusals have freed some units.
import server/scenarios { CommandResult, run_command }
import ./machine { with_tool, write_book, write_script }

const dogwood_retired = """
  Contracts retired: 3
    id  seller   buyer    terms  before  after
    T1  Alder    Birch    Brent     100      0
    T5  Birch    Dogwood  Brent     100      0
    T6  Dogwood  Alder    Brent     100      0

  Contracts reduced: 0

  Firms that never answered: 0

  """

// T1 is first proposed in two loops through Cedar, and `detours` are its other ways round.
fn run_with_detours(detours: Str, refusals: Str = "Cedar,,refuse,,") -> CommandResult {
  write_book("""
    T1,Alder,Birch,100,Brent
    T2,Birch,Cedar,50,Brent
    T3,Birch,Cedar,50,Brent
    T4,Cedar,Alder,100,Brent
    {detours}
    """)
  write_script("{refusals}\n*,,consent,,1m\n")
  result = run_command("book.csv firms.csv")
  expect result.exit_code == 0
  result
}

fn by_dogwood(units: Int) -> Text {
  "T5,Birch,Dogwood,{units},Brent\nT6,Dogwood,Alder,100,Brent\n"
}

fn by_elm(units: Int) -> Text { "T7,Birch,Elm,{units},Brent\nT8,Elm,Alder,{units},Brent\n" }

fn proposals_after_cedar(result: CommandResult) -> List<Text> {
  result.stderr.lines()
    .filter(line => line.contains("proposed") and not line.contains("Cedar"))
    .map(line => "{line.cut('(').0.trim()}")
}

test "a loop is proposed once, for all that two refusals have freed" with scenarios {
  with_tool(() => {
    result = run_with_detours(by_dogwood(100))
    expect proposals_after_cedar(result) == ["#3 proposed: reduce T1, T5, T6 by 100"]
    expect result.stdout == dogwood_retired
  })
}

test "a loop isn't held back for a refusal that hasn't come" with scenarios {
  with_tool(() => {
    result = run_with_detours(by_dogwood(100), "Cedar,T2,refuse,100ms,\nCedar,T3,refuse,1500ms,")
    expect proposals_after_cedar(result)
      == ["#3 proposed: reduce T1, T5, T6 by 50", "#4 proposed: reduce T1, T5, T6 by 50"]
    expect result.stdout == dogwood_retired
  })
}

test "a loop is proposed for no more than its smallest contract, whatever is freed" with scenarios {
  with_tool(() => {
    result = run_with_detours(by_dogwood(70))
    expect proposals_after_cedar(result) == ["#3 proposed: reduce T1, T5, T6 by 70"]
    expect result.stdout == """
      Contracts retired: 1
        id  seller  buyer    terms  before  after
        T5  Birch   Dogwood  Brent      70      0

      Contracts reduced: 2
        id  seller   buyer  terms  before  after
        T1  Alder    Birch  Brent     100     30
        T6  Dogwood  Alder  Brent     100     30

      Firms that never answered: 0

      """
  })
}

test "freed units that one loop can't use go to another that's found later" with scenarios {
  with_tool(() => {
    result = run_with_detours(by_dogwood(80) + by_elm(80))
    expect proposals_after_cedar(result)
      == ["#3 proposed: reduce T1, T5, T6 by 80", "#4 proposed: reduce T1, T7, T8 by 20"]
    expect result.stdout == """
      Contracts retired: 2
        id  seller  buyer    terms  before  after
        T1  Alder   Birch    Brent     100      0
        T5  Birch   Dogwood  Brent      80      0

      Contracts reduced: 3
        id  seller   buyer  terms  before  after
        T6  Dogwood  Alder  Brent     100     20
        T7  Birch    Elm    Brent      80     60
        T8  Elm      Alder  Brent      80     60

      Firms that never answered: 0

      """
  })
}

test "freed units that one loop can't use go to the next from the same search" with scenarios {
  with_tool(() => {
    result = run_with_detours(by_dogwood(30) + by_elm(100))
    expect proposals_after_cedar(result)
      == ["#3 proposed: reduce T1, T5, T6 by 30", "#4 proposed: reduce T1, T7, T8 by 70"]
    expect result.stdout == """
      Contracts retired: 2
        id  seller  buyer    terms  before  after
        T1  Alder   Birch    Brent     100      0
        T5  Birch   Dogwood  Brent      30      0

      Contracts reduced: 3
        id  seller   buyer  terms  before  after
        T6  Dogwood  Alder  Brent     100     70
        T7  Birch    Elm    Brent     100     30
        T8  Elm      Alder  Brent     100     30

      Firms that never answered: 0

      """
  })
}
