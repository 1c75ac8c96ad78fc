// Books that several scenes use, with the reports, records and remaining books that they lead to.
import server/scenarios { read_file, write_file }
import ./machine { with_willing_firms, write_script }

pub const nothing_done =
  "Contracts retired: 0\n\nContracts reduced: 0\n\nFirms that never answered: 0\n"

pub const record_header = "loop,id,seller,buyer,before,after,submitted\n"

// Returns the record with the times that the constants below have. A test's clock starts at 9:00.
pub fn record_as_of_yesterday() -> Text? {
  (try read_file("record.csv")).split('\n')
    .map(line => {
      (row, time) = line.cut_last(',')
      is_from_test = time is some(cell) and cell.size == 20 and cell.starts_with("2027-03-01T09:0")
      if is_from_test { "{row},2027-01-08T14:03:59Z" } else { copy line }
    })
    .join("\n")
}

pub const small_book = "T1,Alder,Birch,100,Brent\nT2,Birch,Alder,60,Brent\n"

pub const small_report = """
  Contracts retired: 1
    id  seller  buyer  terms  before  after
    T2  Birch   Alder  Brent      60      0

  Contracts reduced: 1
    id  seller  buyer  terms  before  after
    T1  Alder   Birch  Brent     100     40

  Firms that never answered: 0

  """

pub const record_of_t2 = """
  loop,id,seller,buyer,before,after,submitted
  1,T1,Alder,Birch,100,40,2027-01-08T14:03:59Z
  1,T2,Birch,Alder,60,0,2027-01-08T14:03:59Z

  """

pub const brent_book = """
  id,seller,buyer,units,product
  T1,Alder,Birch,100,Brent
  T2,Birch,Cedar,60,Brent
  T3,Cedar,Alder,80,Brent
  T4,Birch,Dogwood,100,Brent
  T5,Dogwood,Alder,70,Brent

  """

// Everyone consents in firms.csv, but Dogwood is silent in away.csv.
pub fn with_brent(scene: fn()) {
  with_willing_firms(() => {
    write_file("book.csv", brent_book)
    write_script("Dogwood,,silent,,\n*,,consent,10ms,1m\n", "away.csv")
    scene()
  })
}

// Birch and Cedar agree at once, and Dogwood two seconds later.
pub const slow_dogwood = "Dogwood,,consent,2s,1m\n*,,consent,,1m\n"

pub const cedar_loop = """
  1,T1,Alder,Birch,100,40,2027-01-08T14:03:59Z
  1,T2,Birch,Cedar,60,0,2027-01-08T14:03:59Z
  1,T3,Cedar,Alder,80,20,2027-01-08T14:03:59Z

  """

pub const dogwood_loop = """
  2,T1,Alder,Birch,40,0,2027-01-08T14:03:59Z
  2,T4,Birch,Dogwood,100,60,2027-01-08T14:03:59Z
  2,T5,Dogwood,Alder,70,30,2027-01-08T14:03:59Z

  """

pub const both_loops = record_header + cedar_loop + dogwood_loop

pub const cedar_report = """
  Contracts retired: 1
    id  seller  buyer  terms  before  after
    T2  Birch   Cedar  Brent      60      0

  Contracts reduced: 2
    id  seller  buyer  terms  before  after
    T1  Alder   Birch  Brent     100     40
    T3  Cedar   Alder  Brent      80     20

  Firms that never answered: 1
    Dogwood

  """

pub const book_after_cedar = """
  id,seller,buyer,units,product
  T1,Alder,Birch,40,Brent
  T3,Cedar,Alder,20,Brent
  T4,Birch,Dogwood,100,Brent
  T5,Dogwood,Alder,70,Brent

  """

pub fn report_of_both(new_loops: Int) -> Text {
  """
    Contracts retired: 2
      id  seller  buyer  terms  before  after
      T1  Alder   Birch  Brent     100      0
      T2  Birch   Cedar  Brent      60      0

    Contracts reduced: 3
      id  seller   buyer    terms  before  after
      T3  Cedar    Alder    Brent      80     20
      T4  Birch    Dogwood  Brent     100     60
      T5  Dogwood  Alder    Brent      70     30

    Firms that never answered: 0

    Loops on record: 2 ({new_loops} new)

    """
}
