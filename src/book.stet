// The book of contracts, as the documentation unit holds it before the run.
import csv
import ./registry { position }
import ./sheet { Row }

pub type Units = Int where it >= 1

// A row's units, which are negative if its contract runs from its buyer to its seller.
type SignedUnits = Int where it != 0 and it >= -Int.max_value()

// A contract's cells in the columns that hold terms. They aren't joined, so that "a b", "c" can't
// match "a", "b c".
pub type Terms = List<Text>

// The seller is the firm that really sells, whichever way round the row was written.
pub data Contract { id: Text, seller: Text, buyer: Text, terms: Terms, units: Units }

data Columns { id: Size, seller: Size, buyer: Size, units: Size }

pub fn parse(text: Str) -> List<Contract> {
  file = sheet.parse(text)
  columns = Columns {
    id: file.column("id"),
    seller: file.column("seller"),
    buyer: file.column("buyer"),
    units: file.column("units"),
  }

  var contracts = List<Contract>(), ids = Set<Text>()
  for row in file.rows {
    contract = parse_contract(row, columns)
    if not ids.add(contract.id) { fail row.mistake("the id {contract.id} is used twice") }
    contracts.push(contract)
  }

  contracts
}

fn parse_contract(row: Row, columns: Columns) -> Contract {
  spec firms = (row.cells[columns.seller], row.cells[columns.buyer])
  spec number = parsed_int(row.cells[columns.units])

  // A negative row has its firms swapped and its units made positive, and any other is as written.
  claim if succeeds {
    number is some(written)
      and result.id == row.cells[columns.id]
      and result.units == max(written, -written)
      and (result.seller, result.buyer) == if written < 0 { (firms.1, firms.0) } else { firms }
  }

  // Every firm is left with the position that the row gives it in the system that exported it.
  claim if succeeds and number is some(written) {
    every firm: Text {
      position(result, result.units, firm, result.terms)
        == (if firm == firms.1 { written } else { 0 }) - (if firm == firms.0 { written } else { 0 })
    }
  }

  id = row.cells[columns.id]
  seller = row.cells[columns.seller]
  buyer = row.cells[columns.buyer]
  if id.is_empty() or seller.is_empty() or buyer.is_empty() {
    fail row.mistake("a contract needs an id, a seller and a buyer")
  }

  if seller == buyer {
    fail row.mistake("{seller} is both the seller and the buyer")
  }

  units = parse_units(row.cells[columns.units]) else fail row.mistake(
    "units must be a whole number from -{Int.max_value()} to {Int.max_value()}, and not zero"
  )

  var terms = List<Text>()
  for at, cell in row.cells {
    if not [columns.id, columns.seller, columns.buyer, columns.units].has(at) { terms.push(cell) }
  }

  if terms.all(term => term.is_empty()) { fail row.mistake("the contract has no terms") }
  if units < 0 {
    return Contract { id, seller: buyer, buyer: seller, terms, units: -units }
  }

  Contract { id, seller, buyer, terms, units }
}

fn parse_units(text: Str) -> SignedUnits? {
  claim (result is not none)
    == (parsed_int(text) is some(number) and 1 <= max(number, -number) <= 9223372036854775807)
  claim if result is some(units) { parsed_int(text) == units }

  SignedUnits.of(try text.to_int())
}

// Returns the book that was parsed from `text`, with `left` units of each contract. A row's firms
// stay as they were written, so its units have to keep their sign.
pub fn remaining(text: Str, left: [Int]) -> Text {
  (file, units_at) = {
    parsed = sheet.parse(text)
    at = parsed.column("units")
    (parsed, at)
  } catch _ {
    panic("the book has been parsed")
  }

  var changes = List<csv.Change>()
  for at, row in file.rows {
    written = parse_units(row.cells[units_at]) else panic("the book has been parsed")
    units = written.sign() * left[at]
    if units == 0 {
      changes.push(:remove(row.number))
    } else if units != written {
      changes.push(:set(row.number, units_at, "{units}"))
    }
  }

  sheet.with_changes(text, changes)
}
