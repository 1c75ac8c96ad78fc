// The record of submitted loops: what its rows say, and whether they fit the book.
import csv
import time
import ./book { Contract, Units }
import ./proposal { Legs, Proposal }
import ./registry { Registry }
import ./sheet { Mistake, Row }

const header = "loop,id,seller,buyer,before,after,submitted"

pub type Record {
  pub readonly registry: Registry,  // The book, less these loops.
  pub readonly loops: Int = 0,
  pub readonly new_loops: Int = 0,  // How many of them were added after it was read.
}

pub fn Record.add(edit self, proposal: Proposal) {
  // allow(slow-guard): the registry checks each loop once, and loops are short.
  @registry.replay(proposal)
  @loops += 1
  @new_loops += 1
}

// The rows for loops that are to follow a record's. The record takes them in once they're saved.
pub type Draft {
  pub readonly text: Text = "",
  loops: Int = 0,
  left: Map<Size, Int> = Map(),  // The units that remain of each contract that they reduce.
}

pub fn Draft.new() -> Draft { Draft {} }

pub fn Draft.add(edit self, record: Record, proposal: Proposal, submitted: Moment) {
  @loops += 1
  number = "{record.loops + @loops}"
  to_the_second = "{time.format(submitted).cut('.').0}Z"
  for leg in proposal.legs {
    Contract { id, seller, buyer, .. } = record.registry.contracts[leg]
    before = @left.get(leg) else record.registry.left[leg]
    after = before - proposal.units
    @left[leg] = after
    csv.add_exact_row(
      edit @text,
      [number, id, seller, buyer, "{before}", "{after}", to_the_second],
      ',',
      line_ending: :lf,
    )
  }
}

pub fn parse(text: Str, contracts: [Contract]) -> Record {
  file = sheet.parse(text)
  if file.columns != header.split(',').map(name => copy name) {
    fail Mistake { line: 1, message: "a record begins with {header}" }
  }

  var reading = Reading { record: Record { registry: Registry.new(contracts) } }
  for at, contract in contracts { reading.positions[contract.id] = at }
  for row in file.rows { reading.read_row(row) }
  if reading.open is some(open) {
    fail Mistake { line: open.line, message: "the loop doesn't close" }
  }

  take reading.record
}

type Reading { record: Record, positions: Map<Text, Size> = Map(), open: OpenLoop? = none }

// The rows so far of a loop that hasn't closed yet, which begins at `line`.
data OpenLoop { line: Int, units: Units, legs: Legs = [], buyers: Set<Text> = Set() }

data Reduction { leg: Size, units: Units }

fn Reading.read_row(edit self, row: Row) {
  Reduction { leg, units } = @check_row(row) else panic("a sheet's rows have every column")
  if time.parse(row.cells[6]) is none {
    fail row.mistake("submitted must be a time, such as 2027-01-09T14:03:59Z")
  }

  contracts = @record.registry.contracts
  var open = @open.take() else OpenLoop { line: row.line, units }
  open.legs.push(leg)
  open.buyers.add(contracts[leg].buyer)
  if contracts[leg].buyer == contracts[open.legs[0]].seller {
    @record.loops += 1

    // allow(slow-guard): the proof of the net positions rests on this check, and not on the rows'.
    @record.registry.replay(Proposal { number: @record.loops, legs: open.legs, units })
  } else {
    @open = open
  }
}

// Checks a row's cells from left to right. Returns none if they run out first.
fn Reading.check_row(self, row: Row) -> Reduction? {
  number = @record.loops + 1
  if (try row.cells.get(0)).to_int() != number {
    fail row.mistake(
      if @open is none { "the next loop is number {number}" } else { "loop {number} hasn't closed" }
    )
  }

  id = try row.cells.get(1)
  leg = @positions.get(id) else fail row.mistake("the book has no contract \"{id}\"")
  contract = @record.registry.contracts[leg]
  if try row.cells.get(2) != contract.seller or try row.cells.get(3) != contract.buyer {
    fail row.mistake("in the book, {id} is from {contract.seller} to {contract.buyer}")
  }

  if @open is some(open) { open.check_next(row, contract, @record.registry.contracts) }

  before = @record.registry.left[leg]
  if (try row.cells.get(4)).to_int() != before {
    fail row.mistake("the book and the earlier rows leave {before} of {id}")
  }

  if (try row.cells.get(5)).to_int() is not some(after) or not (0 <= after < before) {
    fail row.mistake("after must be a whole number that's less than before, and not below zero")
  }

  units = before - after
  if @open is some(open) and units != open.units {
    fail row.mistake(
      "loop {number} takes {open.units} from its first contract, but {units} from {id}"
    )
  }

  Reduction { leg, units }
}

fn OpenLoop.check_next(self, row: Row, next: Contract, contracts: [Contract]) {
  previous = contracts[@legs[@legs.size - 1]]
  if next.seller != previous.buyer {
    fail row.mistake("the loop has come to {previous.buyer}, but {next.id} is from {next.seller}")
  }

  if @buyers.has(next.buyer) { fail row.mistake("the loop visits {next.buyer} twice") }
  if next.terms != previous.terms {
    fail row.mistake("{next.id} and {previous.id} have different terms")
  }
}
