// The record of submitted loops: what its rows say, and whether they fit the book.
import csv
import time
import ./book { Contract, Units }
import ./proposal { Legs, Proposal }
import ./registry { Registry }
import ./sheet { Mistake, Row }

const header = "loop,id,seller,buyer,before,after,submitted"

pub type Record {
  pub readonly registry: Registry,  // The book, less these loops.
  pub readonly loops: Int = 0,
  pub readonly new_loops: Int = 0,  // How many of them were added after it was read.
}
  claim every method { @registry.contracts == old @registry.contracts }

pub fn Record.add(edit self, proposal: Proposal) {
  // allow(slow-guard): the registry checks each loop once, and loops are short.
  @registry.replay(proposal)
  @loops += 1
  @new_loops += 1
}

// The rows for loops that are to follow a record's. The record takes them in once they're saved.
pub type Draft {
  pub readonly text: Text = "",
  loops: Int = 0,
  left: Map<Size, Int> = Map(),  // The units that remain of each contract that they reduce.
}

pub fn Draft.new() -> Draft { Draft {} }

pub fn Draft.add(edit self, record: Record, proposal: Proposal, submitted: Moment) {
  @loops += 1
  number = "{record.loops + @loops}"
  to_the_second = "{time.format(submitted).cut('.').0}Z"
  for leg in proposal.legs {
    Contract { id, seller, buyer, .. } = record.registry.contracts[leg]
    before = @left.get(leg) else record.registry.left[leg]
    after = before - proposal.units
    @left[leg] = after
    csv.add_exact_row(
      edit @text,
      [number, id, seller, buyer, "{before}", "{after}", to_the_second],
      ',',
      line_ending: :lf,
    )
  }
}

// A file that has been read. Before rows are added, it has to be cut to `whole_size` bytes, and be
// given what's `missing`.
pub data Contents {
  record: Record,
  whole_size: Size,
  missing: Text,        // The header, a last line break or nothing.
  fragment_line: Int?,  // Where a loop begins that was cut off.
}

pub fn parse(bytes: [u8], contracts: [Contract]) -> Contents {
  // So by the registry's own rule, every net position is as in the book.
  claim if succeeds { result.record.registry.contracts == contracts }

  var reading = Reading { record: Record { registry: Registry.new(contracts) } }
  for at, contract in contracts { reading.positions[contract.id] = at }

  written = without_final_zeros(bytes)
  if header.bytes.starts_with(written.strip_prefix("\u{feff}") else written) {
    return Contents {
      record: take reading.record,
      whole_size: 0,
      missing: "{header}\n",
      fragment_line: if written.size < bytes.size { 1 } else { none },
    }
  }

  last_line = written.count(byte => byte == '\n') + 1
  last_start = start_of_line(written, last_line)
  cut_cells = if last_line > 1 { cells_if_cut(written[last_start..]) } else { none }
  whole_lines = if cut_cells is none { written } else { written[..last_start] }
  for row in rows_of(whole_lines) { reading.read_row(row) }
  if cut_cells is some(cells) {
    reading.check_cut_row(Row { line: last_line, number: 0, cells })
  }

  is_cut = cut_cells is not none or written.size < bytes.size
  fragment_line = reading.open?.line else if is_cut { last_line } else { none }
  whole = if reading.open is some(open) {
    written[..start_of_line(written, open.line)]
  } else {
    whole_lines
  }

  Contents {
    record: take reading.record,
    whole_size: whole.size,
    missing: if whole.ends_with("\n") { "" } else { "\n" },
    fragment_line,
  }
}

// After a power cut, the end of a file may have zeros in place of what was being written.
fn without_final_zeros(bytes: [u8]) -> [u8] {
  bytes[..bytes.find_last_where(byte => byte != 0).map(at => at + 1) else 0]
}

// Whether the first row would be accepted as a record's header, whatever follows it.
pub fn has_header(bytes: [u8]) -> Bool {
  written = without_final_zeros(bytes)
  _ = rows_of(written[..sheet.end_of_first_row(written) else written.size]) catch _ { return false }
  true
}

fn start_of_line(bytes: [u8], line: Int) -> Size {
  var start: Size = 0
  for _ in 1..line { start += bytes[start..].find_or_end('\n') + 1 }
  start
}

fn rows_of(lines: [u8]) -> List<Row> {
  text = lines.utf8() else {
    at = lines.split('\n').list().find_where(line => line.utf8() is none)
      else panic("a line break can't be part of a character")
    fail Mistake { line: at + 1, message: "the line isn't UTF-8" }
  }

  // The line break completes a last CR.
  file = sheet.parse("{text}\n")
  if file.columns != header.split(',').map(name => copy name) {
    fail Mistake { line: 1, message: "a record begins with {header}" }
  }

  take file.rows
}

// Returns the cells of a last line that stops short of a whole row. The last may be partial.
fn cells_if_cut(line: [u8]) -> List<Text>? {
  text = try line.trim_partial_char().utf8()
  cells = try sheet.cells_of(if text.count("\"") % 2 == 0 { copy text } else { "{text}\"" })
  if cells.size < 7 or (cells.size == 7 and is_start_of_time(cells[6])) { cells } else { none }
}

fn is_start_of_time(cell: Str) -> Bool {
  shape = cell.bytes.map(byte => if byte.is_digit() { '0' } else { byte })
  "0000-00-00T00:00:00".bytes.starts_with(shape)
}

type Reading { record: Record, positions: Map<Text, Size> = Map(), open: OpenLoop? = none }

// The rows so far of a loop that hasn't closed yet, which begins at `line`.
data OpenLoop { line: Int, units: Units, legs: Legs = [], buyers: Set<Text> = Set() }

data Reduction { leg: Size, units: Units }

fn Reading.read_row(edit self, row: Row) {
  Reduction { leg, units } = @check_row(row) else panic("a sheet's rows have every column")
  if time.parse(row.cells[6]) is none {
    fail row.mistake("submitted must be a time, such as 2027-01-09T14:03:59Z")
  }

  contracts = @record.registry.contracts
  var open = @open.take() else OpenLoop { line: row.line, units }
  open.legs.push(leg)
  open.buyers.add(contracts[leg].buyer)
  if contracts[leg].buyer == contracts[open.legs[0]].seller {
    @record.loops += 1

    // allow(slow-guard): the proof of the net positions rests on this check, and not on the rows'.
    @record.registry.replay(Proposal { number: @record.loops, legs: open.legs, units })
  } else {
    @open = open
  }
}

// A damaged row mustn't pass for one that was cut off, or a loop that was submitted would be
// removed.
fn Reading.check_cut_row(self, row: Row) {
  is_in_number = row.cells.size == 1
  if is_in_number and "{@record.loops + 1}".starts_with(row.cells[0]) { return }
  _ = @check_row(Row {
    ..row,
    cells: row.cells[..if is_in_number { 1 } else { row.cells.size - 1 }],
  })
}

// Checks a row's cells from left to right. Returns none if they run out first.
fn Reading.check_row(self, row: Row) -> Reduction? {
  number = @record.loops + 1
  if (try row.cells.get(0)).to_int() != number {
    fail row.mistake(
      if @open is none { "the next loop is number {number}" } else { "loop {number} hasn't closed" }
    )
  }

  id = try row.cells.get(1)
  leg = @positions.get(id) else fail row.mistake("the book has no contract \"{id}\"")
  contract = @record.registry.contracts[leg]
  if try row.cells.get(2) != contract.seller or try row.cells.get(3) != contract.buyer {
    fail row.mistake("in the book, {id} is from {contract.seller} to {contract.buyer}")
  }

  if @open is some(open) { open.check_next(row, contract, @record.registry.contracts) }

  before = @record.registry.left[leg]
  if (try row.cells.get(4)).to_int() != before {
    fail row.mistake("the book and the earlier rows leave {before} of {id}")
  }

  if (try row.cells.get(5)).to_int() is not some(after) or not (0 <= after < before) {
    fail row.mistake("after must be a whole number that's less than before, and not below zero")
  }

  units = before - after
  if @open is some(open) and units != open.units {
    fail row.mistake(
      "loop {number} takes {open.units} from its first contract, but {units} from {id}"
    )
  }

  Reduction { leg, units }
}

fn OpenLoop.check_next(self, row: Row, next: Contract, contracts: [Contract]) {
  previous = contracts[@legs[@legs.size - 1]]
  if next.seller != previous.buyer {
    fail row.mistake("the loop has come to {previous.buyer}, but {next.id} is from {next.seller}")
  }

  if @buyers.has(next.buyer) { fail row.mistake("the loop visits {next.buyer} twice") }
  if next.terms != previous.terms {
    fail row.mistake("{next.id} and {previous.id} have different terms")
  }
}
