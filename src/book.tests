import ./sheet { Mistake }

test "every column that has no other meaning is a term" {
  expect parse("Product, ID ,units,buyer,seller,price\r\noil, c1 ,5,Birch,\"Ash, Ltd\",71.5\r\n")
    == [Contract { id: "c1", seller: "Ash, Ltd", buyer: "Birch", terms: ["oil", "71.5"], units: 5 }]
}

test "a book may be empty" { expect parse("id,seller,buyer,units,terms\n").is_empty() }

fn mistake_in(rows: Str) -> Text {
  _ = parse("id,seller,buyer,units,terms\n{rows}") catch e { return "{e.line}: {e.message}" }
  "accepted"
}

const bad_units =
  "2: units must be a whole number from -9223372036854775807 to 9223372036854775807, and not zero"

test "units are whole, in range and not zero" {
  sign = each("", "-")
  expect mistake_in("c1,A,B,{sign}9223372036854775807,oil") == "accepted"
  digits = each("0", "00", "1.5", "", "ten", "9223372036854775808", "9223372036854775809")
  expect mistake_in("c1,A,B,{sign}{digits},oil") == bad_units
}

test "a negative number has one plain minus straight before its digits" {
  units = each("(60)", "60-", "--60", "- 60", "-+60", "+-60", "\u{2212}60", "\u{2013}60")
  expect mistake_in("c1,A,B,{units},oil") == bad_units
}

test "a row with negative units is a contract in the other direction" {
  units = each("-60", "-060", " -60\u{a0}", "\"-60\"")
  expect parse("id,seller,buyer,units,terms\nc1,A,B,{units},-5\nc2,A,B,60,-5\n") == [
    Contract { id: "c1", seller: "B", buyer: "A", terms: ["-5"], units: 60 },
    Contract { id: "c2", seller: "A", buyer: "B", terms: ["-5"], units: 60 },
  ]
}

test "a row with negative units gets the book's other checks" {
  expect mistake_in("c1,A,B,1,oil\nc1,B,A,-1,oil") == "3: the id c1 is used twice"
  expect mistake_in("c1,A,A,-1,oil") == "2: A is both the seller and the buyer"
  expect mistake_in("c1,A, ,-1,oil") == "2: a contract needs an id, a seller and a buyer"
  expect mistake_in("c1,A,B,-1,") == "2: the contract has no terms"
}

test "a mistake names its line" {
  expect mistake_in("c1,A,B,1,oil\n\nc1,B,A,1,oil") == "4: the id c1 is used twice"
  expect mistake_in("c1,A,A,1,oil") == "2: A is both the seller and the buyer"
  expect mistake_in("c1,A, ,1,oil") == "2: a contract needs an id, a seller and a buyer"
  expect mistake_in("c1,A,B,1,") == "2: the contract has no terms"
  expect mistake_in("c1,\"A\nB\",C,1,oil") == "2: a cell holds a control character"
  expect mistake_in("c1,A,B,1").starts_with("2: ")
  expect parse("id,seller,buyer\n") fails Mistake {
    line: 1,
    message: "the column units is missing",
  }

  expect parse("") fails Mistake { line: 1, message: "the column id is missing" }
}

test "a damaged book is read or refused, and never panics" (position: u8, new_byte: u8?) {
  var input = copy "id,seller,buyer,units,terms\nc1,\"A\",B,5,oil\nc2,B,A,3,oil\n".bytes
  at = Int(position) % input.size
  if new_byte is some(byte) { input[at] = byte } else { input.truncate(at) }
  _ = parse(input.utf8_lossy()) catch Mistake(_) { [] }
}

test "any kind of space around a cell or a column's name is ignored" {
  s = each(" ", "\t", "\u{a0}", "\u{202f}", "\u{3000}")
  expect parse("{s}id,seller{s},buyer,units,terms\nc1{s},{s}A B,C{s},5{s},{s}oil{s}\n")
    == [Contract { id: "c1", seller: "A B", buyer: "C", terms: ["oil"], units: 5 }]
  expect mistake_in("c1,A,B,1,{s}") == "2: the contract has no terms"
}

test "spaces around a quoted cell are ignored" {
  expect parse("id, \"seller\" ,buyer,units,terms\nc1, \"Ash, Ltd\" , B, 5,\t\"6\"\" pipe\" \r\n")
    == [Contract { id: "c1", seller: "Ash, Ltd", buyer: "B", terms: ["6\" pipe"], units: 5 }]
}

test "the remaining book is written as the book was, but for what's retired or reduced" {
  header = "\u{feff}\"Product\", ID ,UNITS,buyer,seller,\r\n"
  (first, second) = ("\"oil\n\",c1,+5,B,\"Ash, Ltd\",\r\n", "\r\n=1,c2, 7 ,A,B,\"6\"\" pipe\"\r\n")
  text = "{header}{first}{second}gas,c3,9,A,B,x"
  expect parse(text).size == 3
  expect remaining(text, [5, 7, 9]) == text
  expect remaining(text, [5, 2, 0]) == header + first + second.replace(" 7 ", "2").trim_end()
  expect remaining(text, [0, 0, 1]) == "{header}\r\ngas,c3,1,A,B,x"
  expect parse(remaining(text, [0, 0, 0])).is_empty()
}

test "a negative row stays negative in the remaining book, with its firms as they were" {
  header = "id,seller,buyer,units,terms\n"
  text = "{header}c1,A,B,-060,oil\nc2,A,B,\"-7\",oil\nc3,B,A,-9223372036854775807,oil\n"
  expect remaining(text, [60, 7, Int.max_value()]) == text
  expect remaining(text, [20, 1, 0]) == "{header}c1,A,B,-20,oil\nc2,A,B,\"-1\",oil\n"
  expect remaining(text, [0, 0, Int.max_value() - 1]) == "{header}c3,B,A,-9223372036854775806,oil\n"
}

data Line {
  term: Text,
  left: u8,
  padding: Padding,
  is_quoted: Bool,
  is_negative: Bool,
  has_blank_line_before: Bool,
}

table Padding | text: Str {
  nothing     | ""
  space       | " "
  tab         | "\t"
}

test "any remaining book reads back as the contracts that are left" (lines: List<Line>) {
  ending = each("\n", "\r\n")
  var text = "term, units ,id,seller,buyer"
  for at, line in lines {
    printable = line.term.chars.filter(c => not c.is_unsafe_to_print()).map(c => "{c}").join("")
    term = if line.is_quoted { "\"t{printable.replace("\"", "\"\"")},\n\"" } else { "oil" }
    gap = ending.repeat(if line.has_blank_line_before { 2 } else { 1 })
    units = if line.is_negative { -3 } else { 3 }
    text.add("{gap}{line.padding.text}{term},{line.padding.text}{units},c{at},A,B")
  }

  text.add(each("", ending))
  left = lines.map(line => Int(line.left % 4))
  var expected = List<Contract>()
  for at, contract in parse(text) {
    if Units.of(left[at]) is some(units) { expected.push(Contract { ..contract, units }) }
  }

  expect parse(remaining(text, left)) == expected
}
