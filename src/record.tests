import ./helpers { book_of }

// c0 to c2 are one loop, and c0, c3 and c4 another.
const trades = "AB100 BC60 CA80 BD100 DA70 CB9 BA9 BA9g"

const noon = "2027-01-08T12:00:00Z"

// Makes a record from rows that lack their times, with spaces between them.
fn text_of(rows: Str) -> Text {
  "{header}\n" + rows.words().map(row => "{row},{noon}\n").join("")
}

const first_loop = "1,c0,A,B,100,40 1,c1,B,C,60,0 1,c2,C,A,80,20"
const second_loop = "2,c3,B,D,100,60 2,c4,D,A,70,30 2,c0,A,B,40,0"

fn reading_of(bytes: [u8], contracts: [Contract] = book_of(trades)) -> Text {
  Contents { record, fragment_line, .. } = parse(bytes, contracts) catch e {
    return "{e.line}: {e.message}"
  }

  cut = if fragment_line is some(line) { ", cut at line {line}" } else { "" }
  "{record.loops} loops leave {record.registry.left[..5]}{cut}"
}

test "a record leaves the book less its loops" {
  expect reading_of(text_of("")) == "0 loops leave [100, 60, 80, 100, 70]"
  expect reading_of(text_of("{first_loop} {second_loop}")) == "2 loops leave [0, 0, 20, 60, 30]"
}

test "the book may have gained contracts, or been reordered" {
  expect reading_of(text_of(first_loop), book_of("AB100 BC60 CA80 XY1 YX2").reversed())
    == "1 loops leave [2, 1, 20, 0, 40]"
}

test "a row that doesn't fit is named" {
  bad_after = "after must be a whole number that's less than before, and not below zero"
  (rows, expected) = each<(Text, Text)>(
    ("0,c0,A,B,100,40", "2: the next loop is number 1"),
    ("{first_loop} 3,c3,B,D,100,60", "5: the next loop is number 2"),
    ("{first_loop} {first_loop}", "5: the next loop is number 2"),
    ("1,c0,A,B,100,40 1,c1,B,C,60,0 {second_loop}", "4: loop 1 hasn't closed"),
    ("1,c9,A,B,100,40", "2: the book has no contract \"c9\""),
    ("1,c0,C,B,100,40", "2: in the book, c0 is from A to B"),
    ("1,c0,A,C,100,40", "2: in the book, c0 is from A to B"),
    ("1,c0,A,B,99,40", "2: the book and the earlier rows leave 100 of c0"),
    ("{first_loop} 2,c0,A,B,100,60", "5: the book and the earlier rows leave 40 of c0"),
    ("1,c0,A,B,100,100", "2: {bad_after}"),
    ("1,c0,A,B,100,101", "2: {bad_after}"),
    ("1,c0,A,B,100,39 1,c1,B,C,60,-1", "3: {bad_after}"),
    ("1,c0,A,B,100,-9223372036854775808", "2: {bad_after}"),
    ("1,c0,A,B,100,1.5", "2: {bad_after}"),
    ("1,c0,A,B,100,40 1,c2,C,A,80,20", "3: the loop has come to B, but c2 is from C"),
    ("1,c0,A,B,100,99 1,c1,B,C,60,59 1,c5,C,B,9,8 1,c6,B,A,9,8", "4: the loop visits B twice"),
    ("1,c0,A,B,100,99 1,c7,B,A,9,8", "3: c7 and c0 have different terms"),
    (
      "1,c0,A,B,100,40 1,c1,B,C,60,0 1,c2,C,A,80,30",
      "4: loop 1 takes 60 from its first contract, but 50 from c2",
    ),
  )

  // It's no different as the last row, whole or cut off in its time.
  text = text_of(rows)
  expect reading_of(text[..text.size - each(0, 1, 2, 21)]) == expected
}

test "a record needs its own header, and times" {
  for text in [
    "id,seller,buyer,units,terms\n", "loop,id\n", "id,loop,seller,buyer,before,after,submitted\n",
    "\"loop,id\",seller,buyer,before,after,submitted\n",
  ] {
    expect reading_of(text) == "1: a record begins with {header}"
  }

  expect reading_of(text_of(first_loop).replace(noon, "noon"))
    == "2: submitted must be a time, such as 2027-01-09T14:03:59Z"
}

test "new rows go on from the record's, and from one another" {
  submitted = (time.parse(noon) else panic("it's a time")) + each(0s, 999ms, 999_999us)
  var record = parse(text_of(""), book_of(trades)).record, draft = Draft.new()
  first = Proposal { number: 7, legs: [0, 1, 2], units: 60 }
  draft.add(record, first, submitted)
  var text = text_of("")
  if each(true, false) {
    record.add(first)
    text.add(replace(edit draft, Draft.new()).text)
  }

  draft.add(record, Proposal { number: 3, legs: [3, 4, 0], units: 40 }, submitted)
  expect text + draft.text == text_of("{first_loop} {second_loop}")
}

// What the file holds once it's ready for more rows.
fn mended(bytes: [u8], contracts: [Contract]) -> List<u8> {
  contents = parse(bytes, contracts)
  concat([bytes[..contents.whole_size], contents.missing])
}

test "a record that's cut off at any byte keeps just its whole loops" {
  var contracts = book_of("AB12 BA1 BC11 CA11")
  for edit contract in contracts {
    contract.id = "6\" pipe, {contract.id}"
    (contract.seller, contract.buyer) = ("三{contract.seller}井", "三{contract.buyer}井")
  }

  // Each version has one more loop, and the numbers reach two digits.
  ending = each("\n", "\r\n")
  var record = parse([], contracts).record, versions: List<Text> = ["{header}{ending}"]
  for number in 1..=11 {
    proposal = Proposal { number, legs: if number == 1 { [0, 1] } else { [2, 3, 0] }, units: 1 }
    var draft = Draft.new()
    draft.add(record, proposal, Clock.now())
    record.add(proposal)
    versions.push(versions[number - 1] + draft.text.replace("\n", ending))
  }

  zeros = List.filled(each(0, 3), u8(0))
  for loops in [0, 1, 9, 10] {
    (whole, next) = (versions[loops], versions[loops + 1])
    for size in whole.size..next.size - ending.size {
      bytes = next.bytes[..size] + zeros
      contents = parse(bytes, contracts)
      expect contents.record.loops == loops and mended(bytes, contracts) == whole.bytes
      expect contents.record.registry.left == parse(whole, contracts).record.registry.left
      expect contents.fragment_line
        == if bytes.size > whole.size { whole.count("\n") + 1 } else { none }
    }

    // A last row that lacks only its line break is whole.
    for size in next.size - ending.size..next.size {
      bytes = next.bytes[..size] + zeros
      contents = parse(bytes, contracts)
      expect contents.record.loops == loops + 1
        and (contents.fragment_line is none) == zeros.is_empty()
      expect mended(bytes, contracts) == concat([next.bytes[..size], "\n"])
    }
  }
}

test "an empty file, or part of the header, is a new record" {
  text = each("", "\u{feff}") + header[..each(0..=header.size)]
  expect reading_of(text) == "0 loops leave [100, 60, 80, 100, 70]"
  expect reading_of(concat([text, [0, 0]])).ends_with("cut at line 1")
  expect mended(text, book_of(trades)) == "{header}\n".bytes
}

test "damage at the end isn't taken for a cut" {
  start = text_of("1,c0,A,B,100,40 1,c1,B,C,60,0")
  (last, expected) = each<(Text, Text)>(
    ("1,c2,C,80,20,{noon}", "4: in the book, c2 is from C to A"),
    ("1,c2,C,A,80,20,noon", "4: submitted must be a time, such as 2027-01-09T14:03:59Z"),
    ("2,c", "4: loop 1 hasn't closed"),
    ("notes", "4: loop 1 hasn't closed"),
  )

  expect reading_of(start + last) == expected
  for other in ["1,c2,C,A,80,20,{noon},", "1,c2,C,A,80,20\n", "1,c2,C,A,8\"0,20,{noon}"] {
    expect reading_of(start + other).starts_with("4: ")
  }

  expect reading_of(concat([start, "1,c2,C", [0xff], ",A"])) == "4: the line isn't UTF-8"
  expect reading_of("notes") == "1: a record begins with {header}"
}

test "a record with any one byte changed is refused, or keeps its loops" (
  position: u16,
  new_byte: u8,
) {
  var bytes = copy text_of("{first_loop} {second_loop}").bytes
  at = Int(position) % bytes.size
  bytes[at] = each(new_byte, 0, '\n', '\r', '"', ',', '1')
  contents = parse(bytes, book_of(trades)) catch Mistake(_) { return }
  expect contents.record.registry.left[..5] == [0, 0, 20, 60, 30]
}
