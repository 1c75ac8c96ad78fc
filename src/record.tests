import ./helpers { book_of }

// c0 to c2 are one loop, and c0, c3 and c4 another.
const trades = "AB100 BC60 CA80 BD100 DA70 CB9 BA9 BA9g"

const noon = "2027-01-08T12:00:00Z"

// Makes a record from rows that lack their times, with spaces between them.
fn text_of(rows: Str) -> Text {
  "{header}\n" + rows.words().map(row => "{row},{noon}\n").join("")
}

const first_loop = "1,c0,A,B,100,40 1,c1,B,C,60,0 1,c2,C,A,80,20"
const second_loop = "2,c3,B,D,100,60 2,c4,D,A,70,30 2,c0,A,B,40,0"

fn reading_of(text: Str, contracts: [Contract] = book_of(trades)) -> Text {
  record = parse(text, contracts) catch e { return "{e.line}: {e.message}" }
  "{record.loops} loops leave {record.registry.left[..5]}"
}

test "a record leaves the book less its loops" {
  expect reading_of(text_of("")) == "0 loops leave [100, 60, 80, 100, 70]"
  expect reading_of(text_of("{first_loop} {second_loop}")) == "2 loops leave [0, 0, 20, 60, 30]"
}

test "the book may have gained contracts, or been reordered" {
  expect reading_of(text_of(first_loop), book_of("AB100 BC60 CA80 XY1 YX2").reversed())
    == "1 loops leave [2, 1, 20, 0, 40]"
}

test "a row that doesn't fit is named" {
  bad_after = "after must be a whole number that's less than before, and not below zero"
  (rows, expected) = each<(Text, Text)>(
    ("0,c0,A,B,100,40", "2: the next loop is number 1"),
    ("{first_loop} 3,c3,B,D,100,60", "5: the next loop is number 2"),
    ("{first_loop} {first_loop}", "5: the next loop is number 2"),
    ("1,c0,A,B,100,40 1,c1,B,C,60,0 {second_loop}", "4: loop 1 hasn't closed"),
    ("1,c9,A,B,100,40", "2: the book has no contract \"c9\""),
    ("1,c0,C,B,100,40", "2: in the book, c0 is from A to B"),
    ("1,c0,A,C,100,40", "2: in the book, c0 is from A to B"),
    ("1,c0,A,B,99,40", "2: the book and the earlier rows leave 100 of c0"),
    ("{first_loop} 2,c0,A,B,100,60", "5: the book and the earlier rows leave 40 of c0"),
    ("1,c0,A,B,100,100", "2: {bad_after}"),
    ("1,c0,A,B,100,101", "2: {bad_after}"),
    ("1,c0,A,B,100,39 1,c1,B,C,60,-1", "3: {bad_after}"),
    ("1,c0,A,B,100,-9223372036854775808", "2: {bad_after}"),
    ("1,c0,A,B,100,1.5", "2: {bad_after}"),
    ("1,c0,A,B,100,40 1,c2,C,A,80,20", "3: the loop has come to B, but c2 is from C"),
    ("1,c0,A,B,100,99 1,c1,B,C,60,59 1,c5,C,B,9,8 1,c6,B,A,9,8", "4: the loop visits B twice"),
    ("1,c0,A,B,100,99 1,c7,B,A,9,8", "3: c7 and c0 have different terms"),
    (
      "1,c0,A,B,100,40 1,c1,B,C,60,0 1,c2,C,A,80,30",
      "4: loop 1 takes 60 from its first contract, but 50 from c2",
    ),
  )

  expect reading_of(text_of(rows)) == expected
}

test "a record needs its own header, and times" {
  for text in [
    "id,seller,buyer,units,terms\n", "loop,id\n", "id,loop,seller,buyer,before,after,submitted\n",
    "\"loop,id\",seller,buyer,before,after,submitted\n",
  ] {
    expect reading_of(text) == "1: a record begins with {header}"
  }

  expect reading_of(text_of(first_loop).replace(noon, "noon"))
    == "2: submitted must be a time, such as 2027-01-09T14:03:59Z"
}

test "new rows go on from the record's, and from one another" {
  submitted = (time.parse(noon) else panic("it's a time")) + each(0s, 999ms, 999_999us)
  var record = parse(text_of(""), book_of(trades)), draft = Draft.new()
  first = Proposal { number: 7, legs: [0, 1, 2], units: 60 }
  draft.add(record, first, submitted)
  var text = text_of("")
  if each(true, false) {
    record.add(first)
    text.add(replace(edit draft, Draft.new()).text)
  }

  draft.add(record, Proposal { number: 3, legs: [3, 4, 0], units: 40 }, submitted)
  expect text + draft.text == text_of("{first_loop} {second_loop}")
}
