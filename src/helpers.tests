// Shorthand that several modules' tests share.
import tasks
import ./book { Contract, Units }
import ./proposal { Legs }
import ./registry { Registry }
import ./search { News, Search }
import ./session { Stopped }

// Makes a book from words such as "AB5", in which A sells B five units of oil. "AB5g" is for gas.
pub fn book_of(words: Str) -> List<Contract> {
  var contracts = List<Contract>()
  for word in words.words() {
    units = word[2..].trim_suffix("g").to_int() else panic("a word has its units")
    contracts.push(Contract {
      id: "c{contracts.size}",
      seller: word[0..1],
      buyer: word[1..2],
      terms: [if word.ends_with("g") { "gas" } else { "oil" }],
      units,
    })
  }

  contracts
}

pub fn registry_of(words: Str) -> Registry { Registry.new(book_of(words)) }

// Makes the text of a firms' script from its rows.
pub fn script_of(rows: Str) -> Text { "firm,contract,answer,after,valid_for\n{rows}" }

// Few firms and small amounts, so that generated contracts often form loops and tie.
pub table Firm | letter: Str {
  a            | "A"
  b            | "B"
  c            | "C"
  d            | "D"
}

pub data Trade { seller: Firm, buyer: Firm, units: u8, is_gas: Bool }

pub fn book_from(trades: [Trade]) -> List<Contract> {
  words = trades.filter(trade => trade.seller != trade.buyer).map(trade => {
    "{trade.seller.letter}{trade.buyer.letter}{trade.units % 6 + 1}{if trade.is_gas { "g" } else { "" }}"
  })

  book_of(words.join(" "))
}

// Lists every loop of the usable contracts by trying all paths. Each begins at its first contract
// in the book.
pub fn every_loop(contracts: [Contract], is_usable: fn(Size) -> Bool) -> List<List<Size>> {
  var loops = List<List<Size>>(), paths = List<List<Size>>()
  for first in 0..contracts.size {
    if is_usable(first) { paths.push([first]) }
  }

  while paths.pop() is some(path) {
    first = contracts[path[0]]
    end = contracts[path[path.size - 1]].buyer
    if end == first.seller {
      loops.push(path)
      continue
    }

    for next in path[0] + 1..contracts.size {
      contract = contracts[next]
      if is_usable(next)
          and contract.seller == end
          and contract.terms == first.terms
          and not path.any(leg => contracts[leg].buyer == contract.buyer) {
        paths.push(path + [next])
      }
    }
  }

  loops
}

// Turns a loop so that it begins as in `every_loop`.
pub fn in_book_order(legs: [Size]) -> List<Size> {
  first = legs.find_min_by(leg => leg) else panic("a loop has contracts")
  legs[first..] + legs[..first]
}

// In a test the real search takes no time, so nothing could happen during it.
pub fn slow_search(
  edit searcher: Search,
  news: News,
  pause: fn() fails Stopped,
  duration: Duration,
) -> List<Legs> {
  end = Clock.monotonic() + duration
  while Clock.monotonic() < end {
    _ = tasks.sleep(250ms)
    pause()
  }

  searcher.find_loops(news, pause)
}
