// Shorthand that several modules' tests share.
import ./book { Contract, Units }

// Makes a book from words such as "AB5", in which A sells B five units of oil. "AB5g" is for gas.
pub fn book_of(words: Str) -> List<Contract> {
  var contracts = List<Contract>()
  for word in words.words() {
    units = word[2..].trim_suffix("g").to_int() else panic("a word has its units")
    contracts.push(Contract {
      id: "c{contracts.size}",
      seller: word[0..1],
      buyer: word[1..2],
      terms: [if word.ends_with("g") { "gas" } else { "oil" }],
      units,
    })
  }

  contracts
}
