// The words that the user reads.
import unicode
import ./book { Contract }
import ./negotiation { Negotiation, Outcome }
import ./session { Event }

pub fn progress_line(contracts: [Contract], event: Event) -> Text {
  match event {
    :proposed(proposal) => {
      ids = proposal.legs.map(leg => contracts[leg].id).join(", ")
      firms = proposal.legs.map(leg => contracts[leg].seller)
      "#{proposal.number} proposed: reduce {ids} by {proposal.units} ({firms.join(" > ")} > {firms[0]})"
    }
    :closed(closed) => "#{closed.proposal.number} {describe(closed.outcome)}"
  }
}

fn describe(outcome: Outcome) -> Text {
  match outcome {
    :submitted => "agreed, and submitted to the registry"
    :refused(firm) => "withdrawn: {firm} refused"
    :unanswered(firm) => "withdrawn: {firm} didn't answer in time"
    :expired(firm, _) => "withdrawn: the consent of {firm} expired"
  }
}

pub fn interruption(talks: Negotiation) -> Text {
  dropped = talks.desk.open.size.with_noun("open proposal", "open proposals")
  "Stopped early, dropping {dropped}.\n\n"
}

pub fn summary(talks: Negotiation) -> Text {
  registry = talks.desk.registry
  var retired = List<List<Text>>(), reduced = List<List<Text>>(), set_aside = List<Text>()
  for at, contract in registry.contracts {
    left = registry.left[at]
    if left == 0 {
      retired.push(row(contract, left))
    } else {
      if left < contract.units { reduced.push(row(contract, left)) }
      if talks.is_set_aside(at) { set_aside.push(contract.id) }
    }
  }

  var sections: List<Text> = [
    contract_table("Contracts retired", retired),
    contract_table("Contracts reduced", reduced),
    name_list("Firms that never answered", talks.silent.keys().sorted()),
  ]

  if not set_aside.is_empty() {
    sections.push(name_list("Contracts that ran out of tries", set_aside))
  }

  sections.join("\n")
}

fn row(contract: Contract, left: Int) -> List<Text> {
  [
    contract.id,
    contract.seller,
    contract.buyer,
    contract.terms.join(" / "),
    "{contract.units}",
    "{left}",
  ]
}

fn contract_table(title: Str, rows: [List<Text>]) -> Text {
  if rows.is_empty() { return section(title, 0, []) }
  header: List<Text> = ["id", "seller", "buyer", "terms", "before", "after"]
  formatted = unicode.format_table([header] + rows, [:left, :left, :left, :left, :right, :right])
  section(title, rows.size, formatted.lines().map(line => copy line))
}

fn name_list(title: Str, names: [Text]) -> Text { section(title, names.size, names) }

fn section(title: Str, count: Int, lines: [Text]) -> Text {
  var text = "{title}: {count}\n"
  for line in lines { text.add("  {line}\n") }
  text
}
