// The words that the user reads.
import unicode
import ./book { Contract }
import ./negotiation { Negotiation, Outcome }
import ./record { Record }
import ./registry { Registry }
import ./session { Event }

pub fn progress_line(contracts: [Contract], event: Event) -> Text {
  match event {
    :proposed(proposal) => {
      ids = proposal.legs.map(leg => contracts[leg].id).join(", ")
      firms = proposal.legs.map(leg => contracts[leg].seller)
      "#{proposal.number} proposed: reduce {ids} by {proposal.units} ({firms.join(" > ")} > {firms[0]})"
    }
    :closed(closed) => "#{closed.proposal.number} {describe(closed.outcome)}"
  }
}

fn describe(outcome: Outcome) -> Text {
  match outcome {
    :submitted => "agreed, and submitted to the registry"
    :refused(firm) => "withdrawn: {firm} refused"
    :unanswered(firm) => "withdrawn: {firm} didn't answer in time"
    :expired(firm, _) => "withdrawn: the consent of {firm} expired"
  }
}

// Loops that were agreed but are `unsaved` are still open, as far as the progress has shown.
pub fn interruption(talks: Negotiation, unsaved: Int) -> Text {
  dropped = (talks.desk.open.size + unsaved).with_noun("open proposal", "open proposals")
  "Stopped early, dropping {dropped}.\n\n"
}

// Each row has a contract's cells.
data Findings {
  retired: List<List<Text>> = [],
  reduced: List<List<Text>> = [],
  silent: List<Text>,
  set_aside: List<Text> = [],
}

// If a record is kept, only its loops count as submitted.
pub fn official(talks: Negotiation, record: read Record?) -> read Registry {
  claim result == if record is some(present) { present.registry } else { talks.desk.registry }

  record?.registry else talks.desk.registry
}

pub fn summary(talks: Negotiation, record: read Record? = none) -> Text {
  // Each list is under its own title, with its own count, and there's nothing else.
  claim if findings(talks, official(talks, record)) returns found
      and table_lines(found.retired) returns retired
      and table_lines(found.reduced) returns reduced {
    result.bytes
      == listing("Contracts retired", found.retired.size, retired)
        + ['\n']
        + listing("Contracts reduced", found.reduced.size, reduced)
        + ['\n']
        + listing("Firms that never answered", found.silent.size, found.silent)
        + (if found.set_aside.is_empty() {
          []
        } else {
          ['\n'] + listing("Contracts that ran out of tries", found.set_aside.size, found.set_aside)
        })
        + if record is some(present) { tally(present) } else { [] }
  }

  found = findings(talks, official(talks, record))
  var text = section("Contracts retired", found.retired.size, table_lines(found.retired))
  text.add("\n" + section("Contracts reduced", found.reduced.size, table_lines(found.reduced)))
  text.add("\n" + name_list("Firms that never answered", found.silent))
  if not found.set_aside.is_empty() {
    text.add("\n" + name_list("Contracts that ran out of tries", found.set_aside))
  }

  if record is some(present) {
    text.add("\nLoops on record: {present.loops} ({present.new_loops} new)\n")
  }

  text
}

fn findings(talks: Negotiation, registry: Registry) -> Findings {
  spec all = range_list(0, registry.left.size)

  // Every contract that the registry changed is listed once, in the book's order, and no other is.
  claim shows_all(result.retired, registry, all.filter(at => registry.left[at] == 0))
  claim shows_all(
    result.reduced,
    registry,
    all.filter(at => 0 < registry.left[at] < registry.contracts[at].units),
  )
  claim is_permutation(result.silent, talks.silent.keys()) and result.silent.is_sorted()
  claim result.set_aside
    == all
      .filter(at => registry.left[at] > 0 and talks.is_out_of_tries(at))
      .map(at => registry.contracts[at].id)

  var found = Findings { silent: talks.silent.keys().sorted() }
  for at, contract in registry.contracts {
    left = registry.left[at]
    if left == 0 {
      found.retired.push(row(contract, left))
    } else {
      if left < contract.units { found.reduced.push(row(contract, left)) }
      if talks.is_set_aside(at) { found.set_aside.push(contract.id) }
    }
  }

  found
}

spec fn shows_all(rows: [List<Text>], registry: Registry, positions: [Int]) -> Bool {
  rows.size == positions.size and every i, at in positions {
    0 <= at < registry.left.size and shows(rows[i], registry.contracts[at], registry.left[at])
  }
}

spec fn shows(cells: [Text], contract: Contract, left: Int) -> Bool {
  cells.size == 6
    and cells[0] == contract.id
    and cells[1] == contract.seller
    and cells[2] == contract.buyer
    and cells[3] == contract.terms.join(" / ")
    and cells[4].bytes == signed_decimal(contract.units)
    and cells[5].bytes == signed_decimal(left)
}

fn row(contract: Contract, left: Int) -> List<Text> {
  claim shows(result, contract, left)

  [
    contract.id,
    contract.seller,
    contract.buyer,
    contract.terms.join(" / "),
    "{contract.units}",
    "{left}",
  ]
}

// Lining up the columns is only tested.
fn table_lines(rows: [List<Text>]) -> List<Text> {
  if rows.is_empty() { return [] }
  header: List<Text> = ["id", "seller", "buyer", "terms", "before", "after"]
  formatted = unicode.format_table([header] + rows, [:left, :left, :left, :left, :right, :right])
  formatted.lines().map(line => copy line)
}

fn name_list(title: Str, names: [Text]) -> Text { section(title, names.size, names) }

spec fn listing(title: Str, count: Int, lines: [Text]) -> [u8] {
  title.bytes
    + ": ".bytes
    + signed_decimal(count)
    + ['\n']
    + lines.flat_map(line => "  {line}\n".bytes)
}

spec fn tally(record: Record) -> [u8] {
  "\nLoops on record: ".bytes
    + signed_decimal(record.loops)
    + " (".bytes
    + signed_decimal(record.new_loops)
    + " new)\n".bytes
}

fn section(title: Str, count: Int, lines: [Text]) -> Text {
  claim result.bytes == listing(title, count, lines)

  var text = "{title}: {count}\n"
  for line in lines { text.add("  {line}\n") }
  text
}
