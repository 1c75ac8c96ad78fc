// Firms that answer as a script says.
import tasks
import time
import ./book { Contract }
import ./firms { Firms }
import ./proposal { Consent, Proposal }
import ./sheet { Row }

// The name in a script that stands for every firm.
const anyone = "*"

type Behavior = consent(valid_for: Duration) | refuse | silent

data Rule { line: Int, after: Duration, behavior: Behavior }

// A firm's first row that names no contract, and its first for each contract that one does name.
data Rules { general: Rule? = none, by_contract: Map<Size, Rule> = Map() }

pub type SimulatedFirms { rules: Map<Text, Rules> }

pub SimulatedFirms is Firms {
  fn ask(self, firm: Str, proposal: Proposal) -> Firms.ask {
    rule = @rule_for(firm, proposal)
      else @rule_for(anyone, proposal)
      else Rule { line: 0, after: 0s, behavior: :silent }

    if tasks.sleep(rule.after) is not :woke { return :timed_out }
    match rule.behavior {
      :consent(valid_for) => :consents(Consent { proposal, expires: Clock.monotonic() + valid_for })
      :refuse => :refuses
      :silent => {
        _ = tasks.sleep(forever)
        :timed_out
      }
    }
  }
}

fn SimulatedFirms.rule_for(self, firm: Str, proposal: Proposal) -> Rule? {
  rules = try @rules.get(firm)
  var fitting: List<Rule> = proposal.legs.filter_map(leg => copy rules.by_contract.get(leg))
  if rules.general is some(rule) { fitting.push(rule) }
  fitting.min_by(rule => rule.line)
}

// Names that aren't in the book are refused, since a misspelled refusal would otherwise be skipped.
pub fn parse(text: Str, contracts: [Contract]) -> SimulatedFirms {
  file = sheet.parse(text)
  (firm_at, contract_at) = (file.column("firm"), file.column("contract"))
  (answer_at, after_at, valid_for_at) =
    (file.column("answer"), file.column("after"), file.column("valid_for"))

  var names = Set<Text>(), positions = Map<Text, Size>()
  for at, contract in contracts {
    names.add(contract.seller)
    names.add(contract.buyer)
    positions[contract.id] = at
  }

  var rules = Map<Text, Rules>()
  for row in file.rows {
    (firm, id, after) = (row.cells[firm_at], row.cells[contract_at], row.cells[after_at])
    if firm != anyone and not names.has(firm) {
      fail row.mistake("the book has no firm \"{firm}\"")
    }

    if not id.is_empty() and not positions.has(id) {
      fail row.mistake("the book has no contract \"{id}\"")
    }

    rule = Rule {
      line: row.line,
      after: if after.is_empty() { 0s } else { parse_duration(row, "after", after) },
      behavior: parse_behavior(row, row.cells[answer_at], row.cells[valid_for_at]),
    }

    edit own = rules.get_or_insert(firm, Rules {})
    if positions.get(id) is some(at) {
      if not own.by_contract.has(at) { own.by_contract[at] = rule }
    } else if own.general is none {
      own.general = rule
    }
  }

  SimulatedFirms { rules }
}

fn parse_behavior(row: Row, answer: Str, valid_for: Str) -> Behavior {
  match answer {
    "consent" => :consent(parse_duration(row, "valid_for", valid_for))
    "refuse" => :refuse
    "silent" => :silent
    else => fail row.mistake("the answer must be consent, refuse or silent")
  }
}

fn parse_duration(row: Row, column: Str, cell: Str) -> Duration {
  if time.parse_duration(cell) is some(duration) and duration >= 0s { return duration }
  fail row.mistake("{column} must be a length of time, such as 500ms, 2s or 1h")
}
