// How the parties to a proposal are asked.
import tasks
import ./proposal { Consent, Proposal }

pub port Firms {
  // A firm may take any time to answer, or never do so.
  ask(firm: Str, proposal: Proposal) within forever -> consents(Consent) | refuses
}

pub type Answer = consent(Consent) | refusal | silence

// Returns none if the run was stopped first, since that isn't the firm's silence.
pub fn ask(firm: Str, proposal: Proposal, wait: Duration) -> Answer? {
  match tasks.limit_waits(wait, () => Firms.ask(firm, proposal)) {
    :consents(consent) => :consent(consent)
    :refuses => :refusal
    :timed_out | :canceled | :malformed => if tasks.is_canceled() { none } else { :silence }
  }
}
