// How the parties to a proposal are asked.
import tasks
import ./proposal { Consent, Proposal }

pub port Firms {
  // A firm may take any time to answer, or never do so.
  ask(firm: Str, proposal: Proposal) within forever -> consents(Consent) | refuses
}

pub type Answer = consent(Consent) | refusal | silence

// What a firm made of the proposal `number`. Other modules can get one only by asking that firm.
pub type Reply { pub readonly firm: Text, pub readonly number: Int, pub readonly answer: Answer }

// Returns none if the run was stopped first, since that isn't the firm's silence.
pub fn ask(firm: Str, proposal: Proposal, wait: Duration) -> Reply? {
  claim Firms.ask.calls.size == 1
  claim before Firms.ask(asked, about) { asked == firm and about == proposal }

  // A reply bears the name of the firm that was asked, and has just what that firm said.
  claim if result is some(reply) {
    reply.firm == firm and reply.number == proposal.number and match reply.answer {
      :consent(consent) => last Firms.ask returned :consents(given) and given == consent
      :refusal => Firms.ask returned :refuses
      :silence => Firms.ask returned :timed_out | :canceled | :malformed
    }
  }

  // No answer is dropped.
  claim if Firms.ask returned :consents(_) | :refuses { result is not none }

  answer: Answer = match tasks.limit_waits(wait, () => Firms.ask(firm, proposal)) {
    :consents(consent) => :consent(consent)
    :refuses => :refusal
    :timed_out | :canceled | :malformed => if tasks.is_canceled() { return none } else { :silence }
  }

  Reply { firm, number: proposal.number, answer }
}
