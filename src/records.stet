// The rows that the server saves. A form shows the message that follows each `where`.
import ../share/dates { StartDate }
import ../share/instructions { Instruction }
import ./timeline { Amendment, Citation }

pub const most_instructions = 500

pub type Title = Text
  where not it.is_blank() and it.char_count() <= 200, "Enter a title of up to 200 characters."

pub type Purpose = Text where it.char_count() <= 2_000, "Use up to 2,000 characters."

pub type Reason = Text
  where not it.is_blank() and it.char_count() <= 1_000, "Give a reason of up to 1,000 characters."

pub data Details { title: Title, purpose: Purpose, starts_on: StartDate }

// Who did something, and when.
pub data Stamp { user_id: Text, at: Moment }

// ## Drafts

// A draft's instruction has an id, since someone else may move it while it's being edited.
pub data Item { key id: Text, instruction: Instruction }

pub type Stage = drafting | submitted | returned

pub type Event =
  | started
  | edited
  | submitted
  | taken_back
  | returned(Reason)
  | postponed(to: StartDate, reason: Reason)

pub data LogEntry { stamp: Stamp, event: Event }

pub data Draft {
  id: Text,
  details: Details,
  items: List<Item> = [],
  stage: Stage = :drafting,
  log: List<LogEntry> = [],
  revision: Int = 0,      // This goes up with every change.
  corrects: Int? = none,  // The number of the amendment that publishing this would withdraw.
}

// The rules and the code both call these, so only their own claims would notice a slip in them.
pub fn Draft.instructions(self) -> List<Instruction> {
  claim result.size == @items.size and every i, item in @items { result[i] == item.instruction }

  @items.map(item => item.instruction)
}

pub fn Draft.citation(self) -> Citation {
  Citation { reference: :draft(@id), title: @details.title, starts_on: @details.starts_on }
}

pub fn Draft.amendment(self) -> Amendment {
  claim result.instructions == @instructions() and result.citation.starts_on == @details.starts_on
  claim result.corrects == @corrects

  Amendment { citation: @citation(), instructions: @instructions(), corrects: @corrects }
}

// One person's run of edits is a single entry.
pub fn Draft.record(edit self, stamp: Stamp, event: Event) {
  claim identical(self, Draft { ..old self, log: @log, revision: @revision })
  claim @revision > old @revision and @log.last()?.event == event

  is_repeat =
    @log.last() is some(last) and last.event == event and last.stamp.user_id == stamp.user_id
  if is_repeat { _ = @log.pop() }
  @log.push(LogEntry { stamp, event })
  @revision += 1
}

// ## Published amendments

pub data Postponement { from: StartDate, to: StartDate, reason: Reason, stamp: Stamp }

pub type Grounds = reason(Reason) | corrected_by(number: Int)

pub data Withdrawal { grounds: Grounds, stamp: Stamp }

pub data Published {
  number: Int,
  draft_id: Text,
  details: Details,
  instructions: List<Instruction>,
  stamp: Stamp,
  postponements: List<Postponement> = [],
  withdrawal: Withdrawal? = none,
  corrects: Int? = none,
}

pub fn Published.citation(self) -> Citation {
  claim result.reference == :published(@number) and result.starts_on == @details.starts_on

  Citation { reference: :published(@number), title: @details.title, starts_on: @details.starts_on }
}

pub fn Published.amendment(self) -> Amendment {
  claim result.instructions == @instructions and result.citation == @citation()

  Amendment { citation: @citation(), instructions: @instructions }
}
