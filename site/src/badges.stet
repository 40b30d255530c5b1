// What each status of an amendment or a draft is called, and its color.
import ../../src/amendments { Status }
import ../../src/drafts { Verdict }
import ../../src/records { Stage }

pub table status_label(status: Status) -> Str {
  :in_force  => "In force"
  :upcoming  => "Upcoming"
  :withdrawn => "Withdrawn"
}

pub view StatusBadge(status: Status) {
  <span class="badge" class.success={status is :in_force} class.warning={status is :upcoming}>
    {status_label(status)}
  </span>
}

pub const being_corrected_label = "Being corrected"

pub view BeingCorrectedBadge() {
  <span class="badge warning being-corrected">{being_corrected_label}</span>
}

pub table stage_label(stage: Stage) -> Str {
  :drafting  => "Being drafted"
  :submitted => "Submitted"
  :returned  => "Returned"
}

pub view StageBadge(stage: Stage) {
  <span class="badge" class.primary={stage is :submitted} class.warning={stage is :returned}>
    {stage_label(stage)}
  </span>
}

pub table verdict_label(verdict: Verdict) -> Str {
  :ready              => "Applies cleanly"
  :empty              => "No instructions yet"
  :too_late           => "Its date has passed"
  :mismatched         => "Doesn't match the rules"
  :undermines         => "Would break a published amendment"
  :too_large          => "Too large to publish"
  :original_started   => "Too late to correct"
  :original_withdrawn => "Nothing left to correct"
}

pub table verdict_tone(verdict: Verdict) -> Literal {
  :ready                                   => "success"
  :empty                                   => "muted"
  :too_late or :mismatched or :undermines or :too_large => "danger"
  :original_started or :original_withdrawn => "danger"
}
