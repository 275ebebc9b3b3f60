// What an uploaded row does, and above all when it may clear a `no`. This only decides, from the
// facts that it's given.
import sql { Row }
import ./checklist { Answer }

// What a row lacks, if it would clear a `no` and can't.
pub table Lack  | need: Literal {
  other_account | "an account that never recorded one there"
  keyword       | "notes that begin with 'cleared:' and give a reason"
  reason        | "a reason after 'cleared:'"
  new_notes     | "notes that differ from those of every earlier finding there"
}

pub type Effect = is_repeat | adds | cannot_clear(Lack)

// What a run's findings at one position say of an uploaded row. `has_said_no` is whether its
// uploader recorded a `no` in any of them, and `has_same_notes` whether any has its notes.
pub data Past is Row { latest: Answer, has_said_no: Bool, has_same_notes: Bool }

// Returns what a row does. It has no past if its position has no finding.
pub fn effect_of(answer: Answer, past: Past?) -> Effect uses nothing {
  spec repeats = past is some(before) and before.latest == answer
  spec clears = past is some(before) and not before.latest.intact and answer.intact
  spec opening = "cleared:"
  spec gives_reason =
    answer.notes.lower_ascii().starts_with(opening) and not answer.notes[opening.size..].is_blank()
  spec is_own_no = past is some(before) and before.has_said_no
  spec reuses_notes = past is some(before) and before.has_same_notes

  // These two are the whole rule.
  claim (result is :is_repeat) == repeats
  claim (result is :adds)
    == (not repeats and (not clears or (gives_reason and not is_own_no and not reuses_notes)))

  // The other four follow from those, and are here on purpose. Each names a harm that must never
  // happen, so it still stands if the code and the two claims above are changed together.

  // Nobody is kept from reporting tampering, and whoever reported it can't take that back.
  claim if not answer.intact { result is :adds or repeats }
  claim if past is some(before)
      and before.has_said_no
      and not before.latest.intact
      and result is :adds {
    not answer.intact
  }

  // A no is only cleared in so many words, and never by ones that were there to be copied.
  claim if clears and result is :adds { gives_reason }
  claim if clears and past is some(before) and before.has_same_notes { result is :cannot_clear(_) }

  Past { latest, has_said_no, has_same_notes } = past else return :adds
  if answer == latest { return :is_repeat }
  if latest.intact or not answer.intact { return :adds }
  if has_said_no { return :cannot_clear(:other_account) }

  keyword = "cleared:"
  if not answer.notes.lower_ascii().starts_with(keyword) { return :cannot_clear(:keyword) }
  if answer.notes[keyword.size..].is_blank() { return :cannot_clear(:reason) }
  if has_same_notes { :cannot_clear(:new_notes) } else { :adds }
}
