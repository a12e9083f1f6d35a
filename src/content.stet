// What authors write. A draft is read from a request, stored and sent back in the same form.
import json { Json }
import ./outline { Edition, Minutes, SectionKey, Title }

const opening_characters = 300

pub type Body = Text where 1 <= it.size <= 100_000, "must have 1 to 100,000 bytes"

// About as much as can be read in a minute.
pub type ShortText = Text where 1 <= it.char_count() <= 1000, "must have 1 to 1,000 characters"

// The text between two stopping points. Its summary is what a recap shows.
pub data PartDraft is Json { text: Body, minutes: Minutes, summary: ShortText? }

// A part's words, as they were published.
pub data Passage { text: Text, summary: Text }

pub fn PartDraft.passage(self) -> Passage {
  claim result.text == @text

  Passage { text: @text, summary: @summary else opening(@text) }
}

// What stands in for a summary that the author didn't write.
fn opening(text: Str) -> Text {
  var start = "", count = 0
  for character in text.chars {
    if count == opening_characters { return start + "…" }
    start.push_char(character)
    count += 1
  }

  start
}

expect opening("é".repeat(300)) == "é".repeat(300)
expect opening("é".repeat(301)) == "é".repeat(300) + "…"

pub type Parts = List<PartDraft> where 1 <= it.size <= 100, "must list 1 to 100 parts"
pub type Prerequisites = List<SectionKey> where it.size <= 50, "may list at most 50 sections"

pub data SectionDraft {
  key: SectionKey,
  title: Title,
  prerequisites: Prerequisites = [],
  before: SectionKey?,
  parts: Parts,
}

// What those who have read the old text get in their next installment.
pub data CatchUpDraft { text: Body, minutes: Minutes }

pub type PartNumber = Int where 1 <= it <= 100

// `note` tells those who had the old text what changed. `title` renames the section.
// `written_from` is the edition that its author read, and `some(none)` is a null. Drafts are stored
// in this shape, so use the two methods below in place of that field.
pub data CorrectionDraft {
  section: SectionKey,
  part: PartNumber,
  note: ShortText,
  replacement: PartDraft,
  title: Title?,
  catch_up: CatchUpDraft?,
  written_from: Edition?? = none,
  withdraws_catch_ups: Bool? = none,
}

// Whether `written_from` is left out, or names an edition up to the latest. A null does neither.
pub fn CorrectionDraft.has_valid_written_from(self, latest: Edition) -> Bool {
  sent = @written_from else return true
  sent is some(named) and 0 <= named <= latest
}

// The latest edition that its author is taken to have seen. That's the one that they named, or else
// the one at which the draft was last saved.
pub fn CorrectionDraft.last_seen(self, drafted_at: Edition) -> Edition {
  if @written_from is some(some(named)) { named } else { drafted_at }
}

// The section goes just ahead of the one that `before` names, or else to the end.
pub data MoveDraft { section: SectionKey, before: SectionKey? }

pub type Change = section(SectionDraft) | correction(CorrectionDraft) | move(MoveDraft)
pub Change is Json { tag = :member("kind") }

pub fn Change.section_key(self) -> Str {
  match self {
    :section(section) => section.key
    :correction(correction) => correction.section
    :move(move) => move.section
  }
}

// What a change counts for against a course's quotas.
pub fn Change.size(self) -> Size { json.encode(self).size }
