// What authors write. These types are read from requests, stored as drafts and sent back as they
// are.
import json { Json }
import ./outline { Minutes, SectionKey }

pub type Title = Text where 1 <= it.char_count() <= 200, "must have 1 to 200 characters"
pub type Body = Text where 1 <= it.size <= 100_000, "must have 1 to 100,000 bytes"

// About as much as can be read in a minute.
pub type ShortText = Text where 1 <= it.char_count() <= 1000, "must have 1 to 1,000 characters"

// The text between two stopping points. Its summary is what a recap shows.
pub data PartDraft is Json { text: Body, minutes: Minutes, summary: ShortText? }

pub type Parts = List<PartDraft> where 1 <= it.size <= 100, "must list 1 to 100 parts"
pub type Prerequisites = List<SectionKey> where it.size <= 50, "may list at most 50 sections"

pub data SectionDraft {
  key: SectionKey,
  title: Title,
  prerequisites: Prerequisites = [],
  before: SectionKey?,
  parts: Parts,
}

pub type Change = section(SectionDraft)
pub Change is Json { tag = :member("kind") }

pub fn Change.section_key(self) -> Str {
  match self {
    :section(section) => section.key
  }
}

// What a change counts for against a course's quotas.
pub fn Change.size(self) -> Size { json.encode(self).size }
