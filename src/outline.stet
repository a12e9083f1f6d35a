// The published shape of a course: its sections in reading order, with their reading times. The
// texts are stored apart from it.
import server/store

const max_sections = 500
const max_parts = 2000
const max_catch_ups = 1000

// The name that authors give a section, by which others list it as a prerequisite.
pub type SectionKey = Text
  where is_section_key(it), "must be 1 to 64 lower-case letters, digits and hyphens"

fn is_section_key(text: Str) -> Bool {
  1 <= text.size <= 64 and text.bytes.all(byte => byte is 'a'..='z' | '0'..='9' | '-')
}

pub type Title = Text where 1 <= it.char_count() <= 200, "must have 1 to 200 characters"

// A reading time, or the length of a ride.
pub type Minutes = Int where 1 <= it <= 1440

// Each publication makes the course's next edition, starting from 1.
pub type Edition = Int

// The stretch of a section between two stopping points, which is never split. `edition` is the one
// that published its current text.
pub data Part { minutes: Minutes, edition: Edition }

// `section` is a Section's id, and `index` counts its parts from 0.
pub data PartId { section: Edition, index: Int }

// `id` is the edition that inserted the section. A section with one part is unbreakable.
pub data Section {
  id: Edition,
  key: SectionKey,
  title: Text,
  prerequisites: List<SectionKey>,
  parts: List<Part>,
}

// The reading that comes with a correction, for those who had the part before that edition. It's
// delivered with the kind `correction`. The kind `catch_up` is for a part that was left behind.
pub data CorrectionCatchUp { part: PartId, edition: Edition, minutes: Minutes }

pub type Outline {
  pub readonly edition: Edition = 0,
  pub readonly sections: List<Section> = [],

  // Oldest first, without those that are withdrawn.
  pub readonly catch_ups: List<CorrectionCatchUp> = [],
}
  claim every section in @sections { section.id <= @edition }
  // allow(slow-guard): an outline has at most `max_sections` sections.
  claim every later in 0..@sections.size {
    every earlier in 0..later {
      @sections[earlier].id != @sections[later].id
        and @sections[earlier].key != @sections[later].key
    }
  }
  // So reading in order meets every prerequisite, and there's no cycle of them.
  // allow(slow-guard): an outline has at most `max_sections` sections.
  claim every at, section in @sections {
    every key in section.prerequisites {
      any earlier in 0..at { @sections[earlier].key == key }
    }
  }
  claim every section in @sections {
    every part in section.parts { part.edition <= @edition }
  }
  // So whoever gets a part as it reads now is owed none of its catch-ups.
  // allow(slow-guard): an outline has at most `max_catch_ups` catch-ups.
  claim every catch_up in @catch_ups {
    any section in @sections {
      section.id == catch_up.part.section
        and section.parts.get(catch_up.part.index) is some(part)
        and catch_up.edition <= part.edition
    }
  }
  // So one edition for each part is enough to record which catch-ups a learner has had.
  // allow(slow-guard): an outline has at most `max_catch_ups` catch-ups.
  claim every later in 0..@catch_ups.size {
    every earlier in 0..later { @catch_ups[earlier].edition < @catch_ups[later].edition }
  }

pub Outline is store.Row

pub fn Outline.new() -> Outline { Outline {} }

// Whether all that was published in `earlier` is still here, in the same order and shape, apart
// from any catch-ups of a part that has been corrected since. One that has gone never comes back.
pub fn Outline.builds_on(self, earlier: Outline) -> Bool {
  kept = @sections.filter(section => section.id <= earlier.edition)
  earlier.edition <= @edition
    and kept.size == earlier.sections.size
    and (every at, section in earlier.sections { keeps_shape(section, kept[at], earlier.edition) })
    and earlier.catch_ups.all(it => @catch_ups.has(it) or @has_newer(it.part, earlier.edition))
    and @catch_ups.all(it => it.edition > earlier.edition or earlier.catch_ups.has(it))
}

// Whether that part's text is from after that edition.
fn Outline.has_newer(self, id: PartId, edition: Edition) -> Bool {
  @sections.any(section => {
    section.id == id.section
      and section.parts.get(id.index) is some(part)
      and part.edition > edition
  })
}

// Whether this is a later edition with just the same sections and catch-ups, in whatever order.
pub fn Outline.only_reorders(self, earlier: Outline) -> Bool {
  earlier.edition < @edition
    and @sections.size == earlier.sections.size
    and earlier.sections.all(section => @sections.has(section))
    and @catch_ups == earlier.catch_ups
}

// Only a section's title may change, and its parts, each by an edition after the one given.
fn keeps_shape(was: Section, now: Section, edition: Edition) -> Bool {
  now.id == was.id
    and now.key == was.key
    and now.prerequisites == was.prerequisites
    and now.parts.size == was.parts.size
    and every index, part in now.parts { part == was.parts[index] or part.edition > edition }
}

// Why an outline can't take a change.
pub type Misfit =
  | key_taken
  | unknown_section
  | unknown_prerequisite
  | prerequisite_comes_later
  | needed_earlier  // by a section that a move would take it past
  | already_there
  | unknown_part
  | corrected_since
  | course_full

// A section to insert. It goes just ahead of the one that `before` names, or else at the end.
pub data Insertion {
  key: SectionKey,
  title: Text,
  prerequisites: List<SectionKey> = [],
  part_minutes: List<Minutes>,
  before: SectionKey? = none,
}

pub fn Outline.position(self, key: Str) -> Size? {
  @sections.find_where(section => section.key == key)
}

// The section of a part that has been published. No section is ever removed.
pub fn Outline.section_of(self, id: PartId) -> read Section {
  @sections.first_where(section => section.id == id.section) else panic("a section has gone")
}

pub fn Outline.part(self, id: PartId) -> Part { @section_of(id).parts[id.index] }

// The place just ahead of the section that `before` names, or else the end.
fn Outline.place_ahead_of(self, before: SectionKey?) -> Size {
  match before {
    some(key) => @position(key) else fail Misfit.unknown_section
    none => @sections.size
  }
}

pub fn Outline.insert(edit self, new: Insertion) {
  claim if fails { self == old self }
  claim if succeeds { @builds_on(old self) }

  if @position(new.key) is not none { fail Misfit.key_taken }
  at = @place_ahead_of(new.before)
  for key in new.prerequisites {
    needed_at = @position(key) else fail Misfit.unknown_prerequisite
    if needed_at >= at { fail Misfit.prerequisite_comes_later }
  }

  part_count = @sections.sum(section => section.parts.size) + new.part_minutes.size
  if @sections.size >= max_sections or part_count > max_parts { fail Misfit.course_full }

  edition = @edition + 1
  parts = new.part_minutes.map(minutes => Part { minutes, edition })
  section = Section {
    id: edition,
    key: new.key,
    title: new.title,
    prerequisites: new.prerequisites,
    parts,
  }

  @sections.insert(at, section)
  @edition = edition
  proof filter_all(old @sections, it => it.id <= old @edition)
  prove @sections.filter(it => it.id <= old @edition) == old @sections
}

// Whether the section is just ahead of the one that `before` names, or else last.
pub spec fn Outline.has_just_ahead(self, key: SectionKey, before: SectionKey?) -> Bool {
  any at, section in @sections { section.key == key and @sections.get(at + 1)?.key == before }
}

// Whether the other sections are just those of `earlier`, in the same order.
pub spec fn Outline.keeps_order_apart_from(self, key: SectionKey, earlier: Outline) -> Bool {
  any from, was in earlier.sections {
    was.key == key and any to, now in @sections {
      now == was
        and @sections[..to] + @sections[to + 1..]
          == earlier.sections[..from] + earlier.sections[from + 1..]
    }
  }
}

// Learners read in the outline's order, so a section can't pass one that it needs or that needs it.
pub fn Outline.move(edit self, key: SectionKey, before: SectionKey?) {
  claim if fails { self == old self }
  claim if succeeds { @only_reorders(old self) }
  claim if succeeds {
    @has_just_ahead(key, before) and @keeps_order_apart_from(key, old self)
  }

  from = @position(key) else fail Misfit.unknown_section
  place = @place_ahead_of(before)
  to = if place > from { place - 1 } else { place }
  if to == from { fail Misfit.already_there }

  if to < from {
    needs = @sections[from].prerequisites
    if @sections[to..from].any(it => needs.has(it.key)) { fail Misfit.prerequisite_comes_later }
  } else if @sections[from + 1..place].any(it => it.prerequisites.has(key)) {
    fail Misfit.needed_earlier
  }

  section = @sections.remove(from)
  @sections.insert(to, section)
  @edition += 1
}

// A correction to one part. `last_seen` is the latest edition that its author is taken to have
// seen.
pub data Amendment {
  section: SectionKey,
  index: Size,
  minutes: Minutes,
  title: Title? = none,
  catch_up_minutes: Minutes? = none,
  withdraws_catch_ups: Bool = false,
  last_seen: Edition,
}

// Whether this could replace something that its author hadn't seen. A title has no edition of its
// own, but it only changes along with one of its section's parts.
fn Amendment.is_stale_for(self, section: Section) -> Bool {
  if @title is some(title) and title != section.title {
    return section.parts.any(part => part.edition > @last_seen)
  }

  section.parts[@index].edition > @last_seen
}

pub fn Outline.find_part(self, key: Str, index: Size) -> PartId {
  section = @sections[@position(key) else fail Misfit.unknown_section]
  if index >= section.parts.size { fail Misfit.unknown_part }
  PartId { section: section.id, index }
}

// A correction can't move a stopping point, since learners may be waiting at it.
pub fn Outline.correct(edit self, amendment: Amendment) {
  claim if fails { self == old self }
  claim if succeeds { @builds_on(old self) }

  id = @find_part(amendment.section, amendment.index)
  if amendment.is_stale_for(@section_of(id)) { fail Misfit.corrected_since }
  edition = @edition + 1
  var catch_ups = @catch_ups.filter(it => not (amendment.withdraws_catch_ups and it.part == id))
  if amendment.catch_up_minutes is some(minutes) {
    if catch_ups.size >= max_catch_ups { fail Misfit.course_full }
    catch_ups.push(CorrectionCatchUp { part: id, edition, minutes })
  }

  @catch_ups = catch_ups
  edit section = @sections.first_where(it => it.id == id.section) else panic("it was just found")
  section.parts[id.index] = Part { minutes: amendment.minutes, edition }
  if amendment.title is some(title) { section.title = title }
  @edition = edition
  proof filter_all(@sections, it => it.id <= old @edition)
}
