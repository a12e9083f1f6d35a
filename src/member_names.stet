// Routes and replies give members by name, while the stored data has their ids.
import error
import server/members { Member, Members }

pub fn name_of(known: Members, id: Str) -> Text {
  known.get(id)?.name else panic("no member is ever removed")
}

// `by_name` doesn't find a name that looks like an email address, since this service confirms none.
// Whoever signed up with one could then never be added to a course, or removed from it.
pub fn member_named(known: Members, name: Str) -> Member { error.found(known.any_by_name(name)) }
