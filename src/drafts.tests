// A course's editor and authors work on drafts.
import server/scenarios
import ./helpers { new_course, new_draft, refusal, section, sign_up, with_server }

with scenarios

test "authors share a course's drafts, and nobody else sees them" {
  with_server(() => {
    (eve, al, ann) = (sign_up("eve"), sign_up("al"), sign_up("ann"))
    course = new_course(eve)
    _ = eve.put("{course}/authors/al", "")
    draft = new_draft(al, course, section("b", [5], prerequisites: ["a"]))
    expect eve.put(draft, section("b", [5, 7])).status() == 200
    expect al.get(draft).int_at("parts.1.minutes") == 7
    expect eve.get("{course}/drafts").text_at("items.0.section") == "b"

    for reply in [
      ann.get("{course}/drafts"),
      ann.get(draft),
      ann.post("{course}/drafts", section("c", [5])),
      ann.put(draft, section("c", [5])),
      ann.delete(draft),
    ] {
      expect refusal(reply) == "403 not_an_author"
    }

    expect al.delete(draft).status() == 204
    expect al.get(draft).status() == 404 and al.put(draft, section("b", [5])).status() == 404
  })
}

test "a malformed draft is refused" {
  with_server(() => {
    eve = sign_up("eve")
    course = new_course(eve)
    for draft in [
      section("a", []),
      section("a", [0]),
      section("a", [1441]),
      section("A", [5]),
      section("a", [5]).replace("prerequisites", "prerequisite"),
      section("a", [5]).replace(`"section"`, `"chapter"`),
    ] {
      expect eve.post("{course}/drafts", draft).status() == 400
    }
  })
}
