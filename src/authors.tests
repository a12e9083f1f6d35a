// An editor chooses who writes for her course.
import server/scenarios { wait }
import ./helpers { new_course, refusal, sign_up, with_server }

with scenarios

test "only the editor chooses a course's authors" {
  with_server(() => {
    (eve, al) = (sign_up("eve"), sign_up("al"))
    course = new_course(eve)
    expect refusal(al.put("{course}/authors/al", "")) == "403 not_the_editor"
    expect refusal(al.get("{course}/authors")) == "403 not_an_author"
    expect eve.put("{course}/authors/nobody", "").status() == 404
    for _ in 0..2 { expect eve.put("{course}/authors/al", "").status() == 204 }
    expect al.get("{course}/authors").body == `{"editor":"eve","authors":["al"]}`
    expect refusal(al.delete("{course}/authors/al")) == "403 not_the_editor"
    expect eve.delete("{course}/authors/al").status() == 204
    expect refusal(al.get("{course}/authors")) == "403 not_an_author"
  })
}

test "a course has at most 100 authors" {
  with_server(() => {
    (eve, _) = (sign_up("eve"), sign_up("zed"))
    authors = "{new_course(eve)}/authors"
    for n in 0..100 {
      wait(1m)  // Sign-ups from one address are limited.
      _ = sign_up("author{n}")
      expect eve.put("{authors}/author{n}", "").status() == 204
    }

    expect refusal(eve.put("{authors}/zed", "")) == "409 too_many_authors"
    expect eve.delete("{authors}/zed").status() == 404
    expect eve.put("{authors}/author0", "").status() == 204
    expect eve.delete("{authors}/author0").status() == 204
    expect eve.put("{authors}/zed", "").status() == 204
  })
}
