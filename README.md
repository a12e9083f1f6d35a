# Lessons on Each Reader's Clock

An HTTP service that releases a course in installments that fit each learner's train ride. Authors
draft sections, corrections and moves. The editor sees what each would do to those who are underway,
and publishes it. Learners collect one installment on each ride, of which a day may have four.

    stet build
    tmp/main    # serves http://127.0.0.1:8080

`HOST` and `PORT` say where it listens, `HOSTS` lists its public names, and `DATA` is the folder for
its data (data/ by default).

Anyone who can reach the server may sign up, unless you set `JOIN_CODE`. Then signing up needs that
code, while members carry on and log in without it. The server won't start with a code of under 16
characters. Choose one that's hard to guess, since wrong guesses aren't limited.

**Whoever can sign up can still fill the server, or an open course's places.** Nothing limits the
number of accounts, and each may store 200 MB of courses and drafts. Once memory is full, everyone's
writes get 507, even a learner's request for an installment.

**Nobody checks an email address.** Anyone can sign up as `sam@example.com`, and it's just a name.
So before you invite such a name or make it an author, ask its owner whether the account is theirs.

## Try it

```sh
api() { curl -s -X "$2" "127.0.0.1:8080$3" -H "Authorization: Bearer $1" ${4:+--json "$4"}; echo; }
field() { python3 -c "import json, sys; print(json.load(sys.stdin)['$1'])"; }
join() { curl -s 127.0.0.1:8080/join -d "name=$1&password=a+long+password" | field token; }
publish() {
  draft=$course/drafts/$(api $eve POST $course/drafts "$1" | field id)
  preview=$(api $eve GET $draft/preview); echo "$preview"
  api $eve POST $draft/publish "{\"confirmation\": \"$(echo "$preview" | field confirmation)\"}"
}

eve=$(join eve); ann=$(join ann)
course=/courses/$(api $eve POST /courses '{"title": "Tides"}' | field id)
publish '{"kind": "section", "key": "moon", "title": "The Moon", "parts": [
  {"text": "The Moon pushes the sea.", "minutes": 12}, {"text": "Twice a day.", "minutes": 10}]}'

api $ann PUT $course/enrollment '{"minutes": 15, "time_zone": "Europe/Oslo"}'
today=$(api $ann POST $course/installments | field date)

# Each preview says that Ann will need a catch-up. The first also moves her finishing date.
publish '{"kind": "section", "key": "gravity", "title": "Gravity", "before": "moon",
  "parts": [{"text": "Masses attract.", "minutes": 8}]}'
publish '{"kind": "correction", "section": "moon", "part": 1, "note": "It pulls.",
  "replacement": {"text": "The Moon pulls the sea.", "minutes": 12},
  "catch_up": {"text": "We said that it pushes, but it pulls.", "minutes": 1}}'

api $ann GET $course/installments/$today    # as she got it, with the correction attached
api $ann GET $course/enrollment             # her coming rides
```

## Routes

All but `/join`, `/login` and `/healthz` need a bearer token. `C` stands for `/courses/:course`.

| Route | Who | What |
|-|-|-|
| `POST /join`, `/login`, `/logout` | anyone | The first two take `name` and `password`, and return a `token`. If there's a `JOIN_CODE`, `/join` takes it as `code`, or else gets 403 `wrong_code` |
| `POST /courses` | member | Creates a course from a `title`, with the caller as its editor |
| `GET /courses`, `GET C` | member | The courses, and one course's outline and `by_invitation` |
| `PUT`, `DELETE C/authors/:name` | editor | Adds or removes an author |
| `GET C/authors`, `GET C/sections/:key` | editor, author | The authors, and a section's current text, with the course's `edition` |
| `POST`, `GET C/drafts` | editor, author | Adds a draft, or lists them |
| `GET`, `PUT`, `DELETE C/drafts/:draft` | editor, author | Shows, replaces or discards one |
| `GET C/drafts/:draft/preview` | editor | The `draft` itself, `needs_catch_up`, `finishing_date_moves` and a `confirmation` |
| `POST C/drafts/:draft/publish` | editor | Takes the `confirmation`. It gets 409 `preview_outdated` if the draft, the course or what the preview showed has changed |
| `PUT C/admission` | editor | Takes `by_invitation`, which is false at first |
| `PUT`, `DELETE C/learners/:name` | editor | Invites a member, or withdraws any invitation and removes them from the course, as if they had left |
| `GET C/learners` | editor | The `name` of each member who is `invited` or `taking` the course |
| `PUT C/enrollment` | member | Joins, or changes the commute: `minutes` and `days` (as in `["mon", "thu"]`) or else `rides`, and `time_zone` and `start_date`. Only a first enrollment needs `minutes` or `rides`, and the rest are optional. Joining gets 403 `not_invited` if it needs an invitation and has none |
| `GET`, `DELETE C/enrollment` | learner | The commute, the `upcoming` rides, each with its `date`, `ride` and `at`, and the `finishing_date`, or leaves |
| `GET /enrollments` | member | The courses that the caller has joined |
| `POST C/installments` | learner | The open ride's installment. If that ride can't have a new one, or none is open, it's today's latest, or else 409 `not_started`, `no_ride_today` or `too_early`. A ride with nothing to bring gets 409 `up_to_date` or `saved_for_later` |
| `GET C/installments`, `GET C/installments/:date/:ride` | learner | Those delivered, by `date` and `ride`, with their `corrections`. Without `/:ride`, the day's first |

`rides` is a timetable of 1 to 28 entries, such as `{"days": ["mon", "tue"], "at": "07:30",
"minutes": 10}`. A day's rides are numbered from 1, and each is open from its `at` until the next one
or midnight, on the learner's clock. Without a timetable, each ride day has one ride at 00:00. A part
or a catch-up that's too long for the open ride waits, if a later ride today or tomorrow would hold
it.

A section is a list of *parts*, with a permitted stopping point after each, so a section of one part
is unbreakable. It may have `prerequisites`, which are other sections' keys, and goes `before` a
section or else at the end. A part may have a `summary`, for recaps. A correction replaces one part,
and may have a `catch_up` and a new `title` for the section.

A correction should have `written_from`, which is the `edition` that its author read, from 0 to the
course's. Its preview and its publication then get 409 `corrected_since` if its part has changed
since that edition, or if it renames the section and any part has. Saving it again unchanged doesn't
clear that. **Without `written_from`, the check only goes back to when the draft was last saved,**
so it can undo a correction that was published after its author read the text and before they saved.

If a correction has `withdraws_catch_ups` true, publishing it withdraws that part's earlier
catch-ups from everyone who hasn't had them, including those who have left. Its own goes out as
usual, and delivered installments and notes stay. A draft shows these two fields only if they were
sent.

A move, such as `{"kind": "move", "section": "tides", "before": "moon"}`, puts a published section
just ahead of another, or at the end if `before` is left out. Learners get what they lack in the new
order. Its preview and its publication get 409 `unknown_section` if either name isn't published,
`already_there` if the order wouldn't change, and `prerequisite_comes_later` if any section would
end up ahead of one of its prerequisites.

An installment's `items` each have a `kind`: `new`, `catch_up` (a part that an insertion or a move
left behind the learner), `correction` (a correction's catch-up) or `recap`. A list takes `limit`,
and `from`, which is the previous page's `next`. An error is `{"error": code, "message": text}`. A
write may have an `idempotency-key` header, which makes it safe to send again.

A preview's `draft` is just as `GET C/drafts/:draft` shows it, and its `confirmation` is good for
that draft alone. So read the words there before you publish.

## What's proved and what's tested

The numbers are those of the rules in NOTES.md. "As new" means for the first time, whether the item
is marked `new` or `catch_up`. All of the proofs share three limits:
- They trust the library's store and sign-in.
- They're about requests that get an answer. That no request panics is only tested.
- They take as given the day and time on a learner's clock, and which rides summer time skips.
  Working those out is only tested.

Proved for every route, including any that's added later (src/rules.stet):
- A delivered installment always shows the same items and minutes. It's never removed, and the texts
  that it shows are kept even once they've been corrected. (1)
- A published section keeps its key, prerequisites and stopping points. A change of order makes a
  new edition, and changes nothing else in the outline.
- No part is delivered as new until all of its section's prerequisites have been, and the earlier
  parts of its own section. A recap or a correction's catch-up is only of a part already had. (2)
- No part is delivered twice as new, in one installment or in two. A correction's catch-up comes at
  most once, from the oldest, and only to someone who had the part before it. (3)
- Each item has its published reading time, or a minute for a recap. An installment is for a ride
  in the learner's timetable, and fits its minutes, or else is one whole part or one correction's
  catch-up, by itself. (4)
- An installment runs over only if no later ride, today or tomorrow, would hold it. (12)
- Each date and ride number has one installment at most, and the numbers go up to four. (11)
- A catch-up is only withdrawn along with a correction to its part. After that it's never delivered,
  and never comes back. (5, 16)
- Nothing is counted as read unless it was delivered. (5)
- Only the editor publishes, invites or changes a course's admission, and only the editor and
  authors change drafts. Only a learner changes their enrollment or collects for it, except that the
  editor may end it. That leaves their installments, their commute and the parts that they've had as
  they were. (6, 7, 9)
- While a course is by invitation, nobody joins it, or joins again, without one. Someone who doesn't
  write for it, take it or have an invitation can't change the course, its outline, its drafts or
  the enrollment of anyone who takes it (src/admission.stet). That they have no other way to outdate
  a preview is only tested. (8)

Most of these are checked at run time too, at every change. Those that are only proved are in
`may_come_next`, `settles_catch_ups` and `outsiders_outdate_no_preview`.

Proved of the code that packs and plans installments (src/learner.stet, src/planning.stet and
src/packing.stet), with or without a timetable:
- A day's rides are those that the commute lists, in order of time, and the open one is the last
  whose time has come. That no ride is counted twice is only tested.
- A learner gets a new installment only for the open ride, only from their start date, and only if
  that ride is later than their last installment's. A refusal records nothing. (11)
- If they ask then, they do get one, with two exceptions: they've had every part and catch-up, or
  what's next is too long for this ride but fits a later one, today or tomorrow. (5, 12)
- An installment is the front of the learner's queue, up to the first thing that doesn't fit. The
  queue has any recap, then the catch-ups that they're owed, then every part that they lack in the
  course's order. A part is marked `catch_up` just if they've begun a later section.
- An installment has a recap only if the learner's last was 14 days ago or more. Then it opens with
  one, if they've had any part and their last wasn't just a recap.
- The finishing date that's worked out comes true: a learner who takes every ride ends on that day,
  if neither the course nor their commute changes. That their enrollment shows them this date is
  only tested. (13)

Proved of today's routes for publishing (src/impact.stet and src/publishing.stet):
- A preview lists everyone taking the course to whom the draft would give a catch-up, and everyone
  whose finishing date it would move, with both dates. It lists nobody else. A move gives a catch-up
  if a part that would have come as `new` would now come as `catch_up`. (6)
- The editor publishes what her preview showed. It's proved that publishing succeeds just with the
  `confirmation` that a preview would have at that moment, and does what that preview would show.
  It's only tested that the confirmation changes when the draft or the preview's lists do. (10)
- A draft's key, prerequisites, stopping points, reading times, texts, note and catch-up are
  published as they were written, and no other part or catch-up comes with it. A new section's
  place, a title and summaries are only tested.
- A correction with `written_from` leaves alone every part and catch-up that's newer than that
  edition, and the title of a section that has such a part. (15)
- A publication withdraws all of the corrected part's earlier catch-ups if its draft says to, and no
  others. (5, 16)
- A move puts its section just ahead of the one that it names, or else last. The others keep their
  order, and no section or catch-up is changed, added or lost. No section ends up ahead of one of
  its prerequisites. (2, 5)

Proved of today's GET routes, trusting each handler to pass on the real caller (src/privacy.stet):
- Only the editor gets a preview or the list of learners, and only the editor and authors get a
  draft or look up a section's text. They can read any of their course's drafts, and a learner any
  of their own installments, even after leaving or being removed. (9)
- No reply or refusal depends on a draft of a course that the caller doesn't write for, or on
  someone else's installment. Someone else's enrollment affects only an editor's previews and list
  of learners, and an invitation affects only that list. (7)
- The caller's own lists of drafts, installments and enrollments are an exception. There it's proved
  that each item is one of theirs, and only tested that the list gives nothing else away.
- A part's published text or summary shows only in a section that the editor or an author looks up,
  and in an installment that the caller was given. That those two show the right texts is only
  tested. (2)
- Except for a course's writers, no reply or refusal depends on a stored note or catch-up text,
  apart from the caller's own installments and their list. An installment only has notes on its own
  parts. That those are newer than its text of the part, and that nothing else in it or in the list
  gives one away, is only tested. (18)

Only tested:
- What's in a recap, and that two installments running are never just recaps. Also the `upcoming`
  rides, what a change of commute keeps, which installment is shown when there's no new one, and the
  corrections that a reply attaches. The server is compared with a plain model for these, over drawn
  insertions, prerequisites, corrections, withdrawals, moves, start dates, time zones, ride days,
  timetables, absences, and leaving or being removed and joining again.
- That no route makes an account without the join code, over drawn guesses (src/join_code.tests). (14)
- Which timetables are refused, and what happens to rides when summer time begins or ends
  (src/rides.tests and src/wall_clock.tests).
- That those who may join are let in, what inviting and removing do, and who is on the editor's
  list. These are compared with a small model too, over drawn histories (src/admission.tests).
- That a correction without `written_from` replaces nothing that has changed since its draft was
  saved, and that a section shows the edition that its texts are from.
- Which drafts, including moves, can be previewed and published, and which are refused.
- That a move attaches nothing to an installment, and leaves a correction's draft publishable
  (src/moves.tests).
- That the route saves and sends the installment that was packed, and refuses with the right code.
- That the replies to writes give nothing away, and nor does a route that's added later
  (src/privacy.tests). How long a reply takes isn't checked.
- That no route, including one that's added later, shows a note or a catch-up to someone who hadn't
  had its part, over drawn histories (src/leaks.tests and src/privacy.tests). (18)
- That no write in another course changes what a retry gets (src/repeats.tests). (17)
- Quotas, repeated writes, races, crashes and disk faults.

slow/largest.py fills a course to its quotas on the built program. With 1,000 learners and 2,000
parts, a preview or a publication took about 0.15 s, and up to 0.5 s with the slowest timetables.
