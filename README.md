# Lessons on Each Reader's Clock

This is an HTTP service for a course that people read on the train. They join on different days and
have rides of different lengths, so it gives each of them the course in installments that fit their
own rides. The course can still be changed while they're underway, and its editor sees whom a change
would affect before she publishes it.

## How it works

A course has one *editor*, and any *authors* whom she adds. It's a list of *sections*, and a section
may have others as its *prerequisites*. Each section is a list of *parts*. A part is the text
between two stopping points, has a reading time in minutes, and is never split.

Every change begins as a *draft*, which is a new section, a *correction* that replaces one part, or
a *move* that puts a section elsewhere. The editor looks at the draft's *preview* and then publishes
it. Each publication makes the course's next *edition*, counting from 1.

A *learner* joins a course with their *commute*, which says when they ride and for how long. On each
*ride* they ask for an *installment*. After a long absence it opens with a *recap* of what they last
read. It may also have a *catch-up*, which is either a part that a change left behind the place that
they had reached, or a short reading that came with a correction. An installment never changes once
it's delivered, so a later correction is attached beside it, with a *note* on what changed.

## Try it

Build the server and start it. It serves http://127.0.0.1:8080, and keeps its data in data/.

```sh
stet build
tmp/main
```

Then run this in bash, in another terminal. It needs curl and Python 3. Eve publishes a section, Ann
collects its first part, and Eve then inserts a section and corrects that part.

```sh
api() { curl -s -X "$2" "127.0.0.1:8080$3" -H "Authorization: Bearer $1" ${4:+--json "$4"}; echo; }
field() { python3 -c "import json, sys; print(json.load(sys.stdin)['$1'])"; }
sign_up() { curl -s 127.0.0.1:8080/join -d "name=$1&password=a+long+password" | field token; }
publish() {
  draft=$course/drafts/$(api $eve POST $course/drafts "$1" | field id)
  preview=$(api $eve GET $draft/preview); echo "$preview"
  api $eve POST $draft/publish "{\"confirmation\": \"$(echo "$preview" | field confirmation)\"}"
}

eve=$(sign_up eve); ann=$(sign_up ann)
course=/courses/$(api $eve POST /courses '{"title": "Tides"}' | field id)
publish '{"kind": "section", "key": "moon", "title": "The Moon", "parts": [
  {"text": "The Moon pushes the sea.", "minutes": 12}, {"text": "Twice a day.", "minutes": 10}]}'

api $ann PUT $course/enrollment '{"minutes": 15, "time_zone": "Europe/Oslo"}'
today=$(api $ann POST $course/installments | field date)

# This preview says that Ann will need a catch-up, and that her finishing date will move.
publish '{"kind": "section", "key": "gravity", "title": "Gravity", "before": "moon",
  "parts": [{"text": "Masses attract.", "minutes": 8}]}'

# Eve reads the section, and her correction names the edition that she read.
edition=$(api $eve GET $course/sections/moon | field edition)
publish '{"kind": "correction", "section": "moon", "part": 1, "written_from": '$edition',
  "note": "It pulls.", "replacement": {"text": "The Moon pulls the sea.", "minutes": 12},
  "catch_up": {"text": "We said that it pushes, but it pulls.", "minutes": 1}}'

api $ann GET $course/installments/$today    # It's as she got it, with the correction attached.
api $ann GET $course/enrollment             # Her next ride has both catch-ups.
```

## Settings

`HOST` and `PORT` say where the server listens, `HOSTS` lists its public names, and `DATA` is the
folder for its data. Anyone who can reach it may sign up as a *member*, unless you set `JOIN_CODE`.
Then signing up needs that code, though logging in doesn't. The server won't start with a code of
under 16 characters, even an empty one. Read [Limits](#limits) before you let strangers reach it.

## Routes

All but `/join`, `/login` and `/healthz` need a bearer token. `C` stands for `/courses/:course`.
NOTES.md has the finer rules.

| Route | Who | What it does |
|-|-|-|
| `POST /join`, `/login`, `/logout` | anyone | The first two take `name` and `password`, and return a `token`. If there's a `JOIN_CODE`, `/join` takes it as `code`, or else gets 403 `wrong_code`. |
| `POST /courses` | member | Creates a course from a `title`, with the caller as its editor. |
| `GET /courses`, `GET C` | member | Lists the courses, or shows one course's outline and `by_invitation`. |
| `PUT`, `DELETE C/authors/:name` | editor | Adds or removes an author. |
| `GET C/authors`, `GET C/sections/:key` | editor, author | Lists the authors, or shows a section's current text and the course's `edition`. |
| `POST`, `GET C/drafts` | editor, author | Adds a draft, or lists them. |
| `GET`, `PUT`, `DELETE C/drafts/:draft` | editor, author | Shows, replaces or discards any of the course's drafts. |
| `GET C/drafts/:draft/preview` | editor | Shows the `draft` itself, `needs_catch_up`, `finishing_date_moves` and a `confirmation`. |
| `POST C/drafts/:draft/publish` | editor | Takes the `confirmation`, which is good for that draft alone. It gets 409 `preview_outdated` if the draft, the course or what the preview showed has changed. |
| `PUT C/admission` | editor | Takes `by_invitation`, which is false at first. While it's true, joining without an invitation gets 403 `not_invited`. |
| `PUT`, `DELETE C/learners/:name` | editor | Invites a member, or withdraws any invitation and removes them from the course, as if they had left. |
| `GET C/learners` | editor | Lists the `name` of each member who is `invited` or `taking` the course. |
| `PUT C/enrollment` | member | Joins the course, or changes the commute. |
| `GET`, `DELETE C/enrollment` | learner | Shows the commute, the `finishing_date` and the `upcoming` rides, each with its `date`, `ride` and `at`, or leaves the course. |
| `GET /enrollments` | member | Lists the courses that the caller has joined. |
| `POST C/installments` | learner | Collects an installment. |
| `GET C/installments`, `GET C/installments/:date/:ride` | learner | Lists those delivered, or shows one with its `corrections`. Without `/:ride`, it shows the day's first. |

A list takes `limit`, and `from`, which is the previous page's `next`. An error is
`{"error": code, "message": text}`.

**Commutes.** A commute has `minutes` and `days`, as in `["mon", "thu"]`, which give one ride at
00:00 on each of those days. Or it has a timetable in `rides`, with entries such as
`{"days": ["mon", "tue"], "at": "07:30", "minutes": 10}`. It also has a `time_zone` and a
`start_date`. A first enrollment needs `minutes` or `rides`, and every other field is optional. A
day's rides are numbered from 1 in order of time, and each is *open* from its `at` until the next
one or midnight, on the learner's clock.

**Installments.** Asking gives the open ride's installment. If that ride can't have a new one, or
none is open, it shows today's latest, or else gets 409 `not_started`, `no_ride_today` or
`too_early`. A learner who has had everything gets 409 `up_to_date`. If what's next is too long for
this ride but fits a later one, today or tomorrow, it waits, and they get 409 `saved_for_later`.
Each of an installment's `items` has a `kind`, which is `new`, `recap`, `catch_up` for a part that
was left behind, or `correction` for a correction's catch-up.

**Sections.** A new section goes `before` another, or else at the end. Its `prerequisites` are other
sections' keys, and each of its parts may have a `summary`, for recaps.

**Corrections.** A correction replaces a part's text, minutes and summary, and may have a `catch_up`
and a new `title` for the section. It should have `written_from`, which is the `edition` that its
author read, from 0 to the course's. Its preview and its publication then get 409 `corrected_since`
if its part is newer than that edition, or if it renames the section and any part is. Without
`written_from`, that check only goes back to when the draft was last saved. If it has
`withdraws_catch_ups` true, the part's earlier catch-ups are withdrawn from everyone who hasn't had
them, including those who have left. Their notes stay, and its own catch-up goes out as usual.

**Moves.** A move, such as `{"kind": "move", "section": "tides", "before": "moon"}`, puts a section
just ahead of another, or at the end without `before`. Learners get what they lack in the new order.
Its preview and its publication get 409 with the first code that applies: `unknown_section` if
either name isn't published, `already_there` if the order wouldn't change or `before` names the
section itself, and `prerequisite_comes_later` if a section would end up ahead of a prerequisite.

**Retries.** A write that's sent again within a day, with the same `idempotency-key` header, isn't
done again, and gets its first reply, even from an author who has since been removed. An installment
is the one that the key collected, with its corrections as they are now. An enrollment shows the
commute and the plan as they are now, and doesn't bring back someone who has left or been removed.

## What's proved and what's tested

`stet prove` runs the proofs, and `stet test` runs the tests, which are in src/ and named by
subject. The numbers below are those of the rules in NOTES.md. The proofs trust the library's store
and sign-in, say nothing about a request that panics, and take as given the time on a learner's
clock and which rides summer time skips.

These are proved for every route, including any that's added later (src/rules.stet):
- A delivered installment always shows the same items and minutes. (1)
- A published section keeps its key, prerequisites and stopping points. A part comes only once as
  new, and only after its prerequisites and the earlier parts of its section. (2, 3)
- Nothing counts as read unless it was delivered. A recap is only of parts already had, and a
  correction's catch-up comes at most once, to someone who had the older text. Only a correction to
  its part withdraws one, and then it never comes. (2, 3, 5)
- A ride gets one installment at most, and a day four. It fits the ride, unless it's a single part
  or catch-up that no later ride, today or tomorrow, would hold. (4, 10)
- Only the editor publishes or invites, and only she and her authors change drafts. Only a learner
  collects or changes their enrollment, though the editor may end it, which loses nothing. (6, 7, 9)
- While a course is by invitation, nobody joins without one, and no outsider can change its outline,
  its drafts or its learners. (8)

These are proved of today's code for packing and publishing (src/learner.stet, src/publishing.stet):
- From their start date, a learner who asks on an open ride that's later than their last gets an
  installment, unless they've had everything or what's next is waiting for a longer ride. It has as
  much as fits, in order, of any recap, their catch-ups and the parts that they lack. (5, 10)
- An installment has a recap only if their last was 14 days ago or more. Then it opens with one, if
  they've had any part and their last wasn't just a recap.
- A learner who takes every ride finishes on the date that's worked out for them, if neither the
  course nor their commute changes. (11)
- A preview lists just those who would need a catch-up or whose date would move. Publishing takes
  only the confirmation that a preview would have at that moment, and does what it would show. (6)
- A draft's texts, reading times and prerequisites, and a move's place, are published as written,
  and no other part or catch-up comes with them. A correction withdraws just what it says, and
  replaces nothing that's newer than its `written_from`. (5, 6, 13)

These are proved of today's GET routes, if each passes on the real caller (src/privacy.stet):
- Only the editor and authors see drafts or look up a section, and only the editor sees previews and
  the list of learners. A learner can always read their own installments, and nobody else's. (7, 9)
- Apart from those replies and the caller's own lists, no reply depends on a published text, an
  invitation, or someone else's enrollment or installment, nor on a draft or a note unless the
  caller writes for its course. An installment only has notes on its own parts. (2, 7, 15)

Everything else is only tested. That includes the following:
- The tests check that the routes show the right texts, dates and refusals, what a recap has, which
  notes are attached, and a new section's place, title and summaries. src/model_comparison.tests
  compares most of this with a plain model, over drawn histories.
- They check which drafts and timetables are refused, that a day's rides are each counted once, and
  what time zones and summer time do.
- They check that a confirmation changes when its draft or its lists do, that an outsider has no
  other way to outdate it, and what a correction without `written_from` may replace. (6, 8)
- They check that sign-up needs the join code, that those who may join a course are let in, and that
  a write in another course spoils no retry. (8, 12, 14)
- They check that writes, a member's own lists and any new route give nothing away, and that nobody
  sees a note from before they had the part. How long a reply takes isn't checked. (7, 15)
- They check the quotas, retries, races, crashes and disk faults, and that no request panics.

## Limits

These are the quotas:
- A member edits at most 10 courses, and joins at most 100, counting those that they've left.
- A course has at most 1,000 learners, 1,000 invitations, 100 authors, 500 sections, 2,000 parts,
  and 1,000 corrections' catch-ups that aren't withdrawn.
- A course publishes at most 10 MB in all. Corrections count, even if their catch-ups are withdrawn,
  and nothing frees any. So a full course can't be corrected, though it can still have a move.
- A course has at most 500 drafts, of 10 MB together. Each has at most 1 MB, 100 parts and 50
  prerequisites. A text has at most 100,000 bytes, a summary or a note 1,000 characters, and a title
  200.
- A reading time or a ride is 1 to 1,440 whole minutes, and a start date is before the year 9000. A
  timetable has 1 to 28 entries, with at most four rides on a day, each at its own time.
- A page of a list has 50 items, unless `limit` asks for 1 to 200.

An operator should know these:
- **Whoever can sign up can fill the server.** Nothing limits the number of accounts, and each may
  store 200 MB. Once memory or the disk is full, everyone's writes get 507, even a request for an
  installment. No route lets you remove such a member or their drafts.
- Wrong guesses at the join code aren't limited, so choose one that's hard to guess.
- No route deletes a course or an account, changes a password or hands a course on. If an editor
  loses her password, nobody can publish in her course.
- If the server's clock is ahead when a learner collects, they get nothing new until that date has
  really come, and no route resets that.
- The time zones' rules are built in, so it takes a new build to follow a change of law.
- Only one server can use a data folder. It starts with what's left of a truncated data file, and
  logs that. An older build may refuse a newer one's data, so going back takes a backup.
- Working out a publication may take 1 s of CPU time. With 1,000 learners and 2,000 parts, it takes
  about 0.15 s, or 0.5 s with the slowest timetables. slow/largest.py measures that.

An editor should know these:
- **A name proves nothing.** Anyone can sign up as `sam@example.com`, which is then a name like any
  other, or as `аnn` with a Cyrillic first letter. So before you invite a name or make it an author,
  ask its owner whether the account is theirs.
- A stranger with many accounts can take all of an open course's places, and you can only remove
  them one at a time. Even someone who is invited then gets 409 `too_many_learners`.
- A preview can be outdated while you read it, by a listed learner who misses a ride or by anyone
  who joins. In an open course, a stranger can do that again and again.
- A correction without `written_from` can undo one that was published after its author read the text
  and before they saved. If two writers save the same draft, the second silently replaces the first.
- A published section can't be removed, and its stopping points and prerequisites are fixed. So a
  prerequisite that's listed by mistake fixes two sections' order for good. To give a section new
  groundwork, insert another before it.

A learner should know these:
- A recap can use up the only ride that would hold a long part, which then comes on a shorter one.
- A part that's waiting for a longer ride goes on waiting until you take one, or change your
  timetable.
- If you collect in the morning and then drop that ride from your timetable, the evening's ride
  takes its number, and so gets nothing new that day.
