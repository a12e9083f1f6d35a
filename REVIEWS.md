# Reviews

## 2027-01-09, second review, at e4f52ce
No new bug. The bug in retries that the review below found is still there.

### For the owner to decide
These are besides the six below. I saw each happen, and I count none as a bug, since README.md or
NOTES.md allows it or is silent.
- **One stranger can stop everyone's rides.** README.md says that nothing limits accounts. With
  `STET_MEMORY=1G`, seven accounts filled the server with drafts in 9 seconds. A learner in another
  course then got 507 when she asked for her installment. That came back each time he sent more, and
  cleared when he paused. No route lets anyone else remove him or his drafts. Should sign-up be
  closed, or storage limited for the whole server?
- **A correction can silently undo another.** Wes reads a part to mend a typo. Eve publishes a fix
  to a fact in it. Wes then saves his draft, with the old fact, and it's published. `corrected_since`
  goes by when he saved, and not by when he read, and the preview doesn't show the text that would be
  replaced. Should a draft name the edition that it was written from?
- **A wrong catch-up can't be withdrawn.** Eve publishes a correction with a 10-minute catch-up, sees
  that it's wrong, and restores the text before Bob's next ride. He still gets the wrong catch-up,
  and it takes his whole ride. The later note is attached, but only under `corrections`.
- **Dropping the morning ride costs that evening's.** Ann rides at 07:30 and 17:00. She collects in
  the morning, and then changes her timetable to just 17:00. That evening she gets the morning's
  installment again, since the evening ride is now number 1. Nothing is lost, but she waits a day.
- **A stranger can take all of an open course's places.** Joining 1,000 accounts took 4 seconds, from
  two addresses. Ann, who had left, then got `too_many_learners`, even with an invitation. The editor
  can only remove them one at a time.
- **A wrong clock on the server shuts learners out.** It read March 25 when Ann collected, and was
  then set right, to March 2. She got `no_ride_today` then and on March 10, and her plan resumed only
  after March 25. No route can reset her last ride.
- **Some things can never be undone.** Someone who has joined and left 100 courses can't join a new
  one. There's also no route to change a password or to hand a course on, so an editor who loses hers
  leaves a course that nobody can publish in.
- **The editor can mistake one learner for another.** `аnn`, with a Cyrillic first letter, can sign up
  and join beside `ann`. The list's order goes by bytes too, as in `Zoe`, `ann`, `Émile`.

### What I tried
- Upgrades, from data written by the builds at 41a8c48 and 4f0675f, with a learner who had left,
  corrections, drafts and idempotency keys. All was kept. The old builds then refuse to start, and
  do no harm.
- Plans of 2,000 rides in 598 time zones, with four timetables each, against Python's zoneinfo. They
  differed only where the program's zone data (2026f) is newer than Python's (2025b), as in Havana
  and Vancouver. That data is built in, so it takes a new build to follow a change of law.
- On a simulated clock, asking every 15 minutes through the end of summer time, in eight zones. Each
  learner got just what was planned.
- A full course under load, with the longest keys and titles and the slowest timetables. A preview
  took 0.5 s, or 0.6 s while 16 learners kept asking. So did working out a publication, against its
  limit of 1 s. While its editor sent 200 at once, another course's learner waited under 0.5 s.
- One part corrected 20,000 times. Its installment showed every note, in 14 ms.
- Races: 30 new courses against the quota of ten, one draft published 20 times, and one key sent 20
  times. Also a draft and a cursor used through another course's path.
- Accounts: names that differ in case or accents, and keyed retries after logging out and in again.
- A data file that can't grow, which gave 507 and lost nothing. A second server on the same data
  refuses to start.

## 2027-01-09, at 47cebf5
One small bug. Nothing that I tried lost an installment, repeated a part or showed anyone what isn't
theirs.

### Bug: any member can spoil another's retries, in courses that they have no part in
1. Eve publishes a section, and Ann joins her course with `{"minutes": 10}`.
2. Ann sends `POST C/installments` with `idempotency-key: k1`, and gets 201 with her installment.
   Sending it again gets the same.
3. Mal, who is a stranger to both, creates a course `M`. He sends `PUT M/authors/ann` and then
   `DELETE M/authors/ann`.
4. Ann sends step 2's request again.

**Right answer:** her installment. NOTES.md says, under Retries, that "the reply is the one that the
key collected", and what Mal does in his own course shouldn't reach hers.

**What it did:** 409 `already_done`, with no installment. Her keyed `PUT C/enrollment` got the same.
So did Eve's keyed `POST C/drafts`, once Mal had done it to her, so her retry didn't give her the
draft's id. Nothing is lost or done twice, and keys that are first used afterward work. But Mal
needs only a name, and can do it again at any time.

### For the owner to decide
README.md or NOTES.md allows each of these. I saw each happen, and each could hurt someone.
- **A recap can use up the only ride that would hold a long stretch.** Ann rides 25 minutes on
  Mondays, and 10 on Tuesdays and Wednesdays. She's back after 14 days, and her next part takes 25.
  Monday brings just a one-minute recap, and Tuesday's 10-minute ride gets the 25 minutes. Should
  the recap give way?
- **Someone who never takes their longer ride is stuck.** With daily rides of 10 and 25 minutes and
  a part of 20, asking only in the morning still got `saved_for_later` after 24 days. She has to
  take the long ride or change her timetable. Should the wait have an end?
- **A listed learner who misses a ride can outdate a preview.** One from 23:59 got
  `preview_outdated` at 00:00, though nobody had sent anything. A course with many timetables has
  many such moments in a day, so its editor may have little time to read a long draft. In an open
  course, a stranger who joined again after each removal stopped three publications out of three.
- **A full course can't be corrected.** Corrections count against the 10 MB, and nothing frees any.
  Near the limit, replacing a part with a text of the same length got `course_full`.
- **Two writers who save the same draft aren't warned.** The second silently replaces the first.
- **A section can't be moved past a prerequisite.** This is NOTES.md's open question. Prerequisites
  can't be changed either, so one that's listed by mistake fixes those two sections' order for good.
  The refusal itself looks right to me, since the spec says that no section arrives before them.

### What I tried
- The built server against a model that I wrote apart from the project's, over 120 drawn courses:
  about 2,700 insertions, corrections and moves, 1,000 refused ones, and 775 installments. It had
  changes of timetable and time zone, removals, three devices asking at once, and kills. Previews,
  plans, items and attached notes all agreed.
- On a simulated clock: a recap after moves, a correction and a restart. Also weekend rides around
  midnight through March, in seven zones such as Nuuk, Havana and Beirut. They went as planned.
- Odd names, dates, cursors and JSON, and every time zone with the earliest and latest start dates.
- slow/largest.py, installments of 10 MB, and 200 moves in the largest outline. No request that I
  timed took over 0.3 s.
- A data file cut in half. The server starts with what's left, and its log says so.
- Four slips planted in a copy, which `stet prove` passed: a wrong `finishing_date` in the
  enrollment's reply, a correction's catch-up in the public outline, a day's ride listed twice, and
  ordinary rides counted as skipped by summer time. README.md now says that these aren't proved.
