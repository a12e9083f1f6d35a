# Reviews

## 2027-01-09, at 47cebf5
One small bug. Nothing that I tried lost an installment, repeated a part or showed anyone what isn't
theirs.

### Bug: any member can spoil another's retries, in courses that they have no part in
1. Eve publishes a section, and Ann joins her course with `{"minutes": 10}`.
2. Ann sends `POST C/installments` with `idempotency-key: k1`, and gets 201 with her installment.
   Sending it again gets the same.
3. Mal, who is a stranger to both, creates a course `M`. He sends `PUT M/authors/ann` and then
   `DELETE M/authors/ann`.
4. Ann sends step 2's request again.

**Right answer:** her installment. NOTES.md says, under Retries, that "the reply is the one that the
key collected", and what Mal does in his own course shouldn't reach hers.

**What it did:** 409 `already_done`, with no installment. Her keyed `PUT C/enrollment` got the same.
So did Eve's keyed `POST C/drafts`, once Mal had done it to her, so her retry didn't give her the
draft's id. Nothing is lost or done twice, and keys that are first used afterward work. But Mal
needs only a name, and can do it again at any time.

### For the owner to decide
README.md or NOTES.md allows each of these. I saw each happen, and each could hurt someone.
- **A recap can use up the only ride that would hold a long stretch.** Ann rides 25 minutes on
  Mondays, and 10 on Tuesdays and Wednesdays. She's back after 14 days, and her next part takes 25.
  Monday brings just a one-minute recap, and Tuesday's 10-minute ride gets the 25 minutes. Should
  the recap give way?
- **Someone who never takes their longer ride is stuck.** With daily rides of 10 and 25 minutes and
  a part of 20, asking only in the morning still got `saved_for_later` after 24 days. She has to
  take the long ride or change her timetable. Should the wait have an end?
- **A listed learner who misses a ride can outdate a preview.** One from 23:59 got
  `preview_outdated` at 00:00, though nobody had sent anything. A course with many timetables has
  many such moments in a day, so its editor may have little time to read a long draft. In an open
  course, a stranger who joined again after each removal stopped three publications out of three.
- **A full course can't be corrected.** Corrections count against the 10 MB, and nothing frees any.
  Near the limit, replacing a part with a text of the same length got `course_full`.
- **Two writers who save the same draft aren't warned.** The second silently replaces the first.
- **A section can't be moved past a prerequisite.** This is NOTES.md's open question. Prerequisites
  can't be changed either, so one that's listed by mistake fixes those two sections' order for good.
  The refusal itself looks right to me, since the spec says that no section arrives before them.

### What I tried
- The built server against a model that I wrote apart from the project's, over 120 drawn courses:
  about 2,700 insertions, corrections and moves, 1,000 refused ones, and 775 installments. It had
  changes of timetable and time zone, removals, three devices asking at once, and kills. Previews,
  plans, items and attached notes all agreed.
- On a simulated clock: a recap after moves, a correction and a restart. Also weekend rides around
  midnight through March, in seven zones such as Nuuk, Havana and Beirut. They went as planned.
- Odd names, dates, cursors and JSON, and every time zone with the earliest and latest start dates.
- slow/largest.py, installments of 10 MB, and 200 moves in the largest outline. No request that I
  timed took over 0.3 s.
- A data file cut in half. The server starts with what's left, and its log says so.
- Four slips planted in a copy, which `stet prove` passed: a wrong `finishing_date` in the
  enrollment's reply, a correction's catch-up in the public outline, a day's ride listed twice, and
  ordinary rides counted as skipped by summer time. README.md now says that these aren't proved.
