# Notes

## Open questions about the spec
None.

## Rules that must always hold
1. An installment that I've been given never changes, even if its sections are moved. Corrections
   are attached beside it.
2. I never get a section before the whole of each of its prerequisites, and its parts come in order.
3. I never get the same thing twice as new.
4. An installment fits its ride's minutes, unless it's one unbreakable stretch that is longer by
   itself.
5. I miss nothing: whatever is published reaches me, even if it's put or moved behind the place
   I've reached. The one exception is a catch-up that's withdrawn before I've had it.
6. As the editor, I see who will need a catch-up and whose finishing date will move before I
   publish, and nobody else can publish.
7. Nobody else reads or moves my installments, and learners don't see drafts. The editor may list
   learners and end an enrollment, but can't start one, or change its commute or progress.
8. While my course is by invitation, nobody joins it unless I've invited them, and nobody outside it
   can outdate my previews, apart from its authors.
9. Being removed costs me nothing that I was given, and if I come back I go on where I stopped.
10. What the editor publishes is the draft that her preview showed.
11. A ride gives me one installment at most, and a day four, whatever I change. Asking again before
    the next ride opens never moves me on, unless I've changed my commute.
12. I'm never given more than a ride can hold when a later ride, today or tomorrow, would hold it.
13. If I take every ride, I finish on the date that I was told, unless the course or my commute
    changes.
14. While the server has a join code, nobody gets an account without it.
15. A correction never replaces anything newer than the edition that it names.
16. A catch-up never arrives once it's withdrawn.
17. What others do in another course never spoils my retry.
18. A correction's note and catch-up are only for the course's writers, and learners who had that
    part before it.

## Other rules
Admission
- A join code has to match exactly, and is checked before the name and password. One that isn't a
  text, or is in a body that can't be read, counts as missing. An empty `JOIN_CODE` is too short.
- Any member may create a course. A course is open to every member until its editor makes it by
  invitation. Then even its editor and authors need an invitation to join it.
- Those who are already taking it carry on, and may change their commute. If they leave, they need
  an invitation to come back.
- An invitation lasts until the editor withdraws it, even if the member leaves or the course is
  opened. It holds no place, and doesn't count against the member's quota. Whoever has one may join
  at any time, which can outdate a preview.
- Removing a member withdraws their invitation, and is otherwise as if they had left. So in an open
  course they can join again at once.
- The editor's list of learners is in the order of their names.
- A name that looks like an email address is added and removed like any other, as a learner or as
  an author.

Rides
- A learner collects an installment by asking for it while a ride is open. Nothing is sent.
- A new learner rides every day, on UTC, from today, unless they say otherwise. A field that's left
  out of a later change, or of joining again, stays as it was. A null counts as left out, except
  that it's refused for `minutes`.
- A timetable has at most four rides on a day, each at its own time. Sending `minutes` drops it, and
  means every day unless `days` comes too. Without one, there's a ride at 00:00 on each ride day.
- A day's rides are numbered from 1, in order of time, by the current timetable. The open ride is
  today's last whose time has come on the learner's clock, so it closes when the next opens, or at
  midnight. Missed rides don't pile up, and a start date in the past gives no extra ones.
- A ride gets an installment only if it's after the last installment's, by date and then by number.
  So moving a ride to a later time gives no second one, and nor does a change of time zone that takes
  a learner back a day. Adding an earlier ride renumbers the open one, which may then get another.
- If the open ride can't get one for that reason, or none is open, or the start date hasn't come,
  asking shows today's latest installment, if there is one.
- A ride that got `up_to_date` or `saved_for_later` isn't used up. While it's open, it can still get
  something that's published later.
- When the clocks go back, a ride that has opened stays open, and none opens twice. When they go
  forward, a ride whose time is skipped opens at once. If they skip the whole of it, up to the next
  ride or midnight, it never opens, so it isn't planned and nothing is saved for it.
- A plan starts with the open ride if that may still get an installment, and leaves out the rides
  that would get nothing. The finishing date is the day of its last ride. For someone who has
  finished, it's the day of their last installment, and it moves if more is published. A finish that
  only moves within a day isn't a move.
- Someone who leaves keeps their installments and drops out of previews. If they join again, they go
  on where they stopped.

Packing
- What's unbreakable is the stretch between two stopping points. If the next one is longer than the
  open ride, but fits a ride later today or tomorrow, it waits, and only a recap may come. If it fits
  no such ride, it's delivered now and alone, even if its section has others.
- An installment has the recap, then corrections' catch-ups from the oldest, then unread parts in the
  course's order. It ends at the first that doesn't fit, and nothing later is pulled forward.
- A part is a catch-up for anyone who has begun a section that's later in the course's current
  order, so a move can make it one, or make it `new` again. It comes even ahead of the rest of a
  section that they're in the middle of.
- A correction's catch-up is unbreakable, and goes only to those who had that part before it.
- A long absence is 14 days or more since the last installment's date, even for someone who asked
  every day and was up to date. So a recap may put their next section back by a ride, and one may
  fall due while a stretch is waiting.
- A recap has the current summaries of the last three parts, counted as a minute each. A part with no
  summary shows its first 300 characters.
- A recap is shortened to share the ride with what comes next. If there's no room at all, it has the
  ride to itself, but never twice running. There's none if nothing is left to read.

Publishing
- A course's editor and authors can all change any of its drafts.
- A draft may name sections that aren't published yet, but can't be published until they are, and it
  has to go after its prerequisites.
- A published section can't be removed, and its stopping points and prerequisites are fixed. To give
  it new groundwork, insert a section before it.
- A move puts a section just ahead of another, or at the end, and the others keep their order. It
  makes a new edition, but attaches nothing to an installment and makes no correction's draft stale.
- A move is refused with the first of these that applies: `unknown_section` if either name isn't
  published, `already_there` if the order would stay as it is or `before` names the section itself,
  and `prerequisite_comes_later` if it would pass a prerequisite or a section that needs it.
- A move's preview lists as needing a catch-up those for whom a part that would have come as `new`
  would come as `catch_up`. A catch-up that they were already waiting for doesn't count.
- A correction replaces the part's text, minutes and summary. It's refused if the part was published
  or corrected after the edition in `written_from`, or without that, after the draft was last saved.
  One that renames the section is refused if any of its parts was. A null `written_from` gets 400.
- A correction is attached to every installment that shows an older text of its part, in an item of
  any kind. A correction's catch-up is as old as that correction. Those who haven't had the part
  just get the corrected text, and renaming a section adds nothing to its other parts.
- A null `withdraws_catch_ups` counts as left out. A withdrawn catch-up still counts against the
  course's 10 MB.
- An installment has one entry for each such part, in the order that they first appear in its items.
  It shows the part's text and its section's title as they are now, and the notes that are newer
  than the oldest text of that part there, oldest first. The list of installments counts them.
- Courses and accounts can't be deleted.

Retries
- A write that's sent again within a day, under the same `idempotency-key`, isn't done again. For an
  installment, the reply is the one that the key collected, even once that ride has closed, with
  its corrections as they are now. For an enrollment, it's the commute and the plan as they are now,
  and it doesn't bring back someone who has since left or been removed.
- A removed author's retry of a write to a draft gets its first reply. Their retries as a learner
  are like anyone's.

Quotas
- A member edits at most 10 courses, and joins at most 100, counting those that they've left.
- A course has at most 1,000 learners, 1,000 invitations, 100 authors, 500 sections, 2,000 parts,
  1,000 corrections' catch-ups that aren't withdrawn, and 10 MB published in all. It has at most 500
  drafts, of 10 MB together. A move publishes no text, so even a full course can have one.
- A draft has at most 1 MB, 100 parts and 50 prerequisites. A text has at most 100,000 bytes, a summary
  or a note 1,000 characters, and a title 200.
- A reading time or a ride is 1 to 1,440 whole minutes, and a start date is before the year 9000.
