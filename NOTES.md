# Notes

## Open questions about the spec
None.

## Rules that must always hold
1. An installment that I've been given never changes. Corrections are attached beside it.
2. I never get a section before the whole of each of its prerequisites, and its parts come in order.
3. I never get the same thing twice as new.
4. An installment fits its ride's minutes, unless it's one part or catch-up that is longer by itself
   and that no later ride, today or tomorrow, would hold.
5. I miss nothing: whatever is published reaches me, even if it's put or moved behind the place
   I've reached. The one exception is a catch-up that's withdrawn before I've had it, which never
   arrives.
6. As the editor, I see who will need a catch-up and whose finishing date will move before I
   publish. What I publish is the draft that my preview showed, and nobody else can publish.
7. Nobody else reads or moves my installments, and learners don't see drafts. The editor may list
   learners and end an enrollment, but can't start one, or change its commute or progress.
8. While my course is by invitation, nobody joins it unless I've invited them, and nobody outside it
   can outdate my previews, apart from its authors.
9. Leaving or being removed costs me nothing that I was given, and if I come back I go on where I
   stopped.
10. A ride gives me one installment at most, and a day four, whatever I change. Asking again before
    the next ride opens never moves me on, unless I've changed my commute.
11. If I take every ride, I finish on the date that I was told, unless the course or my commute
    changes.
12. While the server has a join code, nobody gets an account without it.
13. A correction never replaces anything newer than the edition that it names.
14. What others do in another course never spoils my retry.
15. A correction's note and catch-up are only for the course's writers, and learners who had that
    part before it.

## Other rules
Admission
- A join code has to match exactly, and is checked before the name and password. One that isn't a
  text, or is in a body that can't be read, counts as missing.
- While a course is by invitation, even its editor and authors need one to join it. Those who are
  already taking it carry on and may change their commute, but need one to come back if they leave.
- An invitation lasts until the editor withdraws it, even if the member leaves or the course is
  opened. It doesn't count against the member's quota.
- Someone who has left or been removed drops out of previews. In an open course they can join again
  at once.
- The editor's list of learners is in the order of their names' bytes, as in `Zoe`, `ann`, `Émile`.

Rides
- A new learner rides every day, on UTC, from today, unless they say otherwise. A field that's left
  out of a later change, or of joining again, stays as it was. A null counts as left out, except
  that it's refused for `minutes`.
- Sending `minutes` drops a timetable, and then means every day unless `days` comes too.
- Missed rides don't pile up, and a start date in the past gives no extra ones.
- A ride gets an installment only if it's after the last installment's, by date and then by its
  number in the current timetable. So moving a ride to a later time gives no second one, and nor
  does a change of time zone that takes a learner back a day. Adding an earlier ride renumbers the
  open one, which may then get another.
- A ride that got `up_to_date` or `saved_for_later` isn't used up. While it's open, it can still get
  something that's published later.
- When the clocks go back, a ride that has opened stays open, and none opens twice. When they go
  forward, a ride whose time is skipped opens at once. If they skip the whole of it, up to the next
  ride or midnight, it never opens, so it isn't planned and nothing is saved for it.
- A plan starts with the open ride if that may still get an installment, and leaves out the rides
  that would get nothing. The finishing date is the day of its last ride. For someone who has
  finished, it's the day of their last installment, and it moves if more is published. A finish that
  only changes within a day isn't in a preview.

Packing
- An installment has the recap, then corrections' catch-ups from the oldest, then unread parts in
  the course's order. It ends at the first that doesn't fit, and nothing later is pulled forward.
  While that waits for a longer ride, only a recap may come.
- A part is a catch-up for anyone who has begun a section that's later in the course's current
  order, so a move can make it one, or make it `new` again. It comes even ahead of the rest of a
  section that they're in the middle of.
- A long absence is 14 days or more since the last installment's date, even for someone who asked
  every day and was up to date. So a recap may put their next section back by a ride, and one may
  fall due while a part is waiting.
- A recap has the current summaries of the last three parts, counted as a minute each. A part with
  no summary shows its first 300 characters.
- A recap is shortened to share the ride with what comes next. If there's no room at all, it has the
  ride to itself, but never twice running. There's none if nothing is left to read.

Publishing
- A draft may name sections that aren't published yet, but can't be published until they are, and it
  has to go after its prerequisites.
- A move's preview lists as needing a catch-up those for whom a part that would have come as `new`
  would come as `catch_up`. A catch-up that they were already waiting for doesn't count.
- A null `written_from` gets 400, and a null `withdraws_catch_ups` counts as left out. A draft shows
  those two fields only if they were sent.
- A correction is attached to every installment that shows an older text of its part, in an item of
  any kind. A correction's catch-up is as old as that correction. Those who haven't had the part
  just get the corrected text, and renaming a section adds nothing to its other parts.
- An installment has one entry for each such part, in the order that they first appear in its items.
  It shows the part's text and its section's title as they are now, and the notes that are newer
  than the oldest text of that part there, oldest first. The list of installments counts them.
