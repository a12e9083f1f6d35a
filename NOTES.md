# Notes

## Open questions about the spec
- **A section has stopping points, but the stretch between two of them is longer than the ride.**
  The spec lets only "a single unbreakable section" run over. We count such a stretch as one, and
  deliver it alone, since the other choices are to cut it where its author didn't permit or to
  leave the learner stuck.
- **How long is "a long absence"?** We take 14 days or more since the last installment, so that
  someone who rides once a week isn't absent.
- **Are installments sent or collected?** Collected: the learner asks for one on the day of a ride.
  That's how the service can tell an absence.

## Rules that must always hold
1. An installment that I've been given never changes. Corrections are attached beside it.
2. I never get a section before the whole of each of its prerequisites.
3. I never get the same thing twice as new.
4. An installment fits my minutes, unless it's one unbreakable stretch that is longer by itself.
5. I miss nothing: whatever is published reaches me, even if it's put behind the place I've reached.
6. As the editor, I see who will need a catch-up and whose finishing date will move before I
   publish, and nobody else can publish.
7. Nobody else reads or moves my installments, and learners don't see drafts.
