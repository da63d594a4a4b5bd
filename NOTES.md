# Notes

## Open questions about the spec
- **May a tiebreak number a race whose name is its own, but imitates another's with its number?** If
  the second race is "Race 1" and the third is named "Race 1 (number 2 in the standings)", the third's
  bare name would point to the second. Its ticket says that such an explanation stays as it is, but
  that would break rule 15. So the program adds "(number 3 in the standings)".

SPEC.md is a brief. Where it's silent, the program follows Appendix A of the Racing Rules of Sailing.
The owner has decided these:
- **Corrected time is time on time, and isn't rounded.** It's elapsed time times the boat's factor. A
  Portsmouth number N is the factor 1000 / N.
- **A mistyped handicap isn't mended for a sailed race.** The way round is to register the boat again
  and enter that one in the race.
- **A penalty that isn't discardable scores nothing in a race that doesn't count,** as when the race
  is abandoned or its only finisher is then marked `retired`. **It also leaves a sailor who's taken
  out of the crew,** who can then be excused.
- **An organizer adds people without asking them.** So a stranger can fill their list of series, make
  them the only organizer of one, which they have to delete before they can delete their account, or
  add and remove them so that their repeated writes get 409.
- **Standings aren't public.** They show who was excused, which may hint at someone's health, so only
  the people whom an organizer adds can read them. No reason for an absence is stored.
- **Anyone may sign up and create series,** though one account can then fill the service's memory.
- **A disqualification in a race with `average` redress goes into its crew's other redress averages
  if it helps them,** as any such race does. It still scores in full, and goes into the average for an
  excused absence.
- **`average` redress moves with later races under `all_races`,** though they may have newer
  handicaps. Rules 4 and 8 are about a race's own times, places and points, which redress never alters.
- **`added_points` stops at what an unexcused absence costs,** and the status stays `excused`.
- **A boat that takes no place is scored by its own race, however small.** So a disqualification in a
  small race can cost less than an excused absence.
- **A race can't be deleted,** only abandoned. One that's posted by mistake counts toward the 200.

## What must always hold
1. My points follow me, whichever boat I sailed and whoever sailed with me.
2. A better corrected time always earns better points before penalties and redress, and equal times
   split their places exactly.
3. Only my worst results are dropped, and never one with a penalty that's marked not discardable.
4. A later handicap change never alters a race that I've already sailed. A race that's rescheduled
   is taken not to have been sailed, even if it has results on paper.
5. An excused absence earns my average plus `added_points`, but never costs me more than staying away
   unexcused.
6. Fewer points always rank higher, and every tie is explained.
7. Only the series' own people can read it, and only its organizers and officers can change it.
8. Once a boat has had a finish time in a race, no handicap change that's posted afterwards alters
   that race, whatever requests come before or after it.
9. No move leaves a race starting 12 hours or more after its start as sailed, under a handicap that
   was no longer in force by then.
10. Giving, changing or taking back a boat's redress changes no score of anyone outside its crew.
11. Giving redress to a boat that has none in that race never makes my net worse than it was. So it's
    never worse than it would be if the series had no redress at all.
12. With `added_points` at 0, every score and rank is as it was before there was such a setting.
13. `added_points` never changes my points in a race that I sailed, with or without redress.
14. No account is deleted without its password.
15. A tiebreak that names a race identifies just one of the standings' races.

## Other rules that a user would notice
- A race is sailed once its start has passed, or if it's settled (README.md, "Moving a race"). A
  handicap change whose `from` isn't after every sailed race's start, both as it was sailed and as
  it's been corrected, gets 409. So to enter a past season, post races and changes in order.
- A boat's first handicap covers all earlier races.
- A finish has to be after the start, and at most five minutes ahead of the server's clock. No result
  can be posted before the start.
- A penalty or redress isn't a result, so it doesn't settle a race. Nor does abandoning it.
- A handicap that changed and then changed back doesn't stop a settled race from being moved. A move
  that's refused for several reasons gets `finish_before_start`, then `in_the_future`, and then
  `handicaps_changed`.
- A race that an earlier release stored is settled by the results that it holds, and not by a finish
  that was undone back then. One that it left under old handicaps keeps them, until it's rescheduled.
  Sending the start that a race already has isn't a move.
- A race that doesn't count scores nothing, and nor do its redress and penalties, even those that
  aren't discardable.
- Races are in order of start, and then of posting.
- A penalty falls on the boat's whole crew. A boat that has one can't be withdrawn until it's lifted.
  It may be posted before the start, and stays if the race is postponed.
- Redress may also be posted before the start, and stays if the race is postponed. Withdrawing a boat
  that has both a penalty and redress gets `has_penalty`.
- A redress is shown with no `reason` if none was posted. A null in its body gets 400.
- `average` redress is rounded before the boat's penalty points are added.
- A boat may have no listed crew, as when guests sail it or crews are being swapped. It still takes
  a place.
- A sailor who was in a crew has sailed that race, even if the boat didn't start or finish.
- Officers and organizers excuse sailors. An excuse has to be withdrawn before its sailor joins a crew.
- A sailor who joins late is absent from the earlier races, unless they're excused from them.
- Under `max_averaged`, the absences with the best averages earn them, and then the earliest. The
  averages are compared without `added_points`.
- `added_points` is shown with two decimal places. Like a handicap, it may be posted in quotes.
- Of equally bad results, the earliest is dropped. An absence or an average can be dropped too.
  `discards_after` has to rise, from 2 up, so that a race is always kept.
- Two sailors, or two boats, can't share a name in any mix of cases, though names that differ only
  in inner spaces or invisible characters count as different. Neither can be deleted while a race
  names them.
- A name or a time that an earlier release stored reads as it did, even if it would now get 400, and
  blocks no other edit. Sending it back gets 400 like any other, so a patch has to leave it out.
- Anyone may leave a series, but its only organizer can't leave, step down or delete their account.
- Deleting an account with a wrong or missing password gets 403 `bad_password`, however new the
  session is. After five wrong ones it can be tried once in 30 seconds, and sooner may get 429.
- Quotas: 100 series created by an account; 1,000 people, 500 sailors, 100 boats and 200 races in a
  series; 500 changes to a handicap; 10 penalties for a boat in a race; 200 bytes in a name or reason.
  A handicap is 0.001 to 100, and a penalty is 0.01 to 1,000 points.
