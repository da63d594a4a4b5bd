# Notes

## What must always hold
1. My points follow me, whichever boat I sailed and whoever sailed with me.
2. A better corrected time always earns better points before penalties and redress, and equal times
   split their places exactly.
3. Only my worst results are dropped, and never one with a penalty that's marked not discardable.
4. A later handicap change never alters the times, places or points of a race that I've already
   sailed. Once a boat has had a finish time in it, that holds whatever requests come before or after
   the change. A race that's rescheduled is taken not to have been sailed, even if it has results on
   paper.
5. No move leaves a race starting 12 hours or more after its start as sailed, under a handicap that
   was no longer in force by then.
6. An excused absence earns my average plus `added_points`, but never costs me more than staying away
   unexcused. `added_points` never changes my points in a race that I sailed, with or without redress.
7. Giving, changing or taking back a boat's redress changes no score of anyone outside its crew.
8. Giving redress to a boat that has none in that race never makes my net worse than it was. So it's
   never worse than it would be if the series had no redress at all.
9. Fewer points always rank higher, and every tie is explained. An explanation that names a race
   identifies just one of the standings' races.
10. Only the series' own people can read it, and only its organizers and officers can change it. Even
    the standings aren't public, since they show who was excused, which may hint at someone's health.
11. No account is deleted without its password.

## Other rules that a user would notice
These are the ones that neither SPEC.md nor README.md gives. Where all three are silent, the program
follows Appendix A of the Racing Rules of Sailing.

**Handicaps**
- A corrected time isn't rounded. A Portsmouth number N is the handicap 1000 / N.
- A boat's first handicap covers all earlier races.
- A race is sailed once its start has passed, or if it's settled. A handicap change whose `from` isn't
  after every sailed race's start, both as it was sailed and as it's been corrected, gets 409. So to
  enter a past season, post races and changes in order.
- A mistyped handicap can't be mended for a sailed race. The way round is to register the boat again
  and enter that one in the race.

**Races**
- Races are in order of start, and then of posting.
- A race can't be deleted, only abandoned, and abandoning it doesn't settle it. One that's posted by
  mistake counts toward the quota.
- A finish has to be after the start, and at most five minutes ahead of the server's clock. No result
  can be posted before the start.
- Sending the start that a race already has isn't a move. A handicap that changed and then changed
  back doesn't stop a settled race from being moved. A move that's refused for several reasons gets
  `finish_before_start`, then `in_the_future`, and then `handicaps_changed`.
- A boat may have no listed crew, as when guests sail it or crews are being swapped. It still takes
  a place.
- A sailor who was in a crew has sailed that race, even if the boat didn't start or finish.

**Penalties and redress**
- A penalty or redress may be posted before the start. Neither settles a race, and both stay if it's
  postponed.
- Both go to whoever is in the boat's crew, and score nothing in a race that doesn't count, as when
  it's abandoned or its only finisher is then marked `retired`. That goes even for a penalty that
  isn't discardable, so a sailor who's taken out of the crew sheds it, and can then be excused.
- A boat that has a penalty can't be withdrawn until it's lifted. That gets 409 `has_penalty`, even if
  the boat has redress too.
- A disqualification is scored by its own race, however small, so it can cost less than an excused
  absence.
- `average` redress is rounded before the boat's penalty points are added. Under `all_races` it moves
  with later races, though they may have newer handicaps. That doesn't break rule 4, since the race's
  own results stay as sailed.
- A `reason` is free text, and may hold control characters. If none is posted, a penalty shows `""`,
  and a redress shows no `reason`.
- A null in a redress's body gets 400. A penalty's `points` or a finish's `at` may be null where it
  could be left out.

**Absences and discards**
- An excuse has to be withdrawn before its sailor joins a crew. No reason for an absence is stored.
- A sailor who joins late is absent from the earlier races, unless they're excused from them.
- Of absences whose averages are equal, the earliest earn them under `max_averaged`.
- `added_points` is shown with two decimal places. Like a handicap, it may be posted in quotes.
- Of equally bad results, the earliest is dropped. An absence or an average can be dropped too.
  `discards_after` has to rise, from 2 up, so that a race is always kept.

**Names and explanations**
- Two sailors, or two boats, can't share a name in any mix of cases. Names count as different if they
  differ in inner spaces or invisible characters, and so do Turkish "Işık" and "IŞIK". A sailor or a
  boat can't be deleted while a race names them.
- A race whose name imitates another's with its number, as "Race 1 (number 2 in the standings)" may,
  gets its own number in an explanation.
- An explanation of redress writes a thousand as 1,000, and one of a tiebreak writes it as 1000.

**People and accounts**
- An organizer adds people without asking them. So a stranger can fill their list of series, make
  them the only organizer of one, or add and remove them so that their repeated writes get 409.
- Anyone may leave a series, but its only organizer can't leave, step down or delete their account
  until they've appointed another or deleted the series.
- Deleting an account with a wrong or missing password gets 403 `bad_password`, however new the
  session is. After five wrong ones it can be tried once in 30 seconds, and sooner may get 429.

**Data from earlier releases**
- A race that one stored is settled by the results that it holds, and not by a finish that was undone
  back then. If it was left under old handicaps, it keeps them until it's rescheduled.
- A name or a time that one stored reads as it did, even if it would now get 400, and blocks no other
  edit. Sending it back gets 400 like any other, so a patch has to leave it out.

**Quotas**
- An account can have created 100 series. A series can have 1,000 people, 500 sailors, 100 boats and
  200 races. A handicap can change 500 times, and a boat can have 10 penalties in a race.
- A name or a reason has at most 200 bytes. A handicap is 0.001 to 100, and a penalty is 0.01 to 1,000
  points.
