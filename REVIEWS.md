# Reviews

## 2027-01-07, at 540430a
**No bug found.** All of this was tried on the built server:
- 500 random seasons of up to 260 edits each, against a new model in exact fractions. They had ties,
  penalties, each kind of redress, moves, handicap changes and every setting. All scores, ranks,
  refusals and tiebreaks agreed, as did the scores that the explanations arrive at.
- The edges of `added_points`, nulls, odd names, leap seconds, the years 0 and 9999, and 120 races
  that share three starts.
- A series' routes as a stranger, as a sailor, and with its ids under another series. An officer
  editing the series, a removed officer, and a deleted account whose name is taken again.
- Repeats and writes at once, eight kills while busy (none of 1,876 acknowledged writes was lost), two
  servers on one folder, a linked folder, a data file cut short, and an upgrade from f59c6b2.
- 500 sailors, 100 boats and 200 races, with redress and ten penalties on every boat in every race.
  The standings took 0.6 s, and 3.2 s at worst with 20 readers at once.

### For the owner to decide
1. **More redress can leave a sailor worse off.** With three boats and no discards, Ann scores 1, 3
   and 3. `average` redress in race 3 makes her net 6. Giving it in race 1 too makes it 7, since her
   win leaves the average. Rule 11 still holds, as it compares only with no redress at all. Nothing
   warns the officer. Should a race stay in the average if its own redress didn't help?
2. **A disqualification in a small race can cost less than an excused absence.** Flo is last of six
   boats in race 1, and is excused from race 2, which has two boats. She scores 6 there, while a boat
   that's disqualified from it scores 3. That follows README.md. Should a boat that takes no place
   be scored by the series' largest race, as an absence is?
3. **`added_points` stops at what an unexcused absence costs,** which is the open question in
   NOTES.md. In the ticket's series with `added_points` 2, Cy scores 4 in race 4, where the ticket's
   words give 4.3. That ties Cy with Di on 11 and wins the tiebreak, so it decides third place.
4. **Standings can look final while a race is half entered.** If an officer posts each boat's crew and
   finish in turn, `is_provisional` is false after each finish, and the sailors who aren't entered
   yet score as absent.
5. **A copy of the data that's cut short can open without its latest writes.** After a kill, halving
   the data file left 187 of 300 sailors, and the log reported only 27 torn bytes. After a clean
   stop, the same cut is refused. That's how Stet's store works (`stet doc wal.open`), but README.md
   doesn't say how to take a backup.
6. **Two inputs are accepted that the rules seem to refuse.** "Işık" and "IŞIK" can both be sailors,
   since Turkish's dotless i isn't matched across cases. `added_points` may be `"1"`, in quotes.

These gaps are decided already, and behave as NOTES.md says: a race with results on paper takes new
handicaps when it's rescheduled, a sailor who's taken out of a crew sheds its penalty and can be
excused, and a stranger can make someone a series' only organizer.

## 2027-01-07, at bb2ac00
**No bug found.** This looked where the review above didn't, on the built server:
- 2,000 odd bodies, across every field of the routes that edit a series: nulls, wrong types, huge
  numbers, control characters and odd times. None got a 5xx, no refusal changed anything, and all
  229 that were accepted read the same after a kill and after a clean stop.
- A race in real time, with handicap changes posted every 20 ms as its start passed, and finishes on
  each side of the five minutes that are allowed.
- Repeats after a kill, from a new session, after a demotion, and with another body or path. 20,000
  keys with 126 KB replies from one account, in 300 MB of memory, held up nobody else.
- Logging out and then a kill. Two organizers deleting their accounts at once, and an account that's
  deleted while it's being made an organizer. The series always kept one.
- A data file that can't grow. Writes got 507, reads went on, and nothing acknowledged was lost.
- Random seasons that were begun on four older releases (7601f7b, 49d9a6e, 4a2213e and 046c530), and
  upgraded both a release at a time and, from three of them, directly. The only changes were in two
  races that had been corrected to before a handicap change, which c7246cb rescored on purpose.
- The largest series with all 500 sailors excused from 199 races, whose standings took 0.2 s. With
  redress and ten penalties everywhere, the writes that read every race, and deleting the series,
  each took under 0.4 s. With 60 readers of its standings at once, all got 200, the slowest in 12 s.

### For the owner to decide
The six points above are still open. These are new:
1. **A password can't be changed or reset.** If a series' only organizer forgets theirs, then once
   their sessions end nobody can change its sailors, boats, settings or people, or delete it. If one
   leaks, the only cure is a new account. README.md doesn't advise having a second organizer.
2. **A wrong password deletes an account, for ten minutes after logging in.** `DELETE /me` with
   `{"password": "wrong wrong wrong"}` got 204 from a new session, and 403 from an older one. The
   code means to need no password then, but neither README.md nor NOTES.md says so. Should one that's
   sent be checked anyway?
3. **A tiebreak can name a race that a sailor can't pick out.** Races may share a name. With a "Race 1"
   on June 6 and another on June 13, the explanation ends "the latest race in which their scores
   differ, Race 1: 1 against 2", and the standings give neither date. Should they?
4. **A handicap change that's been overridden still looks due.** Post 1.2 from July 1, and then 1.1
   from June 1. A race on July 10 has 1.1, as NOTES.md says, but the boat's `changes` list both with
   no mark, and nothing tells the organizer that July's is canceled.
5. **A race that's posted by mistake uses up one of the 200 for good.** After an officer posted 198
   empty ones in a series that had two, its organizer got 409 for a new race. They can be renamed and
   rescheduled, but not removed. Should a race that nobody was ever entered in be deletable?
