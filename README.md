# Adaptive Sailing Series Standings

This is an HTTP service that turns finish times into season standings. It's for a sailing program
that races mixed boats, and whose sailors swap boats and crews to get the seating and controls that
they need. So points follow the sailor, whichever boat they were in.

Race officers post starts, crews, finishes, penalties and redress. The service corrects each time by
the boat's handicap, awards points by place, drops each sailor's worst results, gives an excused
absence the sailor's average, and explains every tiebreak.

## Running it

Build the service and start it:

    stet build
    tmp/main

It listens on `HOST` and `PORT` (127.0.0.1:8080), and keeps its data in the folder `DATA` (data).

Then run this in another terminal, with curl and jq installed. It signs up an organizer, posts two
races in which Ann and Bo swap boats, excuses Cy from the second, and prints the standings.

```sh
api=127.0.0.1:8080
token=$(curl -s $api/join --json '{"name": "olga", "password": "a long password"}' | jq -r .token)
call() { curl -s -X "$1" "$api$2" -H "Authorization: Bearer $token" --json "$3"; }
add() { call POST "$1" "$2" | jq -r .id; }

series=/series/$(add /series '{"name": "Summer Series"}')
ann=$(add $series/sailors '{"name": "Ann"}')
bo=$(add $series/sailors '{"name": "Bo"}')
cy=$(add $series/sailors '{"name": "Cy"}')
hansa=$(add $series/boats '{"name": "Hansa", "handicap": 0.8}')
sonar=$(add $series/boats '{"name": "Sonar", "handicap": 1}')

race=$series/races/$(add $series/races '{"name": "Race 1", "start": "2026-06-06T14:00:00Z"}')
call PUT $race/boats/$hansa "{\"crew\": [\"$ann\"]}" > /dev/null
call PUT $race/boats/$sonar "{\"crew\": [\"$bo\", \"$cy\"]}" > /dev/null
call PUT $race/boats/$sonar/finish '{"at": "2026-06-06T14:40:00Z"}' > /dev/null
call PUT $race/boats/$hansa/finish '{"at": "2026-06-06T14:48:00Z"}' > /dev/null

race=$series/races/$(add $series/races '{"name": "Race 2", "start": "2026-06-13T14:00:00Z"}')
call PUT $race/boats/$hansa "{\"crew\": [\"$bo\"]}" > /dev/null
call PUT $race/boats/$sonar "{\"crew\": [\"$ann\"]}" > /dev/null
call PUT $race/excused/$cy > /dev/null
call PUT $race/boats/$sonar/finish '{"at": "2026-06-13T14:40:00Z"}' > /dev/null
call PUT $race/boats/$hansa/finish '{"at": "2026-06-13T14:49:00Z"}' > /dev/null

call GET $series/standings | jq -r '
  (.standings[] | "\(.rank). \(.sailor.name): \(.net + 0) points from \([.scores[].points + 0])"),
  .tiebreaks[].explanation'
```

The Hansa finishes last on the water both times, but wins on corrected time. Cy's excused absence
earns Cy's average, which is 2. So it prints:

    1. Bo: 3 points from [2,1]
    2. Ann: 3 points from [1,2]
    3. Cy: 4 points from [2,2]
    Bo and Ann are tied on 3 points. Their best results are the same too. Bo is ahead on the latest race in which their scores differ, Race 2: 1 against 2.

An account's name can be taken only once, so to run it again, change `/join` to `/login`.

## Limits to plan for

- **One account can fill the service's memory.** Anyone who can reach it may sign up and create
  series, and the quotas let each account store about 8 GB, all of it held in memory. Once that's
  full, nobody can post a result. So control who can reach it, or watch its memory.
- **A password can't be changed or reset.** Give each series a second organizer, so that it can still
  be managed if one forgets theirs.
- **`is_provisional` knows only the boats that are entered.** Enter all of a race's boats before its
  first finish, or the standings can look final while those crews score as absent.
- **A copy of the data that's made while the service runs may lack its latest writes,** and still open.
  Stop the service before copying its data.

## Routes

Whoever creates a series is its first **organizer**, and adds other accounts as organizers, race
**officers** or **sailors**. All of them can read the whole series. Officers also change its races,
and organizers change anything. The sailors who are scored are a separate list, and need no account.

| Route | Body, with `?` on optional fields |
|-|-|
| `POST /join`, `POST /login` | `name`, `password`. The reply has the bearer `token` |
| `POST /logout`, `DELETE /me`, `GET /healthz` | `password`, to delete an account |
| `GET`, `POST /series` | `name`, `scoring?` |
| `GET`, `PATCH`, `DELETE /series/ID` | `name?`, `scoring?` |
| **Under /series/ID** | |
| `GET /standings` | |
| `GET`, `POST /people`; `DELETE /people/ID` | An account's `name`, and `role`: `organizer`, `officer` or `sailor` |
| `GET`, `POST /sailors`; `PATCH`, `DELETE /sailors/ID` | `name` |
| `GET`, `POST /boats`; `PATCH`, `DELETE /boats/ID` | `name`, and `handicap` for a new boat |
| `POST /boats/ID/handicaps` | `handicap`, `from?` (now, if left out) |
| `GET`, `POST /races` | `name`, `start` |
| `GET`, `PATCH /races/ID` | `name?`, `start?`, `is_abandoned?` |
| **Under /series/ID/races/ID** | Each replies with the race's results |
| `PUT`, `DELETE /boats/BOAT` | `crew`, a list of sailors' ids |
| `PUT /boats/BOAT/finish` | `at`, or else `status`: `did_not_start`, `did_not_finish`, `retired`, or `racing` to undo |
| `POST /boats/BOAT/penalties`; `DELETE …/penalties/ID` | `kind`: `disqualification`, or `points` with `points`; `is_discardable`; `reason?` |
| `PUT`, `DELETE /boats/BOAT/redress` | `kind`: `points` with `points`, `time` with `seconds`, or `average`; `reason?` |
| `PUT`, `DELETE /excused/SAILOR` | |

Times are RFC 3339, in the years 0000 to 9999 in UTC, and starts and finishes are whole seconds. The
name of a series, sailor, boat or race can't have a control character, a line break or a change of
direction: U+0000 to U+001F, U+007F to U+009F, U+2028 to U+202E, or U+2066 to U+2069. A request that
breaks one of these rules gets 400.

An error is `{"error", "message"}`. A write that repeats an `idempotency-key` header within a day is
done only once. It gets the first reply, or else 409 `already_done`, as when the caller has since lost
their place in any series.

## Scoring

- **Corrected time** is elapsed time times the handicap that the boat had at the race's start. A
  handicap has up to three decimal places, and a faster boat has a larger one.
- **A handicap change** is overridden by one that's posted after it with the same or an earlier `from`.
  A boat lists its `changes` in the order that they were posted, each with `is_overridden`.
- **Points** are the boat's place, and go to each of its crew. The fewest win. Boats with equal
  corrected times split their places, so two that tie for first get 1.5 each.
- **A boat that doesn't finish, or is disqualified,** scores one more than the boats in that race,
  and those behind it move up. Penalty points are added to a boat's own score, up to that figure.
- **An absence** scores one more than the boats in the series' largest race that counts.
- **A race counts** from its first finish, unless it's abandoned. Until each boat has a result, the
  standings say `is_provisional`, and a boat that's still `racing` scores as if it didn't finish.
- **Ties** go to the better scores, compared from best to worst without the dropped ones, and then to
  the latest race in which the scores differ, dropped or not. Otherwise the rank is shared.
  `tiebreaks` has an explanation for each two tied neighbors.
- **Races may share a name.** Each of the standings' `races` has its `id`, `name` and `start`. If another
  of them has the same name, in any mix of cases, an explanation adds the race's position in that
  list, from 1: "Race 1 (number 2 in the standings)".

A series' `scoring` has these settings. A change applies to the whole season.

| Setting | Default | Meaning |
|-|-|-|
| `discards_after` | `[4, 8]` | Each sailor drops one more result at each of these numbers of races |
| **In `excused_absences`** | | |
| `average_of` | `all_races` | Or `earlier_races`. The average includes penalties, redress and dropped results |
| `includes_unexcused` | `false` | Whether unexcused absences go into the average |
| `min_races_sailed` | `1` | With fewer of those races sailed, it scores as an absence (`excused_too_few_races`) |
| `max_averaged` | `null` | How many absences may earn the average. The rest score as absences (`excused_over_limit`) |
| `round_to` | `tenth` | Or `hundredth` or `whole`. A half rounds up |
| `added_points` | `0` | From 0 to 10, with up to two decimal places. It's added to the rounded average, and the sum isn't rounded again |

**An excused absence never costs more than an unexcused one,** so `added_points` stops at that figure,
and the status is still `excused`. It has no part in which absences earn the average, and isn't added
to `average` redress.

## Redress

An officer can give redress to a boat that lost a race unfairly. A boat has at most one in a race, so
a second replaces the first, and it can't be withdrawn while it has one: 409 `has_redress`. Redress
isn't a result. It may be given before the start, and doesn't settle a race or make it count.

| `kind` | What it's worth to each of the crew |
|-|-|
| `points` | `points`, from 1 to 1,000, with up to two decimal places |
| `time` | The place points for finishing `seconds` sooner (1 to 86,400), against the other boats' real times. Nothing, unless the boat finished with a longer elapsed time than that |
| `average` | Their own average of the races that they sailed, under `average_of` and `round_to`. It includes penalties, dropped results and the other two kinds. It leaves out absences and the race itself. Nothing, if that leaves no race |

- An average begins with the races in which the sailor's boat has no `average` redress. Their other
  races that have it are then taken at their scores as sailed, best first, even a disqualification.
  Each is added while it's lower than the unrounded average so far, or there's no race so far.
- The boat's penalty points are added, and each sailor gets that or their score as sailed, whichever
  is better. Redress does nothing while the boat is disqualified.
- No other boat moves, so two may both score 1.
- Discards, totals, tiebreaks and the averages for excused absences use the scores after redress. The
  race still counts as sailed, and uses up none of `max_averaged`.
- A race's results stay as sailed, and show the `redress` that was posted. In the standings, a score
  that it improved has its new `points`, its `status` as sailed, and a `redress` with `kind`,
  `points_as_sailed` and an `explanation`.

## Moving a race

A race is **settled** while any boat in it has a result, and for good once any boat has had a finish
time in it, even one that's since been undone or withdrawn. Its **start as sailed** is the start that
it was posted with, or last rescheduled to. The 12 hours are measured from that, so small moves add up.

| The new start is | If the race isn't settled | If it's settled |
|-|-|-|
| In the future | Rescheduled | 409 `in_the_future` |
| 12 hours or more later | Rescheduled | 409 `handicaps_changed` if any boat of the series has a different handicap by then, and otherwise corrected |
| 12 hours or more earlier | Rescheduled | Corrected |
| Any other | Corrected, or rescheduled if its start hadn't passed | Corrected |

- A race that's **rescheduled** is as if it had been posted with the new start. It takes that start's
  handicaps, and its old start no longer holds back a handicap change.
- A start that's **corrected** never brings in a later handicap. If it's moved to before a change,
  that change no longer applies.
- No start can be moved up to or past a finish: 409 `finish_before_start`.
- After `handicaps_changed`, abandon the race and post it again. A refused request changes nothing.

**The service can't know of results that are still on paper.** It treats such a race as not settled,
so rescheduling it can change its handicaps.

## What's proved, and what's only tested

A test tries some examples, while a proof covers every possible season. These are proved:
- The boats that finish and aren't disqualified are placed by their corrected times, and those that
  tie split the points for their places exactly.
- A sailor's worst results are dropped, but never one with a penalty that's marked not discardable.
- An excused absence never costs more than an unexcused one.
- Fewer points rank higher, and a tie is settled by the rules under "Scoring".
- Once a boat has finished a race, no handicap change that's posted afterwards alters that race.
- Only a series' own people can read its races, and only officers and organizers can change them.

It's only tested that the service stores just what you posted, that its replies and explanations are
written out correctly, and that your results survive a crash.

### What's proved, in full

**A race**
- The boats that finished and aren't disqualified are placed by their exact corrected times. Any other
  boat scores one more than the boats in the race.
- Penalty points are added to a boat's own score, up to that figure, and move no other boat.
- A better time earns better points before penalties and redress, tied boats split their places
  exactly, and ties make and lose no points.
- No race is scored under a handicap that took effect after its start.
- A handicap change that isn't overridden takes effect at its `from`, and one that is alters no race.
  That a boat's `changes` show which is which is only tested.
- A new start reschedules the race, corrects it or is refused, as "Moving a race" says. Which error a
  refusal gets, and that the request's other changes aren't saved, are only tested.
- Nobody is in two boats, or both aboard and excused, in one race.

**A sailor's season**
- A sailor gets their boat's status, and its points unless its redress improves on them. An unexcused
  absence costs one more than the boats in the largest race that counts. No race, excused or sailed,
  costs more than that.
- An excused absence earns the rounded average of the sailor's own scores after redress, if they've
  sailed enough races. If more absences qualify than `max_averaged` allows, just that many earn it,
  and those are the ones with the best averages. Any other costs the same as an unexcused absence.
- An absence that earns the average scores it plus `added_points`, up to what an unexcused absence
  costs. With `added_points` at 0, it scores just the average.
- `added_points` changes no score in a race that the sailor sailed, with or without redress. It may
  change which scores are dropped.
- A result with a penalty that isn't discardable is never dropped. That holds while the race counts
  and the sailor is in that boat's crew, since otherwise the penalty doesn't score for them at all.
- Of the other results the worst are dropped, as many as are due. The total is the sum of all the
  scores, and the net is the sum of those that are kept.

**Redress**
- Each kind is worth what "Redress" says above, plus the boat's penalty points. A sailor gets
  the better of that and their score as sailed, unless the boat is disqualified.
- Each score that redress improved shows its kind and the points as sailed, and no other score does.
- Giving, changing or taking back a boat's redress changes no score of anyone outside its crew.
- Giving redress to a boat that has none in that race makes no sailor's net worse than it was, under
  any settings. So no net is worse than it would be with no redress at all. Replacing a boat's redress
  can make one worse, since the new one may be worth less.
- Those last two proofs assume that redress doesn't change which races count, or their order. That's
  only tested.

**The standings**
- They have just the races that count, in order of start, and each sailor once, with the scores, total
  and net that are described above.
- Fewer points rank higher. A tie goes to the better sailor by the first rule that separates the two,
  and a rank is shared only by sailors with the same score in every race. Each two tied neighbors get
  one tiebreak, with their ids and that rule. Its sentences, and that they pick out just one race, are
  only tested.

**Every route**
- Once a race has started or is settled, no edit to a boat alters its handicap in that race. No edit
  to the race gives it a handicap that took effect after its start as sailed, and it can be deleted
  only with its series. But a race that isn't settled can be rescheduled, as if it were posted anew.
- A race that has had a finish time stays settled, and keeps its start as sailed. So no handicap change
  that's posted afterwards alters it, whatever is done to it in between.
- If a race is moved to 12 hours or more after its start as sailed, each boat has the handicap that's
  in force at the new start. A race that an earlier release moved may still have older ones.
- Only someone whose role allows it can change a series. Whatever is stored for a series belongs to
  that series alone, and it always has an organizer.
- No account is deleted unless the same request has passed the check of its password.
- A series' name, settings, sailors, boats and races can be read only by its own people. The check
  that turns away any other reader gives the same refusal whether or not the series exists.

### Where the proofs stop

The proofs don't show that a request succeeds, since it could still fail or run out of time or
memory. They trust Stet's libraries, such as its store and its sign-in. The proofs about scoring
begin at a series' stored races, boats, sailors and settings, and end at the standings, just before
they're written as JSON.

Every change is also checked as it's made. The service checks that a race's boats and sailors exist,
and that the quotas on series, people, sailors, boats and races are kept. It checks the rules under
"Every route" too, apart from the last two.

### What's only tested

Tests cover these, and no proof does:
- That the routes accept what they should, store what was posted and score it under the series' own
  settings, and all of their JSON, including a race's results.
- Which names and times are refused, and that those from an earlier release still open.
- The words of each explanation, `is_provisional`, and the order of races that start together and of
  sailors who share a rank.
- That being excused never makes a whole season worse, and that a penalty never helps its own boat in
  a race or costs another.
- That a boat with redress can't be withdrawn, and that redress outlasts other corrections.
- That an outsider can't list a series' people, or learn anything of it from any other reply. That
  includes the stored reply to a repeated write, which the proofs don't see.
- That acknowledged writes survive crashes and simulated disk faults. A data file that's cut short
  after a crash may still open, without its latest writes.

Generated seasons are posted to the server and then corrected in any order, and after each correction
the results and standings are compared with a plain model. slow/largest.sh fills a series to its limits,
with penalties in one race and redress on every boat in every race. Tests check that the standings fit
in memory with both in every race.
