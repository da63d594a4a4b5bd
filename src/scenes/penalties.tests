// Posting penalties, and lifting them.
import tasks
import server/scenarios { Reply }
import ./club { Club, with_server }

with scenarios

test "an officer posts a penalty, and lifts it" {
  with_server(() => {
    club = Club("olga")
    (race, boat) = (club.add_race("Race 1", day: 1), club.add_boat("Hansa", "0.8"))
    club.sail(race, boat, [club.add_sailor("Ann")], 50m)
    penalties = "{race.path}/boats/{boat}/penalties"
    for bad in [
      `{"kind":"disqualification"}`,
      `{"kind":"disqualification","points":1,"is_discardable":true}`,
      `{"kind":"points","is_discardable":true}`,
      `{"kind":"points","points":-1,"is_discardable":true}`,
    ] {
      expect club.post(penalties, bad).status() == 400
    }

    posted = club.post(
      penalties,
      `{"kind":"points","points":0.5,"is_discardable":false,"reason":"Rule 10"}`,
    )
    expect posted.json_at("results.0.points") == "1.50"
    expect posted.text_at("results.0.penalties.0.reason") == "Rule 10"
    penalty = "{penalties}/{posted.text_at("results.0.penalties.0.id")}"
    expect club.delete(penalty).json_at("results.0.points") == "1.00"
    expect club.delete(penalty).status() == 404
  })
}

fn penalize(club: Club, entry: Str, i: Int) -> Reply {
  penalty = `{"kind":"points","points":0.25,"is_discardable":false}`
  club.organizer.with_header("idempotency-key", "key-{i}")
    .post("{club.path}{entry}/penalties", penalty)
}

// This runs many times, each with a different crash, power loss or disk fault.
test "whatever fails, an acknowledged penalty is kept and a retry doesn't add it twice" {
  with_server(() => {
    club = Club("olga")
    (race, boat) = (club.add_race("Race 1", day: 1), club.add_boat("Hansa", "0.8"))
    club.sail(race, boat, [club.add_sailor("Ann")], 50m)
    entry = "{race.path}/boats/{boat}"
    replies = simulate(() => tasks.map_index(3, i => penalize(club, entry, i)))
    acknowledged = replies.count(reply => reply.end is :status(200))
    expect club.get(race.path).int_at("results.0.penalties.size") >= acknowledged

    expect tasks.map_index(3, i => penalize(club, entry, i).status()) == [200, 200, 200]
    expect club.get("/standings").json_at("standings.0.net") == "1.75"
  })
}
