// A series' boats, and the changes to their handicaps.
import json { Json }
import time
import server/scenarios { day, kill, start, wait }
import ./club { Club, refusal, with_server }
import ./regatta { with_one_race }

with scenarios

test "a boat can't take another boat's name, but may have its own in capitals, or a sailor's" {
  with_one_race(it => {
    (hansa, sonar) = ("/boats/{it.ids["Hansa"]}", "/boats/{it.ids["Sonar"]}")
    expect refusal(it.club.patch(sonar, `{"name":"HANSA"}`)) == "409 name_taken"
    expect it.club.patch(hansa, `{"name":"HANSA"}`).status() == 200
    expect it.club.patch(sonar, `{"name":"Ann"}`).status() == 200
  })
}

test "a series' 101st boat is refused, with a message that gives the quota" {
  with_server(() => {
    club = Club("olga")
    for i in 0..100 { _ = club.add_boat("Boat {i}", "1") }
    refused = club.post("/boats", `{"name":"One more","handicap":1}`)
    expect refusal(refused) == "409 conflict"
    expect refused.text_at("message") == "A series can have at most 100 boats."
  })
}

test "a handicap changes at once, or on the day that's announced" {
  with_server(() => {
    club = Club("olga")
    boat = club.add_boat("Hansa", "0.625")
    expect refusal(club.post("/boats", `{"name":"hansa","handicap":1}`)) == "409 name_taken"
    for bad in ["0", "-1", "0.6251", "100.001"] {
      expect club.post("/boats/{boat}/handicaps", "\{\"handicap\":{bad}}").status() == 400
    }

    expect club.post("/boats/{boat}/handicaps", `{"handicap":0.65}`).json_at("handicap") == "0.650"
    announced = `{"handicap":0.7,"from":"2027-03-02T00:00:00Z"}`
    expect club.post("/boats/{boat}/handicaps", announced).json_at("handicap") == "0.650"
    wait(day)
    expect club.patch("/boats/{boat}", `{"name":"Liberty"}`).json_at("handicap") == "0.700"
    expect club.delete("/boats/{boat}").status() == 204
    expect club.get("/boats").int_at("boats.size") == 0
  })
}

test "a handicap change reaches planned races and no sailed one, even if it's posted late" {
  with_server(() => {
    club = Club("olga")
    (ann, boat) = (club.add_sailor("Ann"), club.add_boat("Hansa", "0.8"))
    (sailed, planned) = (club.add_race("Race 1", day: 1), club.add_race("Race 3", day: 40))
    club.sail(sailed, boat, [ann], 50m)
    _ = club.set_crew(planned, boat, [ann])
    as_sailed = club.get(sailed.path).body

    backdated = `{"handicap":0.9,"from":"2027-01-01T00:00:00Z"}`
    expect refusal(club.post("/boats/{boat}/handicaps", backdated)) == "409 already_sailed"
    expect club.post("/boats/{boat}/handicaps", `{"handicap":0.9}`).status() == 201
    expect club.get(sailed.path).body == as_sailed
    expect club.get(planned.path).json_at("results.0.handicap") == "0.900"

    // Entering the boat afresh doesn't pick up the new handicap either.
    _ = club.delete("{sailed.path}/boats/{boat}")
    club.sail(sailed, boat, [ann], 50m)
    expect club.get(sailed.path).body == as_sailed

    posted_late = club.add_race("Race 2", day: 20)
    expect club.set_crew(posted_late, boat, [ann]).json_at("results.0.handicap") == "0.800"
  })
}

data ShownChange is Json { is_overridden: Bool }

fn overrides(club: Club) -> List<Bool> {
  changes = json.decode<List<ShownChange>>(club.get("/boats").json_at("boats.0.changes"))
  changes.map(change => change.is_overridden)
}

fn announce(club: Club, boat: Str, handicap: Str, date: Str) {
  change = "\{\"handicap\":{handicap},\"from\":\"{date}T00:00:00Z\"}"
  expect club.post("/boats/{boat}/handicaps", change).status() == 201
}

test "a handicap change that's been overridden says so" {
  with_server(() => {
    club = Club("olga")
    boat = club.add_boat("Hansa", "1")
    announce(club, boat, "1.2", "2026-07-01")
    announce(club, boat, "1.1", "2026-06-01")
    expect overrides(club) == [true, false]

    announce(club, boat, "1.3", "2026-08-01")
    announce(club, boat, "1.4", "2026-08-01")
    kill()
    start([])
    expect overrides(club) == [true, false, true, false]
    for (date, handicap) in [("2026-07-10", "1.100"), ("2026-08-10", "1.400")] {
      race = club.add_race_at("Race 1", time.parse("{date}T14:00:00Z") else panic("that's a time"))
      expect club.set_crew(race, boat, []).json_at("results.0.handicap") == handicap
    }
  })
}
