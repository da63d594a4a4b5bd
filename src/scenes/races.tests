// Posting a race's start, crews and finishes, and reading its results.
import tasks
import server/scenarios
import ./club { Club, refusal, with_server }

with scenarios

test "an officer posts a start, a crew and a finish, and mends them" {
  with_server(() => {
    club = Club("olga")
    (ann, boat) = (club.add_sailor("Ann"), club.add_boat("Hansa", "0.8"))
    desk = Club { ..club, organizer: club.add_person("rob", "officer").0 }
    race = desk.add_race("Race 1", day: 1)
    desk.sail(race, boat, [ann], 50m)
    expect desk.get(race.path).text_at("results.0.crew.0.name") == "Ann"
    expect desk.get(race.path).text_at("results.0.finish") == "2027-02-01T12:50:00.000Z"
    expect desk.set_crew(race, boat, ["nobody"]).status() == 400
    expect desk.set_crew(race, "no-boat", [ann]).status() == 404
    expect refusal(club.delete("/sailors/{ann}")) == "409 in_use"
    expect refusal(club.delete("/boats/{boat}")) == "409 in_use"

    finish = "{race.path}/boats/{boat}/finish"
    for bad in [
      "\{}",
      `{"at":"2027-02-01T12:50:00.5Z"}`,
      `{"status":"retired","at":"2027-02-01T12:50:00Z"}`,
    ] {
      expect desk.put(finish, bad).status() == 400
    }

    expect desk.put(finish, `{"at":"2027-02-01T12:49:00Z"}`).status() == 200
    expect refusal(desk.patch(race.path, `{"start":"2027-02-01T13:00:00Z"}`))
      == "409 finish_before_start"
    expect desk.patch(race.path, `{"start":"2027-02-01T07:10:00-05:00"}`).status() == 200
    expect desk.get("/races").text_at("races.0.start") == "2027-02-01T12:10:00.000Z"
    expect desk.delete("{race.path}/boats/{boat}").int_at("results.size") == 0
  })
}

test "when two officers put one sailor in two boats at once, only one succeeds" {
  with_server(() => {
    club = Club("olga")
    (ann, race) = (club.add_sailor("Ann"), club.add_race("Race 1", day: 1))
    fleet = [club.add_boat("Hansa", "1"), club.add_boat("Sonar", "1")]
    desks = [club, Club { ..club, organizer: club.add_person("rob", "officer").0 }]
    statuses = simulate(
      only: [],
      () => tasks.map_index(2, i => desks[i].set_crew(race, fleet[i], [ann]).status()),
    )
    expect statuses.sorted() == [200, 409]
    expect club.get(race.path).int_at("results.size") == 1
  })
}

test "a race shows corrected times, places and points" {
  with_server(() => {
    club = Club("olga")
    race = club.add_race("Race 1", day: 1)
    _ = club.set_crew(race, club.add_boat("Martin", "0.9"), [club.add_sailor("Cy")])
    club.sail(race, club.add_boat("Sonar", "1"), [club.add_sailor("Bo")], 40m)
    club.sail(race, club.add_boat("Hansa", "0.8"), [club.add_sailor("Ann")], 50m)

    shown = club.get(race.path)
    for i in 0..2 {
      expect shown.json_at("results.{i}.corrected_seconds") == "2400.000"
      expect shown.int_at("results.{i}.place") == 1
        and shown.json_at("results.{i}.points") == "1.50"
    }

    expect shown.text_at("results.2.status") == "racing"
      and shown.json_at("results.2.points") == "4.00"
  })
}
