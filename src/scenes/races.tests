// Posting a race's start, crews and finishes, and reading its results.
import tasks
import server/scenarios
import ./club { Club, refusal, sign_up, with_server }
import ./regatta { with_one_race }

with scenarios

test "an officer posts a start, a crew and a finish, and mends them" {
  with_server(() => {
    club = Club("olga")
    (ann, boat) = (club.add_sailor("Ann"), club.add_boat("Hansa", "0.8"))
    desk = Club { ..club, organizer: club.add_person("rob", "officer").0 }
    race = desk.add_race("Race 1", day: 1)
    desk.sail(race, boat, [ann], 50m)
    expect desk.get(race.path).text_at("results.0.crew.0.name") == "Ann"
    expect desk.get(race.path).text_at("results.0.finish") == "2027-02-01T12:50:00.000Z"
    expect desk.set_crew(race, boat, ["nobody"]).status() == 400
    expect desk.set_crew(race, "no-boat", [ann]).status() == 404
    expect refusal(club.delete("/sailors/{ann}")) == "409 in_use"
    expect refusal(club.delete("/boats/{boat}")) == "409 in_use"

    finish = "{race.path}/boats/{boat}/finish"
    for bad in [
      "\{}",
      `{"at":"2027-02-01T12:50:00.5Z"}`,
      `{"status":"retired","at":"2027-02-01T12:50:00Z"}`,
    ] {
      expect desk.put(finish, bad).status() == 400
    }

    expect desk.put(finish, `{"at":"2027-02-01T12:49:00Z"}`).status() == 200
    expect refusal(desk.patch(race.path, `{"start":"2027-02-01T13:00:00Z"}`))
      == "409 finish_before_start"
    expect desk.patch(race.path, `{"start":"2027-02-01T07:10:00-05:00"}`).status() == 200
    expect desk.get("/races").text_at("races.0.start") == "2027-02-01T12:10:00.000Z"
    expect desk.delete("{race.path}/boats/{boat}").int_at("results.size") == 0
  })
}

test "when two officers put one sailor in two boats at once, only one succeeds" {
  with_server(() => {
    club = Club("olga")
    (ann, race) = (club.add_sailor("Ann"), club.add_race("Race 1", day: 1))
    fleet = [club.add_boat("Hansa", "1"), club.add_boat("Sonar", "1")]
    desks = [club, Club { ..club, organizer: club.add_person("rob", "officer").0 }]
    statuses = simulate(
      only: [],
      () => tasks.map_index(2, i => desks[i].set_crew(race, fleet[i], [ann]).status()),
    )
    expect statuses.sorted() == [200, 409]
    expect club.get(race.path).int_at("results.size") == 1
  })
}

test "a race shows corrected times, places and points" {
  with_server(() => {
    club = Club("olga")
    race = club.add_race("Race 1", day: 1)
    _ = club.set_crew(race, club.add_boat("Martin", "0.9"), [club.add_sailor("Cy")])
    club.sail(race, club.add_boat("Sonar", "1"), [club.add_sailor("Bo")], 40m)
    club.sail(race, club.add_boat("Hansa", "0.8"), [club.add_sailor("Ann")], 50m)

    shown = club.get(race.path)
    for i in 0..2 {
      expect shown.json_at("results.{i}.corrected_seconds") == "2400.000"
      expect shown.int_at("results.{i}.place") == 1
        and shown.json_at("results.{i}.points") == "1.50"
    }

    expect shown.text_at("results.2.status") == "racing"
      and shown.json_at("results.2.points") == "4.00"
  })
}

test "a crew lists each sailor once, in the order that they joined the series" {
  with_one_race(it => {
    shown =
      it.club.set_crew(it.races[0], it.ids["Hansa"], ["Cy", "Ann", "Cy"].map(name => it.ids[name]))
    expect shown.status() == 200 and shown.int_at("results.0.crew.size") == 2
    expect [0, 1].map(i => shown.text_at("results.0.crew.{i}.name")) == ["Ann", "Cy"]
    expect it.nets() == "Ann 1, Cy 1, Bo 2"
    expect it.standings().standings.map(line => line.rank) == [1, 1, 3]
  })
}

test "a boat is withdrawn only once its penalty is lifted and its redress is taken back" {
  with_one_race(it => {
    entry = it.entry(1, "Hansa")
    posted =
      it.club.post("{entry}/penalties", `{"kind":"points","points":0.5,"is_discardable":true}`)
    it.give_redress(1, "Hansa", `{"kind":"points","points":1}`)
    expect refusal(it.club.delete(entry)) == "409 has_penalty"

    expect it.club.delete("{entry}/penalties/{posted.text_at("results.0.penalties.0.id")}").status()
      == 200
    expect refusal(it.club.delete(entry)) == "409 has_redress"

    expect it.club.delete("{entry}/redress").status() == 200
    shown = it.club.delete(entry)
    expect shown.status() == 200 and shown.int_at("results.size") == 1
    expect shown.text_at("results.0.boat.name") == "Sonar"
    expect shown.json_at("results.0.points") == "1.00"
  })
}

// Each body fits its type, so it's the handler that refuses it. The last item is the status for a
// boat that doesn't exist.
const bad_edits: List<(Text, Text, Text, Int)> = [
  ("PUT", "/redress", `{"kind":"points"}`, 400),
  ("PUT", "/finish", "\{}", 400),
  ("POST", "/penalties", `{"kind":"points","is_discardable":true}`, 400),
  ("PUT", "", `{"crew":["nobody"]}`, 404),
]

test "a bad edit to a race is refused for its caller first, then its race, and then its body" {
  with_one_race(it => {
    (outsider, sailor) = (sign_up("pat"), it.club.add_person("sam", "sailor").0)
    (organizer, series) = (it.club.organizer, it.club.path)
    for (method, part, body, without_boat) in bad_edits {
      path = "{series}{it.entry(1, "Hansa")}{part}"
      statuses =
        [outsider, sailor, organizer].map(caller => caller.call(method, path, body).status())
      expect statuses == [404, 403, 400]

      unknown_race = "{series}/races/unknown/boats/{it.ids["Hansa"]}{part}"
      expect organizer.call(method, unknown_race, body).status() == 404
      unknown_boat = "{series}{it.races[0].path}/boats/unknown{part}"
      expect organizer.call(method, unknown_boat, body).status() == without_boat
    }
  })
}
