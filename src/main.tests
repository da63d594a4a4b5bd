// Searches of all the routes at once, for a leak or a broken rule. scenes/ has the tests of each.
import server/access_test { Customer }
import server/request_search
import server/scenarios { anonymous }
import server/two_worlds
import ./scenes/club { Club, leave, sign_up, with_server }

fn set_up_customer(name: Str) -> Customer {
  club = Club(name)
  (officer, _) = club.add_person("{name}-officer", "officer")
  (sailor, _) = club.add_person("{name}-sailor", "sailor")
  (spare, spare_id) = club.add_person("{name}-spare", "organizer")
  race = club.add_race("{name} race", day: 1)
  (boat, helm) = (club.add_boat("{name} boat", "0.8"), club.add_sailor("{name} helm"))
  _ = club.set_crew(race, boat, [helm])
  _ = club.delete("{race.path}/boats/{boat}")
  _ = club.set_crew(race, boat, [helm])
  _ = club.put("{race.path}/boats/{boat}/finish", `{"status":"retired"}`)
  club.sail(race, boat, [helm], 50m)
  _ = club.post(
    "{race.path}/boats/{boat}/penalties",
    `{"kind":"points","points":1,"is_discardable":false,"reason":"Rule 10"}`,
  )
  _ = club.put("{race.path}/boats/{boat}/redress", `{"kind":"average"}`)
  _ = club.delete("{race.path}/boats/{boat}/redress")
  _ = club.put(
    "{race.path}/boats/{boat}/redress",
    `{"kind":"time","seconds":60,"reason":"Rule 62"}`,
  )
  _ = club.put("{race.path}/excused/{club.add_sailor("{name} absentee")}", "")
  _ = club.delete("/boats/{club.add_boat("{name} wreck", "1")}")
  _ = leave(club.add_person("{name}-gone", "sailor").0)
  Customer {
    people: [club.organizer, officer, sailor],
    refused: [
      (sailor, "POST PUT PATCH DELETE /series/:series/*"),
      (officer, "POST PUT PATCH DELETE /series/:series/* except /series/:series/races/*"),
    ],
    leavers: [(spare, club.organizer.new_request("DELETE", "{club.path}/people/{spare_id}", ""))],
  }
}

test "each route keeps one program's series from another's" with scenarios {
  set_time_limit(5m)

  // Accounts belong to no program, so an organizer may add any of them by its name.
  access_test.run(with_server, set_up_customer, [
    :shared_input("POST /series/:series/people", "name"),
  ])
}

// Trying every mix of ids in these is more than one test can hold, so the scene sends them itself.
const deep_writes: List<(Text, Text, Text)> = [
  ("PUT", "boats/:boat", `{"crew":[]}`),
  ("DELETE", "boats/:boat", ""),
  ("PUT", "boats/:boat/finish", `{"status":"retired"}`),
  ("POST", "boats/:boat/penalties", `{"kind":"disqualification","is_discardable":true}`),
  ("DELETE", "boats/:boat/penalties/:penalty", ""),
  ("PUT", "boats/:boat/redress", `{"kind":"average"}`),
  ("DELETE", "boats/:boat/redress", ""),
  ("PUT", "excused/:sailor", ""),
  ("DELETE", "excused/:sailor", ""),
]

test "a former officer, who runs another series, can't tell what happens in this one"
    with scenarios {
  set_time_limit(5m)
  sent_by_hand =
    deep_writes.map(((method, path, _)) => "{method} /series/:series/races/:race/{path}")
  two_worlds.run(
    with_server,
    worlds => {
      (club, rival) = (Club("olga"), Club("pat"))
      (race, boat) = (club.add_race("Race 1", day: 1), club.add_boat("Hansa", "0.8"))
      ann = club.add_sailor("Ann")
      club.sail(race, boat, [club.add_sailor("Bo")], 50m)
      _ = club.delete("/people/{club.set_role("pat", "officer").text_at("id")}")
      _ = sign_up("rob")
      penalized = worlds.secretly(
        owner: club.organizer,
        outsiders: [rival.organizer, anonymous()],
        () => {
          expect club.put("{race.path}/excused/{ann}", "").status() == 200
          expect club.put("{race.path}/boats/{boat}/redress", `{"kind":"average"}`).status() == 200
          expect club.post("/sailors", `{"name":"Cy"}`).status() == 201
          expect club.set_role("rob", "sailor").status() == 200
          club.post(
            "{race.path}/boats/{boat}/penalties",
            `{"kind":"disqualification","is_discardable":false}`,
          )
        },
      )

      penalty = penalized.text_at("results.0.penalties.0.id")
      for (method, pattern, body) in deep_writes {
        path = pattern.replace(":boat", boat).replace(":penalty", penalty).replace(":sailor", ann)
        for series in [club.path, rival.path] {
          expect rival.organizer.call(method, "{series}{race.path}/{path}", body).status() == 404
        }
      }

      // A name only has to be unused in its own series.
      expect rival.post("/sailors", `{"name":"Cy"}`).status() == 201
    },
    except: sent_by_hand.map(route => route[..]),
  )
}

test "no sequence of requests breaks a rule" (seed: request_search.Seed) with scenarios {
  set_time_limit(5m)
  request_search.run(with_server, seed, set_up_customer)
}
