// These tests run the real server on a simulated network, disk and clock.
import json { Json }
import tasks
import time
import server/access_test { Customer }
import server/request_search
import server/scenarios { Reply, anonymous, day, kill, start, wait }
import server/two_worlds
import ./scenes/club { Club, leave, refusal, sign_up, with_server }

test "a member creates a series, which needs a name" with scenarios {
  with_server(() => {
    olga = sign_up("olga")
    expect olga.post("/series", `{"name":"Spring"}`).text_at("name") == "Spring"
    expect olga.post("/series", `{"name":" "}`).status() == 400
    expect anonymous().post("/series", `{"name":"Spring"}`).status() == 401
  })
}

test "an old session needs the password to delete the account" with scenarios {
  with_server(() => {
    ann = sign_up("ann")
    wait(day)
    expect ann.delete("/me").status() == 403
    expect leave(ann).status() == 204
  })
}

test "so does a new session" with scenarios {
  with_server(() => {
    ann = sign_up("ann")
    for body in [`{"password":"wrong wrong wrong"}`, `{"password":""}`, "\{}"] {
      reply = ann.call("DELETE", "/me", body)
      expect reply.status() == 403 and reply.text_at("error") == "bad_password"
    }

    expect refusal(ann.delete("/me")) == "403 bad_password"
    expect ann.get("/series").status() == 200
    expect leave(ann).status() == 204
    expect ann.get("/series").status() == 401
  })
}

test "a series is seen by its people, and changed by its organizers" with scenarios {
  with_server(() => {
    club = Club("olga")
    (sam, sam_id) = club.add_person("sam", "sailor")
    expect club.patch("", `{"name":"Fall"}`).status() == 200
    expect sam.get("/series").text_at("series.0.name") == "Fall"
    expect sam.get(club.path).text_at("your_role") == "sailor"
    expect refusal(sam.delete(club.path)) == "403 not_allowed"
    expect club.get("/people").int_at("people.size") == 2
    expect club.set_role("nobody", "sailor").status() == 400

    expect sam.delete("{club.path}/people/{sam_id}").status() == 204
    expect sam.get(club.path).status() == 404
    expect club.delete("").status() == 204
    expect club.organizer.get("/series").int_at("series.size") == 0
  })
}

test "once a series is deleted, repeating a write doesn't show what was in it" with scenarios {
  with_server(() => {
    club = Club("olga")
    (rob, _) = club.add_person("rob", "officer")
    (ann, race) = (club.add_sailor("Ann"), club.add_race("Race 1", day: 1))
    desks = [club.organizer, rob].map(it => it.with_header("idempotency-key", "excuse"))
    excuse = "{club.path}{race.path}/excused/{ann}"
    for desk in desks {
      expect desk.put(excuse, "").text_at("excused.0.name") == "Ann"
    }

    // The deletion itself can still be repeated.
    deleter = club.organizer.with_header("idempotency-key", "delete")
    for _ in 0..2 { expect deleter.delete(club.path).status() == 204 }
    for desk in desks {
      repeated = desk.put(excuse, "")
      expect not repeated.contains("Ann") and refusal(repeated) == "409 already_done"
    }
  })
}

test "nor does it once the officer has been removed" with scenarios {
  with_server(() => {
    club = Club("olga")
    (rob, rob_id) = club.add_person("rob", "officer")
    (ann, race) = (club.add_sailor("Ann"), club.add_race("Race 1", day: 1))
    desk = rob.with_header("idempotency-key", "excuse")
    excuse = "{club.path}{race.path}/excused/{ann}"
    for _ in 0..2 {
      expect desk.put(excuse, "").text_at("excused.0.name") == "Ann"
    }

    expect club.delete("/people/{rob_id}").status() == 204
    expect refusal(desk.put(excuse, "")) == "409 already_done"
  })
}

test "the only organizer has to hand over before leaving" with scenarios {
  with_server(() => {
    club = Club("olga")
    expect refusal(club.set_role("olga", "sailor")) == "409 last_organizer"
    expect refusal(leave(club.organizer)) == "409 last_organizer"

    (pat, _) = club.add_person("pat", "organizer")
    expect leave(club.organizer).status() == 204
    expect pat.get("{club.path}/people").int_at("people.size") == 1
  })
}

test "when both organizers leave at once, one has to stay" with scenarios {
  with_server(() => {
    club = Club("olga")
    organizers = [club.organizer, club.add_person("pat", "organizer").0]
    statuses = simulate(only: [], () => tasks.map_index(2, i => leave(organizers[i]).status()))
    expect statuses.sorted() == [204, 409]
  })
}

test "sailors are added, renamed and removed, and no two share a name" with scenarios {
  with_server(() => {
    club = Club("olga")
    (ann, bo) = (club.add_sailor("Ann"), club.add_sailor("Bo"))
    expect refusal(club.post("/sailors", `{"name":" ANN"}`)) == "409 name_taken"
    expect refusal(club.patch("/sailors/{bo}", `{"name":"Ann"}`)) == "409 name_taken"
    expect club.patch("/sailors/{bo}", `{"name":"BO"}`).status() == 200
    expect club.delete("/sailors/{ann}").status() == 204
    expect club.get("/sailors").json_at("sailors") == "[\{\"id\":\"{bo}\",\"name\":\"BO\"}]"
  })
}

test "a handicap changes at once, or on the day that's announced" with scenarios {
  with_server(() => {
    club = Club("olga")
    boat = club.add_boat("Hansa", "0.625")
    expect refusal(club.post("/boats", `{"name":"hansa","handicap":1}`)) == "409 name_taken"
    for bad in ["0", "-1", "0.6251", "100.001"] {
      expect club.post("/boats/{boat}/handicaps", "\{\"handicap\":{bad}}").status() == 400
    }

    expect club.post("/boats/{boat}/handicaps", `{"handicap":0.65}`).json_at("handicap") == "0.650"
    announced = `{"handicap":0.7,"from":"2027-03-02T00:00:00Z"}`
    expect club.post("/boats/{boat}/handicaps", announced).json_at("handicap") == "0.650"
    wait(day)
    expect club.patch("/boats/{boat}", `{"name":"Liberty"}`).json_at("handicap") == "0.700"
    expect club.delete("/boats/{boat}").status() == 204
    expect club.get("/boats").int_at("boats.size") == 0
  })
}

data ShownChange is Json { is_overridden: Bool }

fn overrides(club: Club) -> List<Bool> {
  changes = json.decode<List<ShownChange>>(club.get("/boats").json_at("boats.0.changes"))
  changes.map(change => change.is_overridden)
}

fn announce(club: Club, boat: Str, handicap: Str, date: Str) {
  change = "\{\"handicap\":{handicap},\"from\":\"{date}T00:00:00Z\"}"
  expect club.post("/boats/{boat}/handicaps", change).status() == 201
}

test "a handicap change that's been overridden says so" with scenarios {
  with_server(() => {
    club = Club("olga")
    boat = club.add_boat("Hansa", "1")
    announce(club, boat, "1.2", "2026-07-01")
    announce(club, boat, "1.1", "2026-06-01")
    expect overrides(club) == [true, false]

    announce(club, boat, "1.3", "2026-08-01")
    announce(club, boat, "1.4", "2026-08-01")
    kill()
    start([])
    expect overrides(club) == [true, false, true, false]
    for (date, handicap) in [("2026-07-10", "1.100"), ("2026-08-10", "1.400")] {
      race = club.add_race_at("Race 1", time.parse("{date}T14:00:00Z") else panic("that's a time"))
      expect club.set_crew(race, boat, []).json_at("results.0.handicap") == handicap
    }
  })
}

test "an officer posts a start, a crew and a finish, and mends them" with scenarios {
  with_server(() => {
    club = Club("olga")
    (ann, boat) = (club.add_sailor("Ann"), club.add_boat("Hansa", "0.8"))
    desk = Club { ..club, organizer: club.add_person("rob", "officer").0 }
    race = desk.add_race("Race 1", day: 1)
    desk.sail(race, boat, [ann], 50m)
    expect desk.get(race.path).text_at("results.0.crew.0.name") == "Ann"
    expect desk.get(race.path).text_at("results.0.finish") == "2027-02-01T12:50:00.000Z"
    expect desk.set_crew(race, boat, ["nobody"]).status() == 400
    expect desk.set_crew(race, "no-boat", [ann]).status() == 404
    expect refusal(club.delete("/sailors/{ann}")) == "409 in_use"
    expect refusal(club.delete("/boats/{boat}")) == "409 in_use"

    finish = "{race.path}/boats/{boat}/finish"
    for bad in [
      "\{}",
      `{"at":"2027-02-01T12:50:00.5Z"}`,
      `{"status":"retired","at":"2027-02-01T12:50:00Z"}`,
    ] {
      expect desk.put(finish, bad).status() == 400
    }

    expect desk.put(finish, `{"at":"2027-02-01T12:49:00Z"}`).status() == 200
    expect refusal(desk.patch(race.path, `{"start":"2027-02-01T13:00:00Z"}`))
      == "409 finish_before_start"
    expect desk.patch(race.path, `{"start":"2027-02-01T07:10:00-05:00"}`).status() == 200
    expect desk.get("/races").text_at("races.0.start") == "2027-02-01T12:10:00.000Z"
    expect desk.delete("{race.path}/boats/{boat}").int_at("results.size") == 0
  })
}

test "when two officers put one sailor in two boats at once, only one succeeds" with scenarios {
  with_server(() => {
    club = Club("olga")
    (ann, race) = (club.add_sailor("Ann"), club.add_race("Race 1", day: 1))
    fleet = [club.add_boat("Hansa", "1"), club.add_boat("Sonar", "1")]
    desks = [club, Club { ..club, organizer: club.add_person("rob", "officer").0 }]
    statuses = simulate(
      only: [],
      () => tasks.map_index(2, i => desks[i].set_crew(race, fleet[i], [ann]).status()),
    )
    expect statuses.sorted() == [200, 409]
    expect club.get(race.path).int_at("results.size") == 1
  })
}

test "a handicap change reaches planned races and no sailed one, even if it's posted late"
    with scenarios {
  with_server(() => {
    club = Club("olga")
    (ann, boat) = (club.add_sailor("Ann"), club.add_boat("Hansa", "0.8"))
    (sailed, planned) = (club.add_race("Race 1", day: 1), club.add_race("Race 3", day: 40))
    club.sail(sailed, boat, [ann], 50m)
    _ = club.set_crew(planned, boat, [ann])
    as_sailed = club.get(sailed.path).body

    backdated = `{"handicap":0.9,"from":"2027-01-01T00:00:00Z"}`
    expect refusal(club.post("/boats/{boat}/handicaps", backdated)) == "409 already_sailed"
    expect club.post("/boats/{boat}/handicaps", `{"handicap":0.9}`).status() == 201
    expect club.get(sailed.path).body == as_sailed
    expect club.get(planned.path).json_at("results.0.handicap") == "0.900"

    // Entering the boat afresh doesn't pick up the new handicap either.
    _ = club.delete("{sailed.path}/boats/{boat}")
    club.sail(sailed, boat, [ann], 50m)
    expect club.get(sailed.path).body == as_sailed

    posted_late = club.add_race("Race 2", day: 20)
    expect club.set_crew(posted_late, boat, [ann]).json_at("results.0.handicap") == "0.800"
  })
}

test "a race shows corrected times, places and points" with scenarios {
  with_server(() => {
    club = Club("olga")
    race = club.add_race("Race 1", day: 1)
    _ = club.set_crew(race, club.add_boat("Martin", "0.9"), [club.add_sailor("Cy")])
    club.sail(race, club.add_boat("Sonar", "1"), [club.add_sailor("Bo")], 40m)
    club.sail(race, club.add_boat("Hansa", "0.8"), [club.add_sailor("Ann")], 50m)

    shown = club.get(race.path)
    for i in 0..2 {
      expect shown.json_at("results.{i}.corrected_seconds") == "2400.000"
      expect shown.int_at("results.{i}.place") == 1
        and shown.json_at("results.{i}.points") == "1.50"
    }

    expect shown.text_at("results.2.status") == "racing"
      and shown.json_at("results.2.points") == "4.00"
  })
}

test "an officer posts a penalty, and lifts it" with scenarios {
  with_server(() => {
    club = Club("olga")
    (race, boat) = (club.add_race("Race 1", day: 1), club.add_boat("Hansa", "0.8"))
    club.sail(race, boat, [club.add_sailor("Ann")], 50m)
    penalties = "{race.path}/boats/{boat}/penalties"
    for bad in [
      `{"kind":"disqualification"}`,
      `{"kind":"disqualification","points":1,"is_discardable":true}`,
      `{"kind":"points","is_discardable":true}`,
      `{"kind":"points","points":-1,"is_discardable":true}`,
    ] {
      expect club.post(penalties, bad).status() == 400
    }

    posted = club.post(
      penalties,
      `{"kind":"points","points":0.5,"is_discardable":false,"reason":"Rule 10"}`,
    )
    expect posted.json_at("results.0.points") == "1.50"
    expect posted.text_at("results.0.penalties.0.reason") == "Rule 10"
    penalty = "{penalties}/{posted.text_at("results.0.penalties.0.id")}"
    expect club.delete(penalty).json_at("results.0.points") == "1.00"
    expect club.delete(penalty).status() == 404
  })
}

fn penalize(club: Club, entry: Str, i: Int) -> Reply {
  penalty = `{"kind":"points","points":0.25,"is_discardable":false}`
  club.organizer.with_header("idempotency-key", "key-{i}")
    .post("{club.path}{entry}/penalties", penalty)
}

// This runs many times, each with a different crash, power loss or disk fault.
test "whatever fails, an acknowledged penalty is kept and a retry doesn't add it twice"
    with scenarios {
  with_server(() => {
    club = Club("olga")
    (race, boat) = (club.add_race("Race 1", day: 1), club.add_boat("Hansa", "0.8"))
    club.sail(race, boat, [club.add_sailor("Ann")], 50m)
    entry = "{race.path}/boats/{boat}"
    replies = simulate(() => tasks.map_index(3, i => penalize(club, entry, i)))
    acknowledged = replies.count(reply => reply.end is :status(200))
    expect club.get(race.path).int_at("results.0.penalties.size") >= acknowledged

    expect tasks.map_index(3, i => penalize(club, entry, i).status()) == [200, 200, 200]
    expect club.get("/standings").json_at("standings.0.net") == "1.75"
  })
}

fn set_up_customer(name: Str) -> Customer {
  club = Club(name)
  (officer, _) = club.add_person("{name}-officer", "officer")
  (sailor, _) = club.add_person("{name}-sailor", "sailor")
  (spare, spare_id) = club.add_person("{name}-spare", "organizer")
  race = club.add_race("{name} race", day: 1)
  (boat, helm) = (club.add_boat("{name} boat", "0.8"), club.add_sailor("{name} helm"))
  _ = club.set_crew(race, boat, [helm])
  _ = club.delete("{race.path}/boats/{boat}")
  _ = club.set_crew(race, boat, [helm])
  _ = club.put("{race.path}/boats/{boat}/finish", `{"status":"retired"}`)
  club.sail(race, boat, [helm], 50m)
  _ = club.post(
    "{race.path}/boats/{boat}/penalties",
    `{"kind":"points","points":1,"is_discardable":false,"reason":"Rule 10"}`,
  )
  _ = club.put("{race.path}/boats/{boat}/redress", `{"kind":"average"}`)
  _ = club.delete("{race.path}/boats/{boat}/redress")
  _ = club.put(
    "{race.path}/boats/{boat}/redress",
    `{"kind":"time","seconds":60,"reason":"Rule 62"}`,
  )
  _ = club.put("{race.path}/excused/{club.add_sailor("{name} absentee")}", "")
  _ = club.delete("/boats/{club.add_boat("{name} wreck", "1")}")
  _ = leave(club.add_person("{name}-gone", "sailor").0)
  Customer {
    people: [club.organizer, officer, sailor],
    refused: [
      (sailor, "POST PUT PATCH DELETE /series/:series/*"),
      (officer, "POST PUT PATCH DELETE /series/:series/* except /series/:series/races/*"),
    ],
    leavers: [(spare, club.organizer.new_request("DELETE", "{club.path}/people/{spare_id}", ""))],
  }
}

test "each route keeps one program's series from another's" with scenarios {
  set_time_limit(5m)

  // Accounts belong to no program, so an organizer may add any of them by its name.
  access_test.run(with_server, set_up_customer, [
    :shared_input("POST /series/:series/people", "name"),
  ])
}

// Trying every mix of ids in these is more than one test can hold, so the scene sends them itself.
const deep_writes: List<(Text, Text, Text)> = [
  ("PUT", "boats/:boat", `{"crew":[]}`),
  ("DELETE", "boats/:boat", ""),
  ("PUT", "boats/:boat/finish", `{"status":"retired"}`),
  ("POST", "boats/:boat/penalties", `{"kind":"disqualification","is_discardable":true}`),
  ("DELETE", "boats/:boat/penalties/:penalty", ""),
  ("PUT", "boats/:boat/redress", `{"kind":"average"}`),
  ("DELETE", "boats/:boat/redress", ""),
  ("PUT", "excused/:sailor", ""),
  ("DELETE", "excused/:sailor", ""),
]

test "a former officer, who runs another series, can't tell what happens in this one"
    with scenarios {
  set_time_limit(5m)
  sent_by_hand =
    deep_writes.map(((method, path, _)) => "{method} /series/:series/races/:race/{path}")
  two_worlds.run(
    with_server,
    worlds => {
      (club, rival) = (Club("olga"), Club("pat"))
      (race, boat) = (club.add_race("Race 1", day: 1), club.add_boat("Hansa", "0.8"))
      ann = club.add_sailor("Ann")
      club.sail(race, boat, [club.add_sailor("Bo")], 50m)
      _ = club.delete("/people/{club.set_role("pat", "officer").text_at("id")}")
      _ = sign_up("rob")
      penalized = worlds.secretly(
        owner: club.organizer,
        outsiders: [rival.organizer, anonymous()],
        () => {
          expect club.put("{race.path}/excused/{ann}", "").status() == 200
          expect club.put("{race.path}/boats/{boat}/redress", `{"kind":"average"}`).status() == 200
          expect club.post("/sailors", `{"name":"Cy"}`).status() == 201
          expect club.set_role("rob", "sailor").status() == 200
          club.post(
            "{race.path}/boats/{boat}/penalties",
            `{"kind":"disqualification","is_discardable":false}`,
          )
        },
      )

      penalty = penalized.text_at("results.0.penalties.0.id")
      for (method, pattern, body) in deep_writes {
        path = pattern.replace(":boat", boat).replace(":penalty", penalty).replace(":sailor", ann)
        for series in [club.path, rival.path] {
          expect rival.organizer.call(method, "{series}{race.path}/{path}", body).status() == 404
        }
      }

      // A name only has to be unused in its own series.
      expect rival.post("/sailors", `{"name":"Cy"}`).status() == 201
    },
    except: sent_by_hand.map(route => route[..]),
  )
}

test "no sequence of requests breaks a rule" (seed: request_search.Seed) with scenarios {
  set_time_limit(5m)
  request_search.run(with_server, seed, set_up_customer)
}
