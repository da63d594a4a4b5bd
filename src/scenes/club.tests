// Helpers that drive the API as a sailing program would.
import json
import time
import server/scenarios { Reply, TestClient, anonymous, as_user }
import ../main

// Runs the real server on a simulated network, disk and clock. A scene begins on March 1, 2027.
pub fn with_server(scene: fn()) { scenarios.run(main.main, scene) }

// Everyone has the same password, so that a search can replay one member's `leave` as another.
pub fn sign_up(name: Str) -> TestClient {
  as_user(name).with_login(anonymous().post("/join", "name={name}&password=a+long+password", :form))
}

pub fn log_in(name: Str) -> TestClient {
  as_user(name)
    .with_login(anonymous().post("/login", "name={name}&password=a+long+password", :form))
}

pub fn leave(member: TestClient) -> Reply {
  member.call("DELETE", "/me", `{"password":"a long password"}`)
}

// A new series, with its organizer. `path` is the series' own.
pub data Club { organizer: TestClient, path: Text }

pub fn Club.new(organizer_name: Str) -> Club {
  organizer = sign_up(organizer_name)
  created = organizer.post("/series", json.object().put("name", "{organizer_name} cup").finish())
  Club { organizer, path: "/series/{created.text_at("id")}" }
}

pub fn Club.get(self, path: Str) -> Reply { @organizer.get(@path + path) }
pub fn Club.post(self, path: Str, body: Str) -> Reply { @organizer.post(@path + path, body) }
pub fn Club.put(self, path: Str, body: Str) -> Reply { @organizer.put(@path + path, body) }
pub fn Club.patch(self, path: Str, body: Str) -> Reply { @organizer.patch(@path + path, body) }
pub fn Club.delete(self, path: Str) -> Reply { @organizer.delete(@path + path) }

pub fn Club.set_role(self, name: Str, role: Str) -> Reply {
  @post("/people", json.object().put("name", name).put("role", role).finish())
}

// Signs someone up and gives them a role. Returns their client and their id.
pub fn Club.add_person(self, name: Str, role: Str) -> (TestClient, Text) {
  client = sign_up(name)
  (client, @set_role(name, role).text_at("id"))
}

// Returns the sailor's id.
pub fn Club.add_sailor(self, name: Str) -> Text {
  @post("/sailors", json.object().put("name", name).finish()).text_at("id")
}

// Returns the boat's id.
pub fn Club.add_boat(self, name: Str, handicap: Str) -> Text {
  @post("/boats", "\{\"name\":{json.quote(name)},\"handicap\":{handicap}}").text_at("id")
}

// A race's path within the series, and its start.
pub data PostedRace { path: Text, start: Moment }

// Noon on this day of February 2027. A scene begins on March 1.
pub fn noon(day: Int) -> Moment {
  (time.parse("2027-02-01T12:00:00Z") else panic("that's a time")) + 24h * (day - 1)
}

// A day of June 2026, at a time in UTC.
pub fn june(day: Int, at: Str = "14:00:00") -> Moment {
  time.parse("2026-06-{day.zero_pad(2)}T{at}Z") else panic("that's a time")
}

pub fn Club.add_race(self, name: Str, day: Int) -> PostedRace { @add_race_at(name, noon(day)) }

pub fn Club.add_race_at(self, name: Str, at: Moment) -> PostedRace {
  id = @post("/races", json.object().put("name", name).put("start", "{at}").finish()).text_at("id")
  PostedRace { path: "/races/{id}", start: at }
}

pub fn Club.set_crew(self, race: PostedRace, boat: Str, crew: List<Text>) -> Reply {
  @put("{race.path}/boats/{boat}", json.object().put("crew", crew).finish())
}

// Posts a boat's crew, and then its finish.
pub fn Club.sail(self, race: PostedRace, boat: Str, crew: List<Text>, elapsed: Duration) {
  expect @set_crew(race, boat, crew).status() == 200
  finish = json.object().put("status", "finished").put("at", "{race.start + elapsed}").finish()
  expect @put("{race.path}/boats/{boat}/finish", finish).status() == 200
}

// The status and the error's code, as in "409 name_taken".
pub fn refusal(reply: Reply) -> Text { "{reply.status()} {reply.text_at("error")}" }
