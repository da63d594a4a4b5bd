// Which names, times, nulls and reasons the real server accepts, at every route that takes one.
import json
import time
import server/scenarios { Reply }
import ./club { Club, PostedRace, with_server }
import ./regatta { with_one_race }

with scenarios

// A series with one of everything. The boat is entered in the race, which is still to come.
data Form { club: Club, sailor: Text, boat: Text, race: PostedRace }

fn Form.new() -> Form {
  club = Club("olga")
  (boat, race) = (club.add_boat("Hansa", "1"), club.add_race("Race 1", day: 40))
  expect club.set_crew(race, boat, []).status() == 200
  Form { sailor: club.add_sailor("Cy"), boat, race, club }
}

fn Form.contents(self) -> List<Text> {
  [@club.organizer.get("/series").body]
    + ["/sailors", "/boats", "/races"].map(path => @club.get(path).body)
}

// Posts and patches the name for a series, a sailor, a boat and a race.
fn Form.send_name(self, name: Str) -> List<Reply> {
  body = json.object().put("name", name).finish()
  sailor = @club.post("/sailors", body)
  boat = @club.post("/boats", json.object().put("name", name).put("handicap", 1).finish())
  race =
    @club.post("/races", json.object().put("name", name).put("start", "{@race.start}").finish())

  // Two sailors, or two boats, can't share a name.
  for (path, posted) in [("/sailors", sailor), ("/boats", boat)] {
    if posted.status() == 201 {
      expect @club.delete("{path}/{posted.text_at("id")}").status() == 204
    }
  }

  paths: List<Text> = ["", "/sailors/{@sailor}", "/boats/{@boat}", @race.path]
  paths.map(path => @club.patch(path, body))
    + [@club.organizer.post("/series", body), sailor, boat, race]
}

fn Form.expect_name_refused(self, name: Str) {
  before = @contents()
  for reply in @send_name(name) { expect reply.status() == 400 }
  expect @contents() == before
}

fn Form.expect_name_accepted(self, name: Str) {
  for reply in @send_name(name) {
    expect reply.status() < 300 and reply.text_at("name") == name
  }
}

test "a name can't hold a control character or turn the text around" {
  with_server(() => {
    form = Form()
    for name in ["Ann\u{202e}", "Bo\u{1b}[2J", "\u{0}", "Ann\nLee"] {
      form.expect_name_refused(name)
    }

    for name in ["Zoë", "علی\u{200c}رضا", "Ann 👨\u{200d}🦽"] { form.expect_name_accepted(name) }
  })
}

test "every route refuses each garbling character anywhere in a name, and accepts their neighbors" {
  (first, last) = each((0x00, 0x1f), (0x7f, 0x9f), (0x2028, 0x202e), (0x2066, 0x2069))
  (before, after) = each(("", "Ann"), ("Ann", "Lee"), ("Ann", ""))
  with_server(() => {
    form = Form()
    for code in max(first - 1, 0)..=last + 1 {
      name = "{before}{Char.of(u32(code)) else panic("that's a character")}{after}"
      if first <= code <= last {
        form.expect_name_refused(name)
      } else {
        form.expect_name_accepted(name)
      }
    }
  })
}

test "a patch may leave a field out, but can't make it null, and a name still has 1 to 200 bytes" {
  with_server(() => {
    form = Form()
    before = form.contents()
    for field in ["name", "scoring"] {
      expect form.club.patch("", "\{\"{field}\":null}").status() == 400
    }

    for field in ["name", "start", "is_abandoned"] {
      expect form.club.patch(form.race.path, "\{\"{field}\":null}").status() == 400
    }

    expect form.club.patch("", "\{}").status() == 200
    expect form.club.patch(form.race.path, "\{}").status() == 200
    expect form.contents() == before
    for name in ["", " "] { form.expect_name_refused(name) }
    form.expect_name_refused("x".repeat(201))
    form.expect_name_accepted("x".repeat(200))
  })
}

fn Form.post_start(self, start: Str) -> Reply {
  @club.post("/races", json.object().put("name", "Race 2").put("start", start).finish())
}

fn Form.patch_start(self, start: Str) -> Reply {
  @club.patch(@race.path, json.object().put("start", start).finish())
}

fn Form.post_change(self, from: Str) -> Reply {
  @club.post(
    "/boats/{@boat}/handicaps",
    json.object().put("handicap", 2).put("from", from).finish(),
  )
}

fn Form.put_finish(self, at: Str) -> Reply {
  @club.put("{@race.path}/boats/{@boat}/finish", json.object().put("at", at).finish())
}

fn Form.expect_time_refused(self, sent: Str) {
  before = @contents()
  for reply in [@post_change(sent), @post_start(sent), @patch_start(sent), @put_finish(sent)] {
    expect reply.status() == 400
  }

  expect @contents() == before
}

test "a time has to be in the years 0000 to 9999 in UTC" {
  with_server(() => {
    form = Form()
    form.expect_time_refused("9999-12-31T23:59:59-23:00")
    form.expect_time_refused("0000-01-01T00:00:00+01:00")
    expect form.post_start("9999-12-31T23:59:59Z").text_at("start") == "9999-12-31T23:59:59.000Z"
    expect form.post_start("0000-01-01T00:00:00Z").text_at("start") == "0000-01-01T00:00:00.000Z"
  })
}

// It's the first second of an hour on the calendar's first day, or the last of one on its last day.
test "every route shows a time as the same moment in RFC 3339, or refuses it if it can't" {
  (is_last_day, hour, offset) = (each(false, true), each(0, 1, 22, 23), each(-23, -1, 0, 1, 23))
  local = if is_last_day {
    "9999-12-31T{hour.zero_pad(2)}:59:59"
  } else {
    "0000-01-01T{hour.zero_pad(2)}:00:00"
  }

  sent = "{local}{if offset < 0 { "-" } else { "+" }}{offset.abs().zero_pad(2)}:00"
  is_outside = if is_last_day { hour - offset > 23 } else { hour - offset < 0 }
  with_server(() => {
    form = Form()
    if is_outside { return form.expect_time_refused(sent) }
    moment = time.parse(sent) else panic("that's a time")
    expect form.put_finish(sent).status() == 409  // It's too early or too late for this race.
    expect time.parse(form.post_change(sent).text_at("changes.0.from")) == moment
    expect time.parse(form.post_start(sent).text_at("start")) == moment
    expect time.parse(form.patch_start(sent).text_at("start")) == moment
  })
}

test "a penalty or a finish may have a null for a field that it doesn't use, but redress may not" {
  with_one_race(it => {
    entry = it.entry(1, "Hansa")
    posted = it.club.post(
      "{entry}/penalties",
      `{"kind":"disqualification","points":null,"is_discardable":true}`,
    )
    expect posted.status() == 200
    id = posted.text_at("results.1.penalties.0.id")
    expect posted.json_at("results.1.penalties.0")
      == "\{\"id\":\"{id}\"," + `"kind":"disqualification","is_discardable":true,"reason":""}`

    expect it.club.put("{entry}/finish", `{"status":"retired","at":null}`).status() == 200
    expect it.club.put("{entry}/redress", `{"kind":"average","points":null}`).status() == 400
  })
}

test "a reason is free text, and may hold a line break" {
  with_one_race(it => {
    given = it.club.put(
      "{it.entry(1, "Hansa")}/redress",
      `{"kind":"average","reason":"Rule 62\nServo failed"}`,
    )
    expect given.status() == 200
    expect given.text_at("results.0.redress.reason") == "Rule 62\nServo failed"
  })
}
