// Names and times that an earlier release stored, and that a request may no longer send.
import time
import server/http { Request, Response, SignedIn }
import server/members
import server/saved_state
import server/scenarios { kill, start }
import server/verbs { Verbs }
import ../access
import ../boats { Boat, HandicapChange }
import ./club { Club }
import ../main
import ../races { Race }
import ../state { database, Sailor, Series }

const odd_name = "Ann\u{202e}"
const odd_time = "+010000-01-01T22:59:59.000Z"

// This is 9999-12-31T23:59:59-23:00.
fn odd_moment() -> Moment {
  (time.parse("9999-12-31T23:59:59Z") else panic("that's a time")) + 23h
}

fn store_odd_rows(caller: SignedIn<Text>, request: Request, series: Str) -> Response {
  database.write(request, caller, (state, tx) => {
    viewer = access.writer_for(state, tx, series, :organize)
    change = HandicapChange { from: odd_moment(), handicap: 2 }
    state.series.put(series, viewer.seal(Series { name: odd_name, creator: tx.user_id }))
    state.sailors.put(viewer.key("ann"), viewer.seal(Sailor { name: odd_name }))
    state.boats.put(
      viewer.key("hansa"),
      viewer.seal(Boat { name: odd_name, first_handicap: 1, changes: [change] }),
    )
    state.races.put(viewer.key("1"), viewer.seal(Race(odd_name, odd_moment())))
    http.empty(204)
  })
}

// This stands in for the earlier release, and has just that route.
fn old_main() {
  with saved_state.Store = database.open() {
    http.serve(
      "127.0.0.1",
      8090,
      http.Config {},
      request => members.identify_caller(request, database.members()),
      http.coded_errors,
      router => router.write("POST /series/:series", store_odd_rows),
      store: database.upkeep(),
    )
  }
}

fn either_build() -> u8 {
  if Env.get("BUILD") != "old" { return main.main() }
  old_main() catch _ { return 1 }
  0
}

fn with_old_data(scene: fn(Club)) {
  scenarios.run(either_build, () => {
    club = Club("olga")
    kill()
    start(["BUILD=old"])
    expect club.post("", "").status() == 204
    kill()
    start(["BUILD=new"])
    scene(club)
  })
}

test "an earlier release's names and times read as they did" with scenarios {
  with_old_data(club => {
    expect club.get("").text_at("name") == odd_name
    for list in ["sailors", "boats", "races"] {
      expect club.get("/{list}").text_at("{list}.0.name") == odd_name
    }

    expect club.get("/races/1").text_at("start") == odd_time
    expect club.get("/boats").text_at("boats.0.changes.0.from") == odd_time
  })
}

test "an earlier release's names and times block no edit, and can be mended but not sent back"
    with scenarios {
  with_old_data(club => {
    expect club.patch("", `{"scoring":{"discards_after":[]}}`).text_at("name") == odd_name
    expect club.post("/boats/hansa/handicaps", `{"handicap":3}`).text_at("name") == odd_name
    expect club.put("/races/1/boats/hansa", `{"crew":["ann"]}`).text_at("results.0.crew.0.name")
      == odd_name
    abandoned = club.patch("/races/1", `{"is_abandoned":true}`)
    expect abandoned.json_at("is_abandoned") == "true"
    expect abandoned.text_at("name") == odd_name and abandoned.text_at("start") == odd_time

    expect club.patch("/races/1", `{"start":"9999-12-31T23:59:59-23:00"}`).status() == 400
    expect club.patch("/races/1", `{"start":"2026-06-06T14:00:00Z"}`).text_at("start")
      == "2026-06-06T14:00:00.000Z"
    for path in ["", "/sailors/ann", "/boats/hansa", "/races/1"] {
      expect club.patch(path, `{"name":"Ann\u202e"}`).status() == 400
      expect club.patch(path, `{"name":"Ann"}`).text_at("name") == "Ann"
    }
  })
}
