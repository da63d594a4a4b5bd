// Creating and deleting a series, and who its people are.
import tasks
import server/scenarios { anonymous }
import ./club { Club, leave, refusal, sign_up, with_server }

with scenarios

test "a member creates a series, which needs a name" {
  with_server(() => {
    olga = sign_up("olga")
    expect olga.post("/series", `{"name":"Spring"}`).text_at("name") == "Spring"
    expect olga.post("/series", `{"name":" "}`).status() == 400
    expect anonymous().post("/series", `{"name":"Spring"}`).status() == 401
  })
}

test "a series is seen by its people, and changed by its organizers" {
  with_server(() => {
    club = Club("olga")
    (sam, sam_id) = club.add_person("sam", "sailor")
    expect club.patch("", `{"name":"Fall"}`).status() == 200
    expect sam.get("/series").text_at("series.0.name") == "Fall"
    expect sam.get(club.path).text_at("your_role") == "sailor"
    expect refusal(sam.delete(club.path)) == "403 not_allowed"
    expect club.get("/people").int_at("people.size") == 2
    expect club.set_role("nobody", "sailor").status() == 400

    expect sam.delete("{club.path}/people/{sam_id}").status() == 204
    expect sam.get(club.path).status() == 404
    expect club.delete("").status() == 204
    expect club.organizer.get("/series").int_at("series.size") == 0
  })
}

test "once a series is deleted, repeating a write doesn't show what was in it" {
  with_server(() => {
    club = Club("olga")
    (rob, _) = club.add_person("rob", "officer")
    (ann, race) = (club.add_sailor("Ann"), club.add_race("Race 1", day: 1))
    desks = [club.organizer, rob].map(it => it.with_header("idempotency-key", "excuse"))
    excuse = "{club.path}{race.path}/excused/{ann}"
    for desk in desks {
      expect desk.put(excuse, "").text_at("excused.0.name") == "Ann"
    }

    // The deletion itself can still be repeated.
    deleter = club.organizer.with_header("idempotency-key", "delete")
    for _ in 0..2 { expect deleter.delete(club.path).status() == 204 }
    for desk in desks {
      repeated = desk.put(excuse, "")
      expect not repeated.contains("Ann") and refusal(repeated) == "409 already_done"
    }
  })
}

test "once an officer is removed, repeating their write doesn't show what's in the series" {
  with_server(() => {
    club = Club("olga")
    (rob, rob_id) = club.add_person("rob", "officer")
    (ann, race) = (club.add_sailor("Ann"), club.add_race("Race 1", day: 1))
    desk = rob.with_header("idempotency-key", "excuse")
    excuse = "{club.path}{race.path}/excused/{ann}"
    for _ in 0..2 {
      expect desk.put(excuse, "").text_at("excused.0.name") == "Ann"
    }

    expect club.delete("/people/{rob_id}").status() == 204
    expect refusal(desk.put(excuse, "")) == "409 already_done"
  })
}

test "the only organizer has to hand over before leaving" {
  with_server(() => {
    club = Club("olga")
    expect refusal(club.set_role("olga", "sailor")) == "409 last_organizer"
    expect refusal(leave(club.organizer)) == "409 last_organizer"

    (pat, _) = club.add_person("pat", "organizer")
    expect leave(club.organizer).status() == 204
    expect pat.get("{club.path}/people").int_at("people.size") == 1
  })
}

test "when both organizers leave at once, one has to stay" {
  with_server(() => {
    club = Club("olga")
    organizers = [club.organizer, club.add_person("pat", "organizer").0]
    statuses = simulate(only: [], () => tasks.map_index(2, i => leave(organizers[i]).status()))
    expect statuses.sorted() == [204, 409]
  })
}
