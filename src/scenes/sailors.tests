// The sailors who are scored in a series.
import server/scenarios
import ./club { Club, refusal, with_server }

with scenarios

test "sailors are added, renamed and removed, and no two share a name" {
  with_server(() => {
    club = Club("olga")
    (ann, bo) = (club.add_sailor("Ann"), club.add_sailor("Bo"))
    expect refusal(club.post("/sailors", `{"name":" ANN"}`)) == "409 name_taken"
    expect refusal(club.patch("/sailors/{bo}", `{"name":"Ann"}`)) == "409 name_taken"
    expect club.patch("/sailors/{bo}", `{"name":"BO"}`).status() == 200
    expect club.delete("/sailors/{ann}").status() == 204
    expect club.get("/sailors").json_at("sailors") == "[\{\"id\":\"{bo}\",\"name\":\"BO\"}]"
  })
}
