// Signing up, logging in and leaving.
import server/scenarios { day, wait }
import ./club { leave, refusal, sign_up, with_server }

with scenarios

test "an old session needs the password to delete the account" {
  with_server(() => {
    ann = sign_up("ann")
    wait(day)
    expect ann.delete("/me").status() == 403
    expect leave(ann).status() == 204
  })
}

test "a new session needs the password to delete the account" {
  with_server(() => {
    ann = sign_up("ann")
    for body in [`{"password":"wrong wrong wrong"}`, `{"password":""}`, "\{}"] {
      reply = ann.call("DELETE", "/me", body)
      expect reply.status() == 403 and reply.text_at("error") == "bad_password"
    }

    expect refusal(ann.delete("/me")) == "403 bad_password"
    expect ann.get("/series").status() == 200
    expect leave(ann).status() == 204
    expect ann.get("/series").status() == 401
  })
}
