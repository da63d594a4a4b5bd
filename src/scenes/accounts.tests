// Logging out, and deleting an account.
import server/scenarios { anonymous, day, kill, start, wait }
import ./club { leave, log_in, refusal, sign_up, with_server }

with scenarios

test "logging out ends just that session, even after a restart" {
  with_server(() => {
    (first, second) = (sign_up("ann"), log_in("ann"))
    expect second.post("/logout", "").status() == 204
    expect second.get("/series").status() == 401 and first.get("/series").status() == 200

    kill()
    start([])
    expect second.get("/series").status() == 401 and first.get("/series").status() == 200
  })
}

test "the health check needs no token" {
  with_server(() => { expect anonymous().get("/healthz").status() == 200 })
}

test "an old session needs the password to delete the account" {
  with_server(() => {
    ann = sign_up("ann")
    wait(day)
    expect ann.delete("/me").status() == 403
    expect leave(ann).status() == 204
  })
}

test "a new session needs the password to delete the account" {
  with_server(() => {
    ann = sign_up("ann")
    for body in [`{"password":"wrong wrong wrong"}`, `{"password":""}`, "\{}"] {
      reply = ann.call("DELETE", "/me", body)
      expect reply.status() == 403 and reply.text_at("error") == "bad_password"
    }

    expect refusal(ann.delete("/me")) == "403 bad_password"
    expect ann.get("/series").status() == 200
    expect leave(ann).status() == 204
    expect ann.get("/series").status() == 401
  })
}
