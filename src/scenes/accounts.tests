// Signing in and out, and the staff's accounts.
import server/scenarios { anonymous }
import /src/main { with_server }
import ./helpers/cellars { open_loire }
import ./helpers/people { hire, log_in }

with scenarios

test "staff can't do the owner's work, and lose their access when they're removed" {
  with_server(() => {
    owner = log_in("odile")
    ann = hire(owner, "ann")
    id = owner.get("/staff").text_at("staff.0.id")
    expect ann.put("/fields/region", `{}`).status() == 403
    expect ann.post("/staff", `{"name":"bo","password":"bo password"}`).status() == 403
    expect ann.delete("/staff/{id}").status() == 403

    expect owner.delete("/staff/{id}").status() == 204
    expect ann.post("/logout", "").status() == 401
    expect owner.get("/staff").int_at("staff.size") == 0
  })
}

test "a new password replaces the one that the owner chose" {
  with_server(() => {
    ann = hire(log_in("odile"), "ann")
    body = `{"old_password":"ann password","new_password":"known only to her"}`
    expect ann.post("/password", body).status() == 200
    expect anonymous().post("/login", `{"name":"ann","password":"ann password"}`).status() == 401
    expect anonymous().post("/login", `{"name":"ann","password":"known only to her"}`).status()
      == 200
  })
}

test "signing out ends that session, and no other" {
  with_server(() => {
    (first, second) = (open_loire().owner, log_in("odile"))
    expect first.post("/logout", "").status() == 204
    expect first.get("/wines").status() == 401 and second.get("/wines").status() == 200
  })
}
