import server/scenarios
import ./helpers { post_account, logged_in, new_member, try_login, with_server }

with scenarios

test "the first admin logs in, with the right password only" {
  with_server(() => {
    expect try_login("admin", "password of admin").text_at("name") == "admin"
    expect try_login("admin", "a wrong password").status() == 401
    expect try_login("nobody", "password of admin").status() == 401
  })
}

test "only an admin manages accounts" {
  with_server(() => {
    member = new_member("ann", each("crew", "planner", "safety_lead"))
    id = logged_in("admin").get("/accounts").text_at("items.1.id")
    expect post_account(member, "bo", "safety_lead").status() == 403
    expect member.put("/accounts/{id}", `{"role":"admin","is_disabled":false}`).status() == 403
    expect member.get("/accounts").status() == 403
  })
}

test "an account needs a free name, a known role and a good password" {
  with_server(() => {
    admin = logged_in("admin")
    expect post_account(admin, "ann", "planner").text_at("role") == "planner"
    expect post_account(admin, "Ann", "planner").status() == 409
    expect post_account(admin, "bo", "boss").status() == 400
    expect admin.post("/accounts", `{"name":"bo","password":"bo","role":"crew"}`).status() == 400
    expect admin.get("/accounts").int_at("items.size") == 2
  })
}

test "a disabled account is shut out until it's enabled" {
  with_server(() => {
    (admin, ann) = (logged_in("admin"), new_member("ann", "planner"))
    path = "/accounts/{admin.get("/accounts").text_at("items.1.id")}"
    expect admin.put(path, `{"role":"planner","is_disabled":true}`).status() == 204
    expect ann.post("/logout", "").status() == 401
    expect try_login("ann", "password of ann").status() == 403

    expect admin.put(path, `{"role":"safety_lead","is_disabled":false}`).status() == 204
    expect try_login("ann", "password of ann").text_at("role") == "safety_lead"
    expect admin.put("/accounts/nobody", `{"role":"crew","is_disabled":false}`).status() == 404
  })
}

test "logging out ends a session, and a new password ends them all" {
  with_server(() => {
    (first, second, third) = (new_member("ann", "crew"), logged_in("ann"), logged_in("ann"))
    expect first.post("/logout", "").status() == 204
    expect first.post("/logout", "").status() == 401

    change = `{"old_password":"password of ann","new_password":"a better password"}`
    expect second.put("/password", change).status() == 200
    expect third.post("/logout", "").status() == 401
    expect try_login("ann", "password of ann").status() == 401
    expect try_login("ann", "a better password").status() == 200
  })
}
