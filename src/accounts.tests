import server/scenarios { checkpoint, count_writes_containing, kill, start }
import ./helpers {
  account_path, logged_in, new_member, new_procedure, post_account, post_rule, put_access,
  set_up_plant, submit_saved, try_login, with_server,
}

with scenarios

test "the first admin logs in, with the right password only" {
  with_server(() => {
    expect try_login("admin", "password of admin").text_at("name") == "admin"
    expect try_login("admin", "a wrong password").status() == 401
    expect try_login("nobody", "password of admin").status() == 401
  })
}

test "only an admin manages accounts" {
  with_server(() => {
    member = new_member("ann", each("crew", "planner", "safety_lead"))
    id = logged_in("admin").get("/accounts").text_at("items.1.id")
    expect post_account(member, "bo", "safety_lead").status() == 403
    expect member.put("/accounts/{id}", `{"role":"admin","is_disabled":false}`).status() == 403
    expect member.get("/accounts").status() == 403
  })
}

test "an account needs a free name, a known role and a good password" {
  with_server(() => {
    admin = logged_in("admin")
    expect post_account(admin, "ann", "planner").text_at("role") == "planner"
    expect post_account(admin, "Ann", "planner").status() == 409
    expect post_account(admin, "bo", "boss").status() == 400
    expect admin.post("/accounts", `{"name":"bo","password":"bo","role":"crew"}`).status() == 400
    expect admin.get("/accounts").int_at("items.size") == 2
  })
}

test "a disabled account is shut out until it's enabled" {
  with_server(() => {
    (admin, ann) = (logged_in("admin"), new_member("ann", "planner"))
    path = "/accounts/{admin.get("/accounts").text_at("items.1.id")}"
    expect admin.put(path, `{"role":"planner","is_disabled":true}`).status() == 204
    expect ann.post("/logout", "").status() == 401
    expect try_login("ann", "password of ann").status() == 403

    expect admin.put(path, `{"role":"safety_lead","is_disabled":false}`).status() == 204
    expect try_login("ann", "password of ann").text_at("role") == "safety_lead"
    expect admin.put("/accounts/nobody", `{"role":"crew","is_disabled":false}`).status() == 404
  })
}

test "logging out ends a session, and a new password ends them all" {
  with_server(() => {
    (first, second, third) = (new_member("ann", "crew"), logged_in("ann"), logged_in("ann"))
    expect first.post("/logout", "").status() == 204
    expect first.post("/logout", "").status() == 401

    change = `{"old_password":"password of ann","new_password":"a better password"}`
    expect second.put("/password", change).status() == 200
    expect third.post("/logout", "").status() == 401
    expect try_login("ann", "password of ann").status() == 401
    expect try_login("ann", "a better password").status() == 200
  })
}

test "a session loses its rights as soon as its account changes role" {
  with_server(() => {
    (lead, planner) = set_up_plant()
    path = new_procedure(planner, [(1, "double_block_and_bleed")])
    admin = logged_in("admin")
    for (name, role) in [("lena", "planner"), ("paul", "safety_lead")] {
      id = try_login(name, "password of {name}").text_at("id")
      expect admin.put("/accounts/{id}", `{"is_disabled":false,"role":"` + role + `"}`).status()
        == 204
    }

    expect post_rule(lead, "true", "single_valve").status() == 403
    expect submit_saved(planner, path).status() == 403
    expect post_rule(logged_in("paul"), "true", "single_valve").status() == 201
    expect submit_saved(logged_in("lena"), path).status() == 200
  })
}

test "an admin can disable another admin, and enable them in a lower role" {
  with_server(() => {
    (admin, ada) = (logged_in("admin"), new_member("ada", "admin"))
    path = account_path("ada")
    expect put_access(admin, path, "admin", is_disabled: true).status() == 204
    expect post_account(ada, "lena", "safety_lead").status() == 401
    expect try_login("ada", "password of ada").status() == 403

    expect put_access(admin, path, "crew", is_disabled: false).status() == 204
    expect post_account(logged_in("ada"), "lena", "safety_lead").status() == 403
  })
}

test "an admin can't disable or demote themselves" {
  with_server(() => {
    (admin, path) = (logged_in("admin"), account_path("admin"))
    _ = post_account(admin, "ada", "admin")
    before = admin.get("/accounts").body
    expect put_access(admin, path, "safety_lead", is_disabled: false).status() == 403
    expect put_access(admin, path, "admin", is_disabled: true).status() == 403
    expect admin.get("/accounts").body == before
  })
}

const roles: [Str] = ["crew", "planner", "safety_lead", "admin"]

test "any access can be given to any other account, and holds from its next request" {
  with_server(() => {
    (admin, ann) = (logged_in("admin"), new_member("ann", each(roles)))
    (path, role, is_disabled) = (account_path("ann"), each(roles), each(false, true))
    expect put_access(admin, path, role, is_disabled).status() == 204
    shown = admin.get(path)
    expect shown.text_at("role") == role and shown.json_at("is_disabled") == "{is_disabled}"
    expect post_account(ann, "bo", "safety_lead").status()
      == if is_disabled { 401 } else if role == "admin" { 201 } else { 403 }
  })
}

test "the first admin can be removed too, and a restart doesn't bring them back" {
  with_server(() => {
    (ada, path) = (new_member("ada", "admin"), account_path("admin"))
    (role, is_disabled) = each(("admin", true), ("crew", false))
    expect put_access(ada, path, role, is_disabled).status() == 204
    before = ada.get("/accounts").body
    kill()
    start([])
    expect ada.get("/accounts").body == before
  })
}

test "no password or token is saved or logged, and no reply has a password or its hash" {
  with_server(() => {
    since = checkpoint()
    admin = logged_in("admin")
    added = post_account(admin, "annika", "crew")
    login = try_login("annika", "password of annika")
    annika = logged_in("annika")
    replies = [
      added,
      login,
      post_account(admin, "annika", "crew"),
      try_login("annika", "a mistyped password"),
      try_login("nobody", "password of annika"),
      annika.put(
        "/password",
        `{"old_password":"a mistyped password","new_password":"a better password"}`,
      ),
      admin.get("/accounts"),
      annika.get("/accounts/{added.text_at("id")}"),
      annika.put(
        "/password",
        `{"old_password":"password of annika","new_password":"a better password"}`,
      ),
    ]

    expect replies.map(reply => reply.status()) == [201, 200, 409, 401, 401, 403, 200, 200, 200]
    expect count_writes_containing("annika") > 0  // so a password would be found too
    passwords: List<Str> = ["password of annika", "a mistyped password", "a better password"]
    for secret in passwords.map(password => "{password}") + [login.text_at("token")] {
      expect count_writes_containing(secret) == 0 and since.places_reached(secret).is_empty()
    }

    hash_prefix: Str = "$argon2"
    expect count_writes_containing(hash_prefix) > 0
    for secret in passwords + [hash_prefix] {
      expect not replies.any(reply => reply.contains(secret))
    }
  })
}
