import server/scenarios
import ./helpers { try_login, with_server }

with scenarios

test "the first admin logs in, with the right password only" {
  with_server(() => {
    expect try_login("admin", "password of admin").text_at("name") == "admin"
    expect try_login("admin", "a wrong password").status() == 401
    expect try_login("nobody", "password of admin").status() == 401
  })
}
