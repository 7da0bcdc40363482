import json
import server/scenarios { Reply, TestClient }
import ./helpers { new_lead, post_rule, with_server }

with scenarios

fn post_name(client: TestClient, list: Str, name: Str) -> Reply {
  client.post(list, json.object().put("name", name).finish())
}

test "a misspelled medium can't take a point past its rule" {
  with_server(() => {
    lead = new_lead()
    _ = post_name(lead, "/media", "steam")
    expect post_rule(lead, `medium = "steam"`, "double_block_and_bleed").status() == 201
    for medium in ["stem", "unknown", "n/a"] {
      refused = lead.post("/points", json.object().put("tag", "S-1").put("medium", medium).finish())
      expect refused.status() == 400 and refused.text_at("field") == "medium"
    }

    expect lead.get("/points").int_at("items.size") == 0
  })
}

test "a rule about a misspelled medium isn't saved" {
  with_server(() => {
    lead = new_lead()
    for name in ["steam", "h2s"] { _ = post_name(lead, "/media", name) }
    for (text, name) in [
      (`medium = "h2z"`, "h2z"),
      (`medium in ("steam", "stem")`, "stem"),
      (`true and not (medium != "stem")`, "stem"),
    ] {
      refused = post_rule(lead, text, "double_block")
      expect refused.status() == 400 and refused.text_at("error").contains(name)
    }

    expect lead.get("/rules").int_at("items.size") == 0
    for text in [`medium = "H2S"`, `medium contains "acid"`] {
      expect post_rule(lead, text, "double_block").status() == 201
    }

    _ = lead.post("/points", `{"tag":"G-1","medium":"h2s"}`)
    tried = lead.get("/preview?condition=medium%3D%22h2z%22")
    expect tried.status() == 200 and tried.int_at("covered.count") == 0
  })
}
