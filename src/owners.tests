import json
import server/scenarios { anonymous }
import ./scene { admin, with_server }

with scenarios

test "an owner is added once" {
  with_server(() => {
    body = `{"name": "अशोक Pumps"}`
    expect anonymous().post("/owners", body).status() == 401
    expect admin().post("/owners", body).text_at("name") == "अशोक Pumps"
    expect admin().post("/owners", body).text_at("code") == "name_taken"
  })
}

test "a name is one tidy line" {
  with_server(() => {
    for name in ["", " ", " Ashok", "Ashok ", "A\nB", "A\u{0}B", "x".repeat(201)] {
      expect admin().post("/owners", json.object().put("name", name).finish()).status() == 400
    }
  })
}
