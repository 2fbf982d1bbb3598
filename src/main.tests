// These tests run the real server on a simulated network, disk and clock.
import json
import server/scenarios { TestClient, anonymous, as_user }

with scenarios

const admin_token = "an-admin-token-for-tests"

fn with_server(scene: fn()) {
  scenarios.run(main, settings: ["ADMIN_TOKENS=root:{admin_token}"], scene)
}

fn admin() -> TestClient {
  as_user("root").with_header("authorization", "Bearer {admin_token}")
}

fn with_key(role: Str, name: Str) -> TestClient {
  issued = admin().post("/keys", json.object().put("role", role).put("name", name).finish())
  as_user(name).with_header("authorization", "Bearer {issued.text_at("key")}")
}

test "only an admin issues keys, and never another admin's" {
  with_server(() => {
    body = `{"role":"agent","name":"ann"}`
    issued = admin().post("/keys", body)
    expect issued.status() == 201 and issued.text_at("key").size >= 32
    expect anonymous().post("/keys", body).status() == 401
    expect with_key("supervisor", "sue").post("/keys", body).status() == 403
    expect admin().post("/keys", `{"role":"admin","name":"ann"}`).status() == 400
    expect admin().post("/keys", `{"role":"agent","name":"a/b"}`).status() == 400
  })
}

test "a key works until it's replaced or revoked" {
  with_server(() => {
    // A key that's known gets 403 from an admin's route, and one that isn't gets 401.
    first = with_key("agent", "ann")
    expect first.get("/keys").status() == 403

    second = with_key("agent", "ann")
    expect first.get("/keys").status() == 401 and second.get("/keys").status() == 403
    expect admin().get("/keys").body == `{"keys":[{"role":"agent","name":"ann"}]}`

    expect admin().delete("/keys/feed/ann").status() == 404
    expect admin().delete("/keys/agent/ann").status() == 204
    expect second.get("/keys").status() == 401
  })
}
