// These tests run the real server on a simulated network, disk and clock.
import server/scenarios { TestClient, anonymous, as_user }

with scenarios

const admin_token = "an-admin-token-for-tests"

fn with_server(scene: fn()) {
  scenarios.run(main, settings: ["ADMIN_TOKENS=root:{admin_token}"], scene)
}

fn admin() -> TestClient {
  as_user("root").with_header("authorization", "Bearer {admin_token}")
}

test "only an admin issues keys, and never another admin's" {
  with_server(() => {
    body = `{"role":"agent","name":"ann"}`
    issued = admin().post("/keys", body)
    expect issued.status() == 201 and issued.text_at("key").size >= 32
    expect anonymous().post("/keys", body).status() == 401
    expect admin().post("/keys", `{"role":"admin","name":"ann"}`).status() == 400
    expect admin().post("/keys", `{"role":"agent","name":"a/b"}`).status() == 400
  })
}
