// What the scenes share. A scene runs the real server on a simulated network, disk and clock.
import json
import server/scenarios { TestClient, as_user }
import ../main

const admin_token = "an-admin-token-for-tests"

// Each of `settings` is a variable, as in "FOLLOW_UP_DAYS=2". If `autostart` is false, the scene
// has to start the server itself.
pub fn with_server(settings: [Str] = [], autostart: Bool = true, scene: fn()) {
  admins = "ADMIN_TOKENS=root:{admin_token}"
  scenarios.run(main.main, autostart, settings: [admins[..]] + settings, scene)
}

// Runs a scene that's given a feed, and the supervisor Sue.
pub fn with_center(settings: [Str] = [], scene: fn(TestClient, TestClient)) {
  with_server(settings, () => scene(with_key("feed", "phones"), with_key("supervisor", "sue")))
}

pub const slow_payments: List<Str> = ["PAYMENT_FOLLOW_UP_DAYS=21"]

pub fn admin() -> TestClient {
  as_user("root").with_header("authorization", "Bearer {admin_token}")
}

pub fn with_key(role: Str, name: Str) -> TestClient {
  issued = admin().post("/keys", json.object().put("role", role).put("name", name).finish())
  as_user(name).with_header("authorization", "Bearer {issued.text_at("key")}")
}
