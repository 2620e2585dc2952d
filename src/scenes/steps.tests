// The steps that scenes share. A scene runs the real server on a simulated network, disk and clock.
import json
import server/scenarios { Reply, TestClient, anonymous, as_user }
import ../main { with_server }

// Starts a server whose admin has published this category.
pub fn with_category(id: Str, definition: Str, scene: fn()) {
  with_server(() => {
    expect publish(log_in("boss"), id, definition).status() == 201
    scene()
  })
}

// `path` is /join or /login. Everyone's password is their name and "password", with a space.
pub fn send_sign_in(path: Str, name: Str, client: TestClient = anonymous()) -> Reply {
  client.post(path, "name={name}&password={name}+password", :form)
}

pub fn sign_up(name: Str) -> TestClient { as_user(name).with_login(send_sign_in("/join", name)) }

pub fn log_in(name: Str) -> TestClient { as_user(name).with_login(send_sign_in("/login", name)) }

// The path at which this member's role is set.
pub fn role_path(name: Str) -> Text { "/members/{send_sign_in("/login", name).text_at("id")}/role" }

pub fn publish(staff: TestClient, category: Str, definition: Str, replaces: Int? = none) -> Reply {
  query = if replaces is some(version) { "?replaces={version}" } else { "" }
  staff.put("/categories/{category}{query}", definition)
}

pub fn try_out(staff: TestClient, category: Str, definition: Str, query: Str = "") -> Reply {
  staff.post("/categories/{category}/trials{query}", definition)
}

pub fn extract(client: TestClient, category: Str, title: Str) -> Reply {
  client.post("/categories/{category}/extractions", json.object().put("title", title).finish())
}

pub fn add_listing(seller: TestClient, category: Str, title: Str) -> Reply {
  seller.post("/listings", json.object().put("category", category).put("title", title).finish())
}

// Adds a listing, and returns its path.
pub fn listed(seller: TestClient, category: Str, title: Str) -> Text {
  "/listings/{add_listing(seller, category, title).text_at("id")}"
}

// `fields` is the members of a JSON object, without its braces.
pub fn confirm(seller: TestClient, path: Str, fields: Str) -> Reply {
  seller.post("{path}/confirmations", `{"fields": {` + fields + "}}")
}

pub fn accept(seller: TestClient, path: Str) -> Reply { seller.post("{path}/acceptance", "") }
