// Fills a cellar through the routes.
import json
import server/scenarios { TestClient }

// Returns the id of what was made.
pub fn create(client: TestClient, path: Str, body: Str) -> Text {
  reply = client.post(path, body)
  expect reply.status() == 201
  reply.text_at("id")
}

pub fn add_wine(client: TestClient, name: Str) -> Text {
  create(client, "/wines", json.object().put("name", name).finish())
}
