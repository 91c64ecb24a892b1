// Signs people in. Each one's password is their name and then " password".
import json
import server/scenarios { Reply, TestClient, anonymous, as_user }

pub fn try_login(name: Str) -> Reply {
  anonymous().post("/login", "name={name}&password={name}+password", :form)
}

pub fn log_in(name: Str) -> TestClient { as_user(name).with_login(try_login(name)) }

pub fn hire(owner: TestClient, name: Str) -> TestClient {
  body = json.object().put("name", name).put("password", "{name} password").finish()
  expect owner.post("/staff", body).status() == 201
  log_in(name)
}

// The same person, whose requests all have this idempotency key.
pub fn with_key(client: TestClient, key: Str) -> TestClient {
  client.with_header("idempotency-key", key)
}
