// Helpers for tests that run the real server on a simulated network, disk and clock.
import json
import server/scenarios { Reply, TestClient, anonymous, as_user }
import ./main

pub fn with_server(scene: fn()) {
  settings = ["OPERATOR_NAME=olga", "OPERATOR_PASSWORD=olga password"]
  scenarios.run(main.main, settings: settings, scene)
}

pub fn sign_up(name: Str) -> TestClient {
  as_user(name).with_login(anonymous().post("/join", "name={name}&password={name}+password", :form))
}

pub fn log_in(name: Str) -> TestClient {
  as_user(name)
    .with_login(anonymous().post("/login", "name={name}&password={name}+password", :form))
}

// `ends` is the link's two nodes, as in "server/hill".
pub fn put_link(operator: TestClient, ends: Str, kbps: Int, allowance_bytes: Int) -> Reply {
  body = json.object().put("kbps", kbps).put("allowance_bytes", allowance_bytes).finish()
  operator.put("/links/{ends}", body)
}

pub fn place(operator: TestClient, name: Str, node: Str) -> Reply {
  operator.put("/members/{name}/node", json.object().put("node", node).finish())
}

// A file's contents, in which no two pieces of 1,024 bytes are alike.
pub fn contents(bytes: Int) -> List<u8> { List.filled_by(bytes, i => u8(i % 251)) }

pub fn post_file(librarian: TestClient, name: Str, bytes: Int) -> Reply {
  librarian.call_with_bytes("POST", "/files?name={name}&piece_bytes=1024", contents(bytes))
}

pub fn share(household: TestClient) -> Reply {
  household.put(
    "/me/sharing",
    json.object().put("address", "http://{household.name}.mesh").finish(),
  )
}

// Adds to what the household holds.
pub fn report(household: TestClient, file: Str, pieces: [Int]) -> Reply {
  household.post("/files/{file}/holdings", json.object().put("pieces", pieces).finish())
}
