// Helpers for tests that run the real server on a simulated network, disk and clock.
import json
import server/scenarios { Reply, TestClient, anonymous, as_user }
import ./routes/keepers { Keeping, Progress }
import ./main
import ./routes/plans { Plan }

pub fn with_server(scene: fn()) {
  settings = ["OPERATOR_NAME=olga", "OPERATOR_PASSWORD=olga password"]
  scenarios.run(main.main, settings: settings, scene)
}

pub fn sign_up(name: Str) -> TestClient {
  as_user(name).with_login(anonymous().post("/join", "name={name}&password={name}+password", :form))
}

pub fn log_in(name: Str) -> TestClient {
  as_user(name)
    .with_login(anonymous().post("/login", "name={name}&password={name}+password", :form))
}

// `ends` is the link's two nodes, as in "server/hill".
pub fn put_link(operator: TestClient, ends: Str, kbps: Int, allowance_bytes: Int) -> Reply {
  body = json.object().put("kbps", kbps).put("allowance_bytes", allowance_bytes).finish()
  operator.put("/links/{ends}", body)
}

pub fn place(operator: TestClient, name: Str, node: Str) -> Reply {
  operator.put("/members/{name}/node", json.object().put("node", node).finish())
}

// A file's contents, in which no two pieces of 1,024 bytes are alike.
pub fn contents(bytes: Int) -> List<u8> { List.filled_by(bytes, i => u8(i % 251)) }

pub fn post_file(librarian: TestClient, name: Str, bytes: Int, piece_bytes: Int = 1024) -> Reply {
  librarian.call_with_bytes("POST", "/files?name={name}&piece_bytes={piece_bytes}", contents(bytes))
}

pub fn share_at(household: TestClient, address: Str) -> Reply {
  household.put("/me/sharing", json.object().put("address", address).finish())
}

pub fn share(household: TestClient) -> Reply { share_at(household, "http://{household.name}.mesh") }

// Adds to what the household holds.
pub fn report(household: TestClient, file: Str, pieces: [Int]) -> Reply {
  household.post("/files/{file}/holdings", json.object().put("pieces", pieces).finish())
}

pub fn replace_holdings(household: TestClient, file: Str, pieces: [Int]) -> Reply {
  household.put("/files/{file}/holdings", json.object().put("pieces", pieces).finish())
}

pub fn ask(household: TestClient, file: Str) -> Plan {
  reply = household.post("/files/{file}/plan", "")
  json.decode<Plan>(reply.body) catch _ { panic("there's no plan: {reply.body}") }
}

// Asks for a plan, and says it in short, as in "0:server 1:ann".
pub fn planned(household: TestClient, file: Str) -> Text {
  steps = ask(household, file).assignments.map(step => {
    "{step.piece}:{(step.neighbor else "server").trim_prefix("http://").trim_suffix(".mesh")}"
  })

  steps.join(" ")
}

// What `planned` says of these pieces, if they all come from one source.
pub fn all_from(source: Str, pieces: [Int]) -> Text {
  pieces.map(piece => "{piece}:{source}").join(" ")
}

pub data Village { olga: TestClient, ann: TestClient, bo: TestClient, file: Text }

// Ann lives on the hill, behind a slow link that allows two pieces at once. Bo lives beyond her, by
// a fast link that allows four. The file has three pieces, and nobody shares yet.
pub fn small_village() -> Village {
  (olga, ann, bo) = (log_in("olga"), sign_up("ann"), sign_up("bo"))
  _ = (put_link(olga, "server/hill", 64, 2048), put_link(olga, "hill/farm", 10_000, 4096))
  _ = (place(olga, "ann", "hill"), place(olga, "bo", "farm"))
  Village { olga, ann, bo, file: post_file(olga, "atlas", 3000).text_at("id") }
}

pub fn report_failure(household: TestClient, assignment: Str, reason: Str) -> Reply {
  household.post("/assignments/{assignment}/failure", json.object().put("reason", reason).finish())
}

pub fn renew(household: TestClient, assignment: Str) -> Reply {
  household.post("/assignments/{assignment}/renewal", "")
}

pub data Hill {
  olga: TestClient,
  ann: TestClient,
  cyd: TestClient,
  dee: TestClient,
  film: Text,
  note: Text,
}

// Ann, Cyd and Dee live on the hill, behind a link that allows two pieces at once. The film has a
// hundred pieces and the note has one, and nobody shares yet.
pub fn hill_village() -> Hill {
  (olga, ann, cyd, dee) = (log_in("olga"), sign_up("ann"), sign_up("cyd"), sign_up("dee"))
  _ = put_link(olga, "server/hill", 256, 2048)
  for name in ["ann", "cyd", "dee"] { _ = place(olga, name, "hill") }
  film = post_file(olga, "film", 100 * 1024).text_at("id")
  Hill { olga, ann, cyd, dee, film, note: post_file(olga, "note", 1024).text_at("id") }
}

// A reply in short, as in "204" or "409 address_taken".
pub fn outcome(reply: Reply) -> Text {
  if reply.status() < 400 {
    "{reply.status()}"
  } else {
    "{reply.status()} {reply.text_at("error")}"
  }
}

pub fn put_role(operator: TestClient, name: Str, role: Str) -> Reply {
  operator.put("/members/{name}/role", json.object().put("role", role).finish())
}

pub fn leave(member: TestClient) -> Reply {
  member.call("DELETE", "/me", json.object().put("password", "{member.name} password").finish())
}

pub data School {
  olga: TestClient,
  lib: TestClient,
  kay: TestClient,
  ann: TestClient,
  cyd: TestClient,
  film: Text,
  book: Text,
  note: Text,
}

// Lib is a librarian. Kay, Ann and Cyd live on the hill, behind a link that allows sixteen pieces
// at once, and only Kay shares. The film has a hundred pieces, the book twenty and the note one.
pub fn school_village() -> School {
  (olga, lib) = (log_in("olga"), sign_up("lib"))
  (kay, ann, cyd) = (sign_up("kay"), sign_up("ann"), sign_up("cyd"))
  _ = (put_role(olga, "lib", "librarian"), put_link(olga, "server/hill", 256, 16_384))
  for name in ["kay", "ann", "cyd"] { _ = place(olga, name, "hill") }
  _ = share(kay)
  film = post_file(lib, "film", 100 * 1024).text_at("id")
  book = post_file(lib, "book", 20 * 1024).text_at("id")
  School { olga, lib, kay, ann, cyd, film, book, note: post_file(lib, "note", 1024).text_at("id") }
}

pub fn offer_space(member: TestClient, bytes: Int) -> Reply {
  member.put("/me/keeping", json.object().put("space_bytes", bytes).finish())
}

pub fn put_keeper(librarian: TestClient, file: Str, name: Str) -> Reply {
  librarian.put("/files/{file}/keepers/{name}", "")
}

// The member offers 200,000 bytes, and the librarian appoints them.
pub fn make_keeper(librarian: TestClient, member: TestClient, file: Str) {
  expect offer_space(member, 200_000).status() == 204
  expect put_keeper(librarian, file, member.name).status() == 204
}

pub fn keeping(member: TestClient) -> Keeping {
  reply = member.get("/me/keeping")
  json.decode<Keeping>(reply.body) catch _ { panic("there's no offer: {reply.body}") }
}

// The member's files in short, with the pieces that are missing, as in "film 100, note 1".
pub fn kept(member: TestClient) -> Text {
  keeping(member).files.map(file => "{file.name} {file.missing}").join(", ")
}

pub fn states(member: TestClient) -> List<Progress> {
  keeping(member).files.map(file => file.state)
}
