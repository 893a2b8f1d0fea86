// Signs clients in, sends their requests and reads the replies.
import json { Json }
import server/scenarios { Reply, TestClient, as_user }
import /src/access { Role }
import /src/frames { Frames }
import /src/plans { Stage, Step }
import ./server { account_id }

// ## Accounts

pub fn with_token(name: Str, token: Str) -> TestClient {
  as_user(name).with_header("authorization", "Bearer {token}")
}

pub fn admin() -> TestClient { with_token("admin", server.admin_token) }

pub fn post_account(by: TestClient, name: Str, role: Role) -> Reply {
  by.post("/accounts", json.object().text("name", name).text("role", role.name).finish())
}

// Returns a client who has the account's new token.
pub fn issue_token(by: TestClient, id: Int, name: Str) -> TestClient {
  with_token(name, by.post("/accounts/{id}/token", "").text_at("token"))
}

pub fn add_account(name: Str, role: Role = :animator) -> TestClient {
  issue_token(admin(), post_account(admin(), name, role).int_at("id"), name)
}

pub fn end_token_of(name: Str) {
  expect admin().post("/accounts/{account_id(name)}/token", "").status() == 201
}

// ## Shots

// Returns the shot's path.
pub fn add_shot(name: Str = "balcony") -> Text {
  "/shots/{admin().post("/shots", json.object().text("name", name).finish()).int_at("id")}"
}

pub fn revise(client: TestClient, shot: Str, object: Str, ranges: List<Frames>) -> Reply {
  client.post(
    "{shot}/revisions",
    json.object().put("object", object).put("ranges", ranges).finish(),
  )
}

pub fn publish(client: TestClient, shot: Str, child: Str, parent: Str, frames: Frames) -> Reply {
  body = json.object().put("child", child).put("parent", parent).put("frames", frames).finish()
  client.post("{shot}/attachments", body)
}

pub fn retime(client: TestClient, shot: Str, id: Int, frames: Frames) -> Reply {
  client.put("{shot}/attachments/{id}/frames", json.encode(frames))
}

pub fn last_revision(shot: Str) -> Int { admin().get("{shot}/revisions").int_at("last_revision") }

// Ann's cup is attachment 1, and Bob's hat is 2. Returns Ann, who is account 2, and the shot.
pub fn set_up_cup_and_hat() -> (TestClient, Text) {
  (ann, shot) = (add_account("ann"), add_shot())
  _ = publish(ann, shot, "cup", "hand", Frames(1, 9))
  _ = publish(add_account("bob"), shot, "hat", "head", Frames(1, 9))
  (ann, shot)
}

// ## Replies

pub fn decoded<T: Json + Owned>(reply: Reply, status: Int) -> T {
  expect reply.status() == status
  json.decode<T>(reply.body)
}

// A line such as "cup 1-5, hat 3-9".
pub fn line_for(steps: [Step]) -> Text {
  steps.map(step => "{step.object.value} {step.frames.first}-{step.frames.last}").join(", ")
}

pub fn stages_in(reply: Reply) -> List<Text> {
  json.decode<List<Stage>>(reply.json_at("stages")).map(stage => line_for(stage))
}

// A line such as "4 of 5: [hand 10-60] [cup 10-50]", which begins with `through` and
// `last_revision`.
pub fn merged_plan(client: TestClient, shot: Str, query: Str) -> Text {
  reply = client.get("{shot}/plan?{query}")
  expect reply.status() == 200
  stages = stages_in(reply).map(line => " [{line}]").join("")
  "{reply.int_at("through")} of {reply.int_at("last_revision")}:{stages}"
}
