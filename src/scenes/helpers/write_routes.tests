// A request for each route that writes, so that a rule can be tried on all of them.
import server/scenarios { Reply, TestClient }
import ./clients { add_account, add_shot }
import ./edit_bodies { Edit, beads }

// For each route that writes, a request that it would save after `set_up_for_writes`.
pub data Write { method: Text, pattern: Text, body: Text }

pub fn write_to(method: Str, pattern: Str, body: Str = "") -> Write {
  Write { method, pattern, body }
}

pub const writes: List<Write> = [
  write_to("POST", "/accounts", `{"name":"spare","role":"staff"}`),
  write_to("POST", "/accounts/:id/token"),
  write_to("POST", "/shots", `{"name":"stairs"}`),
  write_to(
    "POST",
    "/shots/:shot_id/attachments",
    `{"child":"hat","parent":"head","frames":{"first":1,"last":9}}`,
  ),
  write_to("PUT", "/shots/:shot_id/attachments/:id/frames", `{"first":1,"last":5}`),
  write_to("DELETE", "/shots/:shot_id/attachments/:id"),
  write_to("POST", "/shots/:shot_id/edits", `{"withdraw":[3]}`),
  write_to("POST", "/shots/:shot_id/revisions", `{"object":"cup","ranges":[{"first":1,"last":9}]}`),
]

pub fn Write.path(self) -> Text { @pattern.replace(":shot_id", "1").replace(":id", "3") }
pub fn Write.send(self, client: TestClient) -> Reply { client.call(@method, @path(), @body) }

// Returns accounts 2 and 3, who are on the staff. The second is the author of attachment 3.
pub fn set_up_for_writes() -> (TestClient, TestClient) {
  (sam, sue) = (add_account("sam", :staff), add_account("sue", :staff))
  _ = Edit { publish: beads(0, 3) }.send(sue, add_shot())
  (sam, sue)
}
