// Sends the model's requests to a real shot, so that their answers can be compared.
import json { Json }
import server/scenarios { Reply, TestClient }
import /src/model { Prop, SmallFrame, Wish }
import /src/model_shot { Answer, ModelShot, Person, Request }
import ./clients { add_account, add_shot, admin, decoded, publish, retime, revise }

// A real shot, and a client for each Person.
pub data Scene { shot: Text, clients: List<TestClient> }

pub fn set_scene() -> Scene {
  Scene { shot: add_shot(), clients: [admin(), add_account("ann"), add_account("bo")] }
}

pub fn Scene.with_key(self, key: Str) -> Scene {
  Scene { ..self, clients: @clients.map(client => client.with_header("idempotency-key", key)) }
}

pub fn wish_for(child: Prop, parent: Prop, first: SmallFrame, last: SmallFrame) -> Request {
  :publish(Wish { child, parent, ends: (first, last) })
}

pub type Wishes = List<(Person, Wish)> where it.size <= 8
data BadIds is Json { attachment_ids: List<Int>? }

fn failure_in(reply: Reply) -> Answer? {
  match reply.status() {
    400 => :bad_form
    403 => :forbidden(decoded<BadIds>(reply, 403).attachment_ids)
    404 => :not_found(decoded<BadIds>(reply, 404).attachment_ids)
    409 => :refused(decoded(reply, 409))
    else => none
  }
}

pub fn Scene.call(self, who: Person, request: Request) -> Reply {
  client = @clients[Int(who)]
  match request {
    :publish(wish) =>
      publish(client, @shot, wish.child.name, wish.parent.name, model.between(wish.ends))
    :retime(id, frames) => retime(client, @shot, id, frames)
    :withdraw(id) => client.delete("{@shot}/attachments/{id}")
    :edited(wanted) => wanted.send(client, @shot)
    :revise(prop, ranges) => revise(client, @shot, prop.name, ranges)
    :list_attachments => client.get("{@shot}/attachments")
    :timeline(prop, frames) =>
      client.get("{@shot}/drivers?object={prop.name}&first={frames.first}&last={frames.last}")
    :on_frame(frame) => client.get("{@shot}/frames/{frame}")
    :feed(after) => client.get("{@shot}/revisions?after={after}")
    :plan(number) => client.get("{@shot}/revisions/{number}")
    :merged_plan(after, limit) => client.get("{@shot}/plan?after={after}&limit={limit}")
  }
}

pub fn Scene.answer(self, who: Person, request: Request) -> Answer {
  reply = @call(who, request)
  failure_in(reply) else match request {
    :publish(_) => :saved(decoded(reply, 201))
    :retime(_, _) => :saved(decoded(reply, 200))
    :withdraw(_) => {
      expect reply.status() == 204
      :withdrawn
    }
    :edited(wanted) if wanted.dry_run => :tried(decoded(reply, 200))
    :edited(_) =>
      :edited(decoded(reply, if reply.json_at("revision") == "null" { 200 } else { 201 }))
    :revise(_, _) => :plan(decoded(reply, 201))
    :list_attachments => :listing(decoded(reply, 200))
    :timeline(_, _) => :timeline(decoded(reply, 200))
    :on_frame(_) => :on_frame(decoded(reply, 200))
    :feed(_) => :feed(decoded(reply, 200))
    :plan(_) => :plan(decoded(reply, 200))
    :merged_plan(_, _) => :merged_plan(decoded(reply, 200))
  }
}

// Sends the request to both the server and the model.
pub fn Scene.compare(self, edit expected: ModelShot, who: Person, request: Request) {
  expect @answer(who, request) == expected.answer(who, request)
}

pub fn Scene.compare_everything(self, edit expected: ModelShot) {
  for question in expected.questions() { @compare(edit expected, :bo, question) }
}
