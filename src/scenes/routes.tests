// Scenes that find each route by themselves, and so cover those that are added later.
import server/access_test { Customer }
import server/scenarios
import /src/frames { Frames }
import ./helpers/clients { add_account, add_shot, admin, publish, retime, revise }
import ./helpers/edit_bodies { Edit, beads, shift }
import ./helpers/server { with_server }
import ./helpers/write_routes { writes }

with server

fn set_up_crew(name: Str) -> Customer {
  (animator, pipeline, shot) =
    (add_account(name), add_account("{name}'s farm", :pipeline), add_shot(name))
  _ = publish(animator, shot, "cup", "hand", Frames(1, 9))
  _ = retime(animator, shot, 1, Frames(1, 5))
  _ = revise(animator, shot, "hand", [Frames(1, 9)])
  _ = Edit { publish: beads(0, 3) }.send(animator, shot)
  _ = Edit { retime: [shift(4, 1, 5), shift(5, 1, 5)], withdraw: [6] }.send(animator, shot)
  _ = animator.delete("{shot}/attachments/5")
  _ = animator.get("{shot}/drivers?object=cup&first=1&last=9")
  Customer {
    people: [animator, pipeline],
    refused: [(pipeline, "POST PUT DELETE /*")],
    staff: [admin()],
    staff_only: ["/accounts/* except /accounts/:id", "POST PUT PATCH DELETE /accounts/*"],
  }
}

test "no route lets the pipeline write, or an animator manage accounts" {
  set_time_limit(5m)
  access_test.run(with_server, set_up_crew, [:shared("/shots/*"), :shared("GET /accounts/:id")])
}

test "`writes` has every route that writes" {
  with_server(() => {
    served = scenarios.served_routes().filter(((method, _)) => method != "GET")
    expect served.sorted() == writes.map(write => (write.method, write.pattern)).sorted()
  })
}
