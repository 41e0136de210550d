// Whoever has been an instructor or an admin since a night was created is barred from it.
import calls { Seen }
import server/scenarios { kill, start }
import ./account { signed_in }
import ./drafts { script_of }
import ./lists { desk_of }
import ./main { play }
import ./people { invited }
import ./stages { reveal_by }
import ./nights

with scenarios

test "a trainee who has been an instructor can't replace her list, and it's played as usual" {
  play(() => {
    (admin, (ann, ann_id)) = (signed_in("admin"), invited("ann"))
    id = admin.send(Server.drafts.load_sample())
    admin.send(Server.stages.open(Seen.of(script_of(admin, id))))
    own_order = desk_of(ann, id).sheet.jobs.map(job => job.id)
    ann.send(Server.lists.hand_in(Seen.of(desk_of(ann, id)), own_order))

    admin.send(Server.people.set_role(ann_id, each(:instructor, :admin)))
    admin.send(Server.people.set_role(ann_id, :trainee))
    if each(false, true) {
      kill()
      start([])
    }

    replacing = Server.lists.hand_in(Seen.of(desk_of(ann, id)), own_order.reversed())
    expect ann.send(replacing) fails e and e.kind is :forbidden

    reveal_by(admin, id)
    expect ann.send(Server.nights.list())[0].progress == :earned(360)
  })
}
