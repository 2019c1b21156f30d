import tasks
import test_tabs { css }
import server/scenarios { becomes_true, checkpoint, wait }
import ./helpers/accounts { id_of, joined }
import ./helpers/casts { Cast, offering_cast }
import ./helpers/office { admin_with_desks, desk_id, joined_at, seat, seating_chart }
import ./main { play }
import ./people

with scenarios

test "a newcomer sees the office once they have a desk, and until it's freed" with test_tabs {
  play(() => {
    (office, ann) = (admin_with_desks("A1, A2").open_tab("/office"), joined("ann"))
    tab = ann.open_tab("/")
    expect tab.is_visible("Welcome, ann") and not tab.is_visible("Office")

    office.click("Manage A2")
    office.type("Who sits here", "ann")
    office.click("ann (ann@example.com)")
    office.click("Seat")
    expect office.texts(css(".desk-owner-name")) == ["Empty", "ann"]
    expect office.is_visible("2 desks, 1 of them empty")
    expect becomes_true(15s, () => tab.is_visible("Office"))

    office.click("Manage A2")
    office.click("Free this desk")
    expect ann.send(Server.desks.list()) fails e and e.kind is :forbidden
  })
}

test "seating someone frees their old desk, and never takes another person's" {
  play(() => {
    admin = admin_with_desks("A1 to A3")
    (ann, _) = (id_of(joined_at(admin, "ann", "A1")), joined_at(admin, "bo", "A2"))
    (a1, a2, a3) = (desk_id(admin, "A1"), desk_id(admin, "A2"), desk_id(admin, "A3"))
    expect admin.send(Server.seating.seat(a2, ann, a1)) fails e
      and e.message == "bo already sits at A2."
    admin.send(Server.seating.seat(a3, ann, a1))

    // These come from a screen that still shows Ann at A1, or at A2.
    expect admin.send(Server.seating.seat(a1, ann, a1)) fails e
      and e.message.contains("just changed")
    expect admin.send(Server.seating.free(a2, Seen.of(Owner { id: ann, name: "ann" }))) fails e
      and e.message == "bo sits there now."
    expect seating_chart(admin) == "A2 bo, A3 ann"
  })
}

test "seating someone at the desk that they have succeeds, and mails nobody" {
  play(() => {
    (Cast { admin, ann, .. }, _) = offering_cast()
    wait(1m)
    since = checkpoint()
    seat(admin, ann, "A")
    wait(1m)
    expect since.outgoing_calls("MAIL") == [] and seating_chart(admin) == "A ann, B bo, C cy, D di"
  })
}

test "of three people who are given one desk at once, just one gets it" {
  play(() => {
    admin = admin_with_desks("A1")
    (a1, ids) = (desk_id(admin, "A1"), ["ann", "bo", "cy"].map(name => id_of(joined(name))))
    replies = tasks.map_index(3, i => admin.post_call(Server.seating.seat(a1, ids[i], none)))
    expect replies.count(reply => reply.status() < 300) == 1
  })
}

test "an employee can't seat anyone, and an occupied desk can't be removed" {
  play(() => {
    admin = admin_with_desks("A1, A2")
    ann = joined_at(admin, "ann", "A1")
    (a1, a2) = (desk_id(ann, "A1"), desk_id(ann, "A2"))
    expect ann.send(Server.seating.seat(a2, id_of(ann), a1)) fails e and e.kind is :forbidden
    expect ann.send(Server.seating.free(a1, Seen.of(Owner { id: id_of(ann), name: "ann" }))) fails e
      and e.kind is :forbidden
    expect admin.send(Server.desks.remove(Seen.of(admin.send(Server.desks.list())[0]))) fails e
      and e.message == "Free this desk before you remove it."
  })
}

test "disabling someone frees their desk, and they can't be given another" {
  play(() => {
    admin = admin_with_desks("A1")
    ann = id_of(joined_at(admin, "ann", "A1"))
    admin.send(Server.people.set_disabled(ann, true))
    expect seating_chart(admin) == ""
    expect admin.send(Server.seating.seat(desk_id(admin, "A1"), ann, none)) fails e
      and e.message == "ann's account is disabled."
  })
}

test "an employee sees where they sit, and can look up a colleague" with test_tabs {
  play(() => {
    admin = admin_with_desks("A1 to A5")
    (_, bo) = (joined_at(admin, "ann", "A1"), joined_at(admin, "bo", "A4"))
    tab = bo.open_tab("/")
    expect tab.is_visible("You sit at A4, in East.") and not tab.is_visible("Open a reshuffle")
    tab.click("Office")
    expect tab.is_visible("5 desks, 3 of them empty") and tab.count(css("button.desk")) == 0
    tab.type("Find a desk or a person", "Ann")
    expect tab.texts(css(".desk-name")) == ["A1"]
  })
}
