import test_tabs { css }
import server/scenarios { anonymous, checkpoint }
import ./helpers/accounts { account_of, invited, joined, mailed_code, signed_in }
import ./helpers/office { admin_with_desks, seating_chart }
import ./main { play }
import ./people
import ./reset

test "an admin invites someone as a manager, demotes them, and disables them"
    with scenarios, test_tabs {
  play(() => {
    (office, since) = (signed_in("admin").open_tab("/"), checkpoint())
    office.click("People")
    office.click("Invite someone")
    office.type("Their name", "ann")
    office.type("Their email", "ann@example.com")
    office.type("Their role", "manager")
    office.click("Invite")
    office.click("Done")
    anonymous().send(Server.reset.set_password(mailed_code("ann", since), "a-password"))

    ann = signed_in("ann")
    expect ann.send(Server.people.list()).size == 2
    office.click("Change ann@example.com")
    office.click("Make employee")
    expect ann.send(Server.people.list()) fails e and e.kind is :forbidden
    office.click("Change ann@example.com")
    office.click("Disable…")
    office.click("Disable")
    expect ann.send(Server.people.list()) fails e and e.kind is :signed_out
  })
}

test "a manager can't give a role, or change their equals or an admin" with scenarios {
  play(() => {
    ((ann, _), _) = (invited("ann", :manager), invited("bo", :manager))
    inviting = Server.people.invite("cy", "cy@example.com", :manager)
    expect ann.send(inviting) fails e and e.kind is :forbidden
    for person in ann.send(Server.people.list()) {
      expect ann.send(Server.people.set_disabled(person.id, true)) fails e and e.kind is :forbidden
    }
  })
}

test "an admin can disable another, even the first, but not themselves" with scenarios {
  play(() => {
    ((ann, ann_id), first) = (invited("ann", :admin), signed_in("admin"))
    ann.send(Server.people.set_disabled(account_of(ann, "admin").id, true))
    expect first.send(Server.people.list()) fails e and e.kind is :signed_out
    expect ann.send(Server.people.set_disabled(ann_id, true)) fails e and e.kind is :forbidden
  })
}

test "someone is invited straight to a desk, which a withdrawal frees" with scenarios, test_tabs {
  play(() => {
    (admin, _) = (admin_with_desks("A1, A2"), joined("bo"))
    tab = admin.open_tab("/people")
    tab.click("Invite someone")
    tab.type("Their name", "Cy")
    tab.type("Their email", "cy@example.com")
    tab.type("Their desk", "A2, East")
    tab.click("Invite")
    tab.click("Done")
    expect tab.texts(css(".person strong")) == ["Admin", "bo", "Cy"]
    expect tab.texts(css(".person-desk")) == ["", "A2"] and tab.count("Needs a desk") == 1
    expect tab.is_visible("3 accounts, 1 waiting for a desk")

    tab.click("Change cy@example.com")
    tab.click("Withdraw the invitation")
    expect seating_chart(admin) == ""
  })
}
