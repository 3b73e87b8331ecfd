import test_tabs
import server/scenarios { anonymous, checkpoint }
import ./helpers/accounts { id_of, invited, mailed_code, signed_in }
import ./main { play }
import ./people
import ./reset

test "an admin invites someone as a director, demotes them, and disables them"
    with scenarios, test_tabs {
  play(() => {
    (office, since) = (signed_in("admin").open_tab("/account"), checkpoint())
    office.click("People")
    office.type("Their name", "ann")
    office.type("Their email", "ann@example.com")
    office.type("Their role", "director")
    office.click("Invite")
    anonymous().send(Server.reset.set_password(mailed_code("ann", since), "a-password"))

    ann = signed_in("ann")
    expect ann.send(Server.people.list()).size == 2
    office.click("Make ann@example.com member")
    expect ann.send(Server.people.list()) fails e and e.kind is :forbidden
    office.click("Disable ann@example.com")
    expect ann.send(Server.people.list()) fails e and e.kind is :signed_out
  })
}

test "only a director withdraws an invitation, which ends its link" with scenarios {
  play(() => {
    ((ann, ann_id), (bo, _)) = (invited("ann"), invited("bo", :director))
    since = checkpoint()
    bo.send(Server.people.invite("cy", "cy@example.com", :member))
    (code, withdrawing) = (mailed_code("cy", since), Server.people.withdraw(id_of(bo, "cy")))
    expect ann.send(withdrawing) fails e and e.kind is :forbidden
    bo.send(withdrawing)
    expect anonymous().send(Server.reset.set_password(code, "a-password")) fails _

    // Ann has accepted hers.
    expect bo.send(Server.people.withdraw(ann_id)) fails _
    expect bo.send(Server.people.list()).map(person => person.name).sorted()
      == ["Admin", "ann", "bo"]
  })
}

test "directors can't give a role, or change their equals or an admin" with scenarios {
  play(() => {
    ((ann, _), _) = (invited("ann", :director), invited("bo", :director))
    inviting = Server.people.invite("cy", "cy@example.com", :director)
    expect ann.send(inviting) fails e and e.kind is :forbidden
    for person in ann.send(Server.people.list()) {
      expect ann.send(Server.people.set_disabled(person.id, true)) fails e and e.kind is :forbidden
    }
  })
}

test "an admin can disable another, even the first, but not themselves" with scenarios {
  play(() => {
    ((ann, ann_id), first) = (invited("ann", :admin), signed_in("admin"))
    ann.send(Server.people.set_disabled(id_of(ann, "admin"), true))
    expect first.send(Server.people.list()) fails e and e.kind is :signed_out
    expect ann.send(Server.people.set_disabled(ann_id, true)) fails e and e.kind is :forbidden
  })
}
