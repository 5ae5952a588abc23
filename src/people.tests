import test_tabs
import server/scenarios { anonymous, checkpoint }
import ./desk
import ./helpers { column_texts, id_of, invited, mailed_code, signed_in }
import ./main { play }
import ./reset

test "a supervisor invites a clerk, demotes them, and disables them" with scenarios, test_tabs {
  play(() => {
    (office, since) = (signed_in("admin").open_tab("/"), checkpoint())
    office.click("People")
    office.click("Invite someone")
    office.type("Their name", "ann")
    office.type("Their email", "ann@example.com")
    office.type("Their role", "clerk")
    office.click("Invite")
    anonymous().send(Server.reset.set_password(mailed_code("ann", since), "a-password"))

    ann = signed_in("ann")
    expect ann.send(Server.account.me()).role is :clerk
    expect column_texts(office, 2) == ["admin@example.com", "ann@example.com"]
    office.click("Change ann@example.com")
    office.click("Make rider")
    expect ann.send(Server.desk.overview()) fails e and e.kind is :forbidden
    office.click("Change ann@example.com")
    office.click("Disable")
    expect ann.send(Server.account.me()) fails e and e.kind is :signed_out
  })
}

test "a clerk can't list, invite, promote or disable anyone" with scenarios {
  play(() => {
    role = each(Role.rider, Role.clerk, Role.supervisor)
    ((ann, _), (_, other_id)) = (invited("ann", :clerk), invited("bo", role))
    expect ann.send(Server.people.list()) fails e and e.message == "Only a supervisor can do that."
    expect ann.send(Server.people.invite("cy", "cy@example.com", role)) fails e
      and e.kind is :forbidden
    expect ann.send(Server.people.set_role(other_id, :clerk)) fails e and e.kind is :forbidden
    expect ann.send(Server.people.set_disabled(other_id, true)) fails e and e.kind is :forbidden
  })
}

test "a supervisor can disable another, even the first, but not themselves" with scenarios {
  play(() => {
    ((ann, ann_id), first) = (invited("ann", :supervisor), signed_in("admin"))
    ann.send(Server.people.set_disabled(id_of(ann, "admin"), true))
    expect first.send(Server.people.list()) fails e and e.kind is :signed_out
    expect ann.send(Server.people.set_disabled(ann_id, true)) fails e and e.kind is :forbidden
  })
}
