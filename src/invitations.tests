// An invitation only lasts while the supervisor who sent it does.
import server/scenarios { TestClient, anonymous, checkpoint, wait }
import ./account { mailed_code, signed_in }
import ./main { play }
import ./people { id_of, invited }
import ./reset
import ./roles { Role }

// Returns the code in the link that they're mailed.
fn invite(supervisor: TestClient, name: Str, role: Role) -> Text {
  since = checkpoint()
  supervisor.send(Server.people.invite(name, "{name}@example.com", role))
  mailed_code(name, since)
}

fn accepts(code: Str) -> Bool {
  status = anonymous().post_call(Server.reset.set_password(code, "a-password")).status()
  expect status is 200 | 400
  status == 200
}

fn role_of(name: Str) -> Role { signed_in(name).send(Server.account.me()).role }

fn listed_names(supervisor: TestClient) -> List<Text> {
  supervisor.send(Server.people.list()).map(it => it.name)
}

test "a supervisor who is disabled or demoted loses the invitations that they were the last to send"
    with scenarios {
  is_disabled = each(true, false)
  play(() => {
    (admin, (sofia, sofia_id)) = (signed_in("admin"), invited("sofia", :supervisor))
    noras = invite(sofia, "nora", :supervisor)
    expect accepts(invite(sofia, "omar", :clerk))
    _ = invite(sofia, "pilar", :clerk)
    pilars = invite(admin, "pilar", :clerk)
    (remove, restore) = if is_disabled {
      (Server.people.set_disabled(sofia_id, true), Server.people.set_disabled(sofia_id, false))
    } else {
      (Server.people.set_role(sofia_id, :clerk), Server.people.set_role(sofia_id, :supervisor))
    }

    admin.send(remove)
    expect not accepts(noras)
    expect listed_names(admin) == ["Admin", "sofia", "omar", "pilar"]
    since = checkpoint()
    anonymous().send(Server.reset.send_link("nora@example.com"))
    wait(1m)
    expect since.outgoing_calls("MAIL nora@example.com").is_empty()
    expect role_of("omar") is :clerk and accepts(pilars) and role_of("pilar") is :clerk

    admin.send(restore)
    expect not accepts(noras)
    expect accepts(invite(admin, "nora", :supervisor)) and role_of("nora") is :supervisor
  })
}
