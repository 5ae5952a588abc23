// An invitation lasts until it's accepted or withdrawn, or its sender stops being a supervisor.
import random
import tasks
import test_tabs { css }
import server/scenarios { TestClient, anonymous, checkpoint, kill, start, wait }
import ./account
import ./helpers { column_texts, create_account, id_of, invited, mailed_code, signed_in }
import ./main { play }
import ./people
import ./reset
import ./roles { Role }

// Returns the code in the link that they're mailed.
fn invite(supervisor: TestClient, name: Str, role: Role) -> Text {
  since = checkpoint()
  supervisor.send(Server.people.invite(name, "{name}@example.com", role))
  mailed_code(name, since)
}

fn accepts(code: Str) -> Bool {
  status = anonymous().post_call(Server.reset.set_password(code, "a-password")).status()
  expect status is 200 | 400
  status == 200
}

fn role_of(name: Str) -> Role { signed_in(name).send(Server.account.me()).role }

fn listed_names(supervisor: TestClient) -> List<Text> {
  supervisor.send(Server.people.list()).map(it => it.name)
}

test "a supervisor who is disabled or demoted loses the invitations that they were the last to send"
    with scenarios {
  is_disabled = each(true, false)
  play(() => {
    (admin, (sofia, sofia_id)) = (signed_in("admin"), invited("sofia", :supervisor))
    noras = invite(sofia, "nora", :supervisor)
    expect accepts(invite(sofia, "omar", :clerk))
    _ = invite(sofia, "pilar", :clerk)
    pilars = invite(admin, "pilar", :clerk)
    (remove, restore) = if is_disabled {
      (Server.people.set_disabled(sofia_id, true), Server.people.set_disabled(sofia_id, false))
    } else {
      (Server.people.set_role(sofia_id, :clerk), Server.people.set_role(sofia_id, :supervisor))
    }

    admin.send(remove)
    expect not accepts(noras)
    expect listed_names(admin) == ["Admin", "sofia", "omar", "pilar"]
    since = checkpoint()
    anonymous().send(Server.reset.send_link("nora@example.com"))
    wait(1m)
    expect since.outgoing_calls("MAIL nora@example.com").is_empty()
    expect role_of("omar") is :clerk and accepts(pilars) and role_of("pilar") is :clerk

    admin.send(restore)
    expect not accepts(noras)
    expect accepts(invite(admin, "nora", :supervisor)) and role_of("nora") is :supervisor
  })
}

test "someone who is invited can only join by themselves once that's withdrawn"
    with scenarios, test_tabs {
  play(() => {
    admin = signed_in("admin")
    code = invite(admin, "nora", :clerk)
    office = admin.open_tab("/people")
    expect column_texts(office, 4) == ["Active", "Invited"]
    refused = create_account("nora")
    expect refused.has_text(css("form"), "You've already been invited.")
    refused.close()

    office.click("Change nora@example.com")
    office.click("Withdraw invitation")
    expect column_texts(office, 2) == ["admin@example.com"] and not accepts(code)
    expect create_account("nora").is_visible("Sign out") and role_of("nora") is :rider
  })
}

// ## Random steps

table Step     | weight: Int {
  invite       | 6
  accept       | 2
  withdraw     | 1
  shut_out     | 1
  set_role     | 3
  set_disabled | 3
  restart      | 1
}

data Sender { name: Text, id: Text, role: Role = :supervisor, is_disabled: Bool = false }

// `is_shut_out` says that the invited account is itself disabled.
data Waiting { sender: Text, code: Text, is_shut_out: Bool = false }

test "a link works just while its last sender has been a supervisor ever since" (seed: u16)
    with scenarios {
  set_time_limit(2m)
  play(() => {
    admin = signed_in("admin")
    var rng = random.new(seed), waiting = Map<Text, Waiting>(), dead_codes = List<Text>()
    var senders = ["sofia", "sara"].map(name => Sender { name, id: invited(name, :supervisor).1 })
    var accepted = List<Text>()
    steps = Step.all.flat_map(step => List.filled(step.weight, step))
    for _ in 0..40 {
      edit sender = senders[rng.below(senders.size)]
      (guest, role) = (Text("guest{accepted.size + rng.below(3)}"), Role.all[rng.below(3)])
      match steps[rng.below(steps.size)] {
        :invite => {
          if not sender.is_supervisor() or accepted.has(guest) { continue }
          if waiting.get(guest)?.is_shut_out == true { continue }
          code = invite(signed_in(sender.name), guest, role)
          waiting[guest] = Waiting { sender: sender.name, code }
        }
        :accept => if waiting.get(guest) is some(sent) and not sent.is_shut_out {
          expect accepts(sent.code)
          _ = waiting.swap_remove(guest)
          accepted.push(guest)
        }
        :withdraw => if waiting.swap_remove(guest) is some(sent) {
          admin.send(Server.people.withdraw(id_of(admin, guest)))
          dead_codes.push(sent.code)
        }
        :shut_out => if edit waiting.get(guest) is some(sent) {
          admin.send(Server.people.set_disabled(id_of(admin, guest), true))
          sent.is_shut_out = true
        }
        :set_role => {
          sender.role = if rng.below(2) == 0 { :supervisor } else { role }
          admin.send(Server.people.set_role(sender.id, sender.role))
        }
        :set_disabled => {
          sender.is_disabled = rng.below(3) == 0
          admin.send(Server.people.set_disabled(sender.id, sender.is_disabled))
        }
        :restart => {
          kill()
          start([])
        }
      }

      for name, sent in copy waiting {
        if sent.sender != sender.name or sender.is_supervisor() { continue }
        _ = waiting.swap_remove(name)
        dead_codes.push(sent.code)
      }

      expect listed_names(admin)[3..].sorted() == (accepted + waiting.keys()).sorted()
    }

    expect dead_codes.all(code => not accepts(code))
    expect waiting.all((_, sent) => accepts(sent.code) == not sent.is_shut_out)
  })
}

fn Sender.is_supervisor(self) -> Bool { @role is :supervisor and not @is_disabled }

test "an invitation that races its sender's removal doesn't outlast it" with scenarios {
  is_disabled = each(true, false)
  play(() => {
    (admin, (sofia, sofia_id)) = (signed_in("admin"), invited("sofia", :supervisor))
    code = invite(sofia, "omar", :supervisor)
    people = [copy admin, copy sofia, anonymous()]
    racing = [
      if is_disabled {
        Server.people.set_disabled(sofia_id, true)
      } else {
        Server.people.set_role(sofia_id, :clerk)
      },
      Server.people.invite("nora", "nora@example.com", :supervisor),
      Server.reset.set_password(code, "a-password"),
    ]
    statuses =
      simulate(only: [], () => tasks.map_index(3, i => people[i].post_call(racing[i]).status()))
    expect statuses[0] == 200 and statuses[1] is 200 | 401 | 403 and statuses[2] is 200 | 400
    expect listed_names(admin)[2..] == if statuses[2] == 200 { ["omar"] } else { [] }
  })
}
