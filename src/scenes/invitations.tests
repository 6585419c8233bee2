// What becomes of an invitation when it's canceled, or its sender is disabled or demoted.
import tasks
import test_tabs
import server/scenarios { TestClient, anonymous, checkpoint, kill, start }
import /share/samples { january }
import /src/account { mailed_code, signed_in }
import /src/helpers/clock { jump_to }
import /src/helpers/old_releases {
  code_for_eve, disk_before_senders_and_name_checks, recovered_admin,
}
import /src/main { play }
import /src/people { id_of, invited }
import /src/reset
import /src/roles { Role }

with scenarios, test_tabs

// Returns the code in their link.
fn invite(sender: TestClient, name: Str, role: Role = :writer) -> Text {
  since = checkpoint()
  sender.send(Server.people.invite(name, "{name}@example.com", role))
  mailed_code(name, since)
}

fn joins(code: Str) -> Bool {
  anonymous().send(Server.reset.set_password(code, "a-password")) catch e {
    expect e.code == "bad-link"
    return false
  }

  true
}

test "a coordinator cancels an invitation, and can then invite the same address again" {
  play(() => {
    (cora, _) = invited("cora", :coordinator)
    link = invite(cora, "eve")
    tab = cora.open_tab("/people")
    expect tab.is_visible("eve@example.com · writer")
    for step in ["Change eve@example.com", "Cancel the invitation"] { tab.click(step) }
    expect not tab.is_visible("eve@example.com · writer") and not joins(link)
    expect joins(invite(cora, "eve"))
  })
}

test "disabling an admin cancels their invitations for good, but whoever has joined stays" {
  play(() => {
    ((dee, _), admin) = (invited("dee", :admin), signed_in("admin"))
    link = invite(dee, "eve", :admin)
    expect joins(invite(dee, "gus"))
    kill()
    start([])

    tab = admin.open_tab("/people")
    expect tab.is_visible("eve@example.com · admin")
    for step in ["Change dee@example.com", "Disable"] { tab.click(step) }
    expect not joins(link)
    expect tab.is_visible("Canceled dee's invitation to eve (eve@example.com).")
    expect not tab.is_visible("eve@example.com · admin")
    expect signed_in("gus").send(Server.account.my_name()) == "gus"

    for step in ["Change dee@example.com", "Enable"] { tab.click(step) }
    expect not tab.is_visible("Disabled") and not joins(link)
    expect joins(invite(admin, "eve"))
  })
}

test "a demotion cancels the invitations that they were the last to send, and a promotion none" {
  play(() => {
    ((dee, _), (cora, _), admin) =
      (invited("dee", :admin), invited("cora", :coordinator), signed_in("admin"))
    (eve, _, ida) = (invite(dee, "eve"), invite(dee, "hal"), invite(cora, "ida"))
    hal = invite(admin, "hal")

    tab = admin.open_tab("/people")
    for step in ["Change cora@example.com", "Make admin"] { tab.click(step) }
    expect not tab.screen().contains("Canceled")
    for step in ["Change dee@example.com", "Make coordinator"] { tab.click(step) }
    expect [eve, hal, ida].map(joins) == [false, true, true]
    expect tab.is_visible("Canceled dee's invitation to eve (eve@example.com).")
  })
}

test "an admin is told of every invitation that was canceled, until they dismiss it" {
  play(() => {
    (cora, _) = invited("cora", :coordinator)
    for name in ["eve", "hal"] { _ = invite(cora, name) }
    tab = signed_in("admin").open_tab("/people")
    for step in ["Change cora@example.com", "Make writer"] { tab.click(step) }
    scenarios.wait(20s)
    told = "Canceled cora's invitations to eve (eve@example.com), hal (hal@example.com)."
    expect tab.is_visible(told)
  })
}

test "an invitation that was saved with no sender stays" {
  play(files: disk_before_senders_and_name_checks, () => {
    jump_to(january(9))
    admin = recovered_admin()
    expect admin.send(Server.people.set_disabled(id_of(admin, "dee"), true)).is_empty()
    expect joins(code_for_eve)
  })
}

// ## Any order of events

type Sender = dee | cora
type Guest = eve | hal
type Change = disabled | made(Role)

type Event =
  | invites(Sender, Guest, Role)
  | admin_invites(Guest)
  | promotes(Guest)
  | suspends(Guest)
  | accepts(Guest)
  | changes(Sender, Change)
  | restores(Sender)
  | restart

data Link { guest: Guest, code: Text, sender: Sender?, is_void: Bool = false }

// Dee starts as an admin and Cora as a coordinator, and each has invited one guest.
test "a link works just if it's the latest, and its sender hasn't been disabled or demoted since" (
  earlier: [Event; 5],
  changed: (Sender, Change),
  later: [Event; 3],
) {
  set_time_limit(2m)
  play(() => {
    (_, _, admin) = (invited("dee", :admin), invited("cora", :coordinator), signed_in("admin"))
    var links = List<Link>(), members = Set<Guest>()
    opening: List<Event> = [:invites(:dee, :eve, :admin), :invites(:cora, :hal, :writer)]
    for event in opening + earlier + [Event.changes(changed.0, changed.1)] + later {
      everyone = Map.of(admin.send(Server.people.list()), it => (it.name, it))
      match event {
        :invites(sender, guest, role) if not everyone[sender.name].is_disabled =>
          try_inviting(edit links, sender, guest, role)
        :admin_invites(guest) => try_inviting(edit links, none, guest, :writer)
        :promotes(guest) if everyone.get(guest.name) is some(person) =>
          expect admin.post_call(Server.people.set_role(person.id, :admin)).status() == 200
        :suspends(guest) if everyone.get(guest.name) is some(person) and person.is_invited =>
          expect admin.post_call(Server.people.set_disabled(person.id, true)).status() == 200
        :accepts(guest) if links.last_where(it => it.guest == guest) is some(link) => {
          can_join = not link.is_void and not everyone[guest.name].is_disabled
          expect joins(link.code) == can_join
          if can_join {
            members.add(guest)
            links.retain(it => it.guest != guest)
          }
        }
        :changes(sender, change) => {
          person = everyone[sender.name]
          reply = match change {
            :disabled => admin.post_call(Server.people.set_disabled(person.id, true))
            :made(role) => admin.post_call(Server.people.set_role(person.id, role))
          }

          expect reply.status() == 200
          if change is :made(role) and role.rank() >= person.role.rank() { continue }
          for edit link in links {
            if link.sender == sender { link.is_void = true }
          }
        }
        :restores(sender) => {
          id = everyone[sender.name].id
          expect admin.post_call(Server.people.set_disabled(id, false)).status() == 200
          expect admin.post_call(Server.people.set_role(id, :admin)).status() == 200
        }
        :restart => {
          kill()
          start([])
        }
        else => {}
      }
    }

    everyone = Map.of(admin.send(Server.people.list()), it => (it.name, it))
    for guest in Guest.all {
      is_awaited = links.any(it => it.guest == guest and not it.is_void)
      expect everyone.has(guest.name) == (is_awaited or members.has(guest))
    }

    for link in links {
      expect joins(link.code) == (not link.is_void and not everyone[link.guest.name].is_disabled)
    }
  })
}

// With no sender, the first admin invites them. Who may invite whom is tested in people.tests.
fn try_inviting(edit links: List<Link>, sender: Sender?, guest: Guest, role: Role) {
  code = invite(signed_in(sender?.name else "admin"), guest.name, role) catch _ { return }
  for edit link in links {
    if link.guest == guest { link.is_void = true }
  }

  links.push(Link { guest, code, sender })
}

test "an invitation that's sent as its sender is removed doesn't outlast them" {
  demotes = each(false, true)
  play(() => {
    ((dee, dee_id), admin) = (invited("dee", :admin), signed_in("admin"))
    simulate(only: [], () => {
      _ = tasks.all(
        () => dee.post_call(Server.people.invite("eve", "eve@example.com", :writer)),
        () => if demotes {
          admin.post_call(Server.people.set_role(dee_id, :writer))
        } else {
          admin.post_call(Server.people.set_disabled(dee_id, true))
        },
      )
    })

    expect admin.send(Server.people.list()).map(it => it.name).sorted() == ["Admin", "dee"]
  })
}
