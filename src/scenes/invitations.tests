// What becomes of someone's invitations when they're disabled or demoted.
import test_tabs { css }
import server/scenarios { TestClient, anonymous, checkpoint, kill, start }
import /src/account { mailed_code, signed_in }
import /src/main { play }
import /src/people { id_of, invited }
import /src/reset
import /src/roles { Role }

with scenarios, test_tabs

// Returns the code in their link.
fn invite(sender: TestClient, name: Str, role: Role = :writer) -> Text {
  since = checkpoint()
  sender.send(Server.people.invite(name, "{name}@example.com", role))
  mailed_code(name, since)
}

fn joins(code: Str) -> Bool {
  anonymous().send(Server.reset.set_password(code, "a-password")) catch e {
    expect e.message == "That link has expired or has been used. Ask for a new one."
    return false
  }

  true
}

test "disabling an admin cancels their invitations for good, but whoever has joined stays" {
  play(() => {
    ((dee, _), admin) = (invited("dee", :admin), signed_in("admin"))
    link = invite(dee, "eve", :admin)
    expect joins(invite(dee, "gus"))
    kill()
    start([])

    tab = admin.open_tab("/people")
    expect tab.is_visible("eve@example.com · admin")
    for step in ["Change dee@example.com", "Disable"] { tab.click(step) }
    expect not joins(link)
    expect tab.is_visible("Canceled dee's invitation to eve (eve@example.com).")
    expect not tab.is_visible("eve@example.com · admin")
    expect signed_in("gus").send(Server.account.my_name()) == "gus"

    for step in ["Change dee@example.com", "Enable"] { tab.click(step) }
    expect not tab.is_visible("Disabled") and not joins(link)
    expect joins(invite(admin, "eve"))
  })
}

test "a demotion cancels the invitations that they were the last to send, and a promotion none" {
  play(() => {
    ((dee, _), (cora, _), admin) =
      (invited("dee", :admin), invited("cora", :coordinator), signed_in("admin"))
    (eve, _, ida) = (invite(dee, "eve"), invite(dee, "hal"), invite(cora, "ida"))
    hal = invite(admin, "hal")

    tab = admin.open_tab("/people")
    for step in ["Change cora@example.com", "Make admin"] { tab.click(step) }
    expect not tab.screen().contains("Canceled")
    for step in ["Change dee@example.com", "Make coordinator"] { tab.click(step) }
    expect [eve, hal, ida].map(joins) == [false, true, true]
    expect tab.is_visible("Canceled dee's invitation to eve (eve@example.com).")
  })
}
