// An invitation lasts only as long as whoever sent it is a keeper.
import test_tabs { css }
import server/scenarios { anonymous, checkpoint, kill, start, TestClient, wait }
import ./account { mailed_code, signed_in }
import ./leavers { set_disabled }
import ./main { play }
import ./people { id_of, invited }
import ./reset
import ./roles { Role }

with scenarios

// Returns the code in their link.
pub fn invite(keeper: TestClient, name: Str, role: Role = :member) -> Text {
  since = checkpoint()
  keeper.send(Server.people.invite(name, "{name}@example.com", role))
  mailed_code(name, since)
}

// Returns whether the link worked.
pub fn accept(code: Str) -> Bool {
  anonymous().send(Server.reset.set_password(code, "a-password")) catch e {
    expect e.code == "bad-link"
    return false
  }

  true
}

// The names under People.
pub fn listed(keeper: TestClient) -> List<Text> {
  keeper.send(Server.people.list()).map(it => it.name)
}

pub type Removal = disabled | demoted

pub fn remove(keeper: TestClient, name: Str, removal: Removal) {
  match removal {
    :disabled => set_disabled(keeper, name, true)
    :demoted => keeper.send(Server.people.set_role(id_of(keeper, name), :member))
  }
}

fn restore(keeper: TestClient, name: Str) {
  set_disabled(keeper, name, false)
  keeper.send(Server.people.set_role(id_of(keeper, name), :keeper))
}

test "disabling or demoting a keeper withdraws their invitations for good, and no others" {
  removal = each(Removal.disabled, :demoted)
  play(() => {
    (first, (kay, _)) = (signed_in("admin"), invited("kay", :keeper))
    (xi, yo) = (invite(kay, "xi", :keeper), invite(kay, "yo"))
    expect accept(invite(kay, "zed"))
    wen = invite(first, "wen")
    kill()
    start([])

    remove(first, "kay", removal)
    if each(false, true) { restore(first, "kay") }
    expect not accept(xi) and not accept(yo)
    expect listed(first) == ["Keeper", "kay", "zed", "wen"]

    wait(1h)
    since = checkpoint()
    for name in ["xi", "yo"] {
      anonymous().send(Server.reset.send_link("{name}@example.com"))
    }

    wait(1h)
    expect since.outgoing_calls("MAIL").is_empty()

    expect signed_in("zed").send(Server.account.me()).name == "zed"
    expect accept(wen) and accept(invite(first, "yo"))
  })
}

test "an invitation is its last sender's, and disabling an ordinary member withdraws none" {
  play(() => {
    (first, (kay, _), _) = (signed_in("admin"), invited("kay", :keeper), invited("zed"))
    (_, _) = (invite(kay, "yo"), invite(first, "wen"))
    (yo, wen) = (invite(first, "yo"), invite(kay, "wen"))
    set_disabled(first, "zed", true)
    expect listed(first) == ["Keeper", "kay", "zed", "yo", "wen"]
    set_disabled(first, "kay", true)
    expect accept(yo) and not accept(wen)
  })
}

test "People stops listing a disabled keeper's invitations" with test_tabs {
  play(() => {
    _ = invite(invited("kay", :keeper).0, "xi", :keeper)
    tab = signed_in("admin").open_tab("/people")
    expect tab.texts(css(".list small")) == ["keeper", "keeper", "keeper, invited"]
    tab.click("Disable kay@example.com")
    expect tab.texts(css(".list small")) == ["keeper", "keeper"]
  })
}
