// An invitation lasts only as long as whoever sent it is a keeper.
import random
import tasks
import test_tabs { css }
import server/scenarios { anonymous, checkpoint, kill, start, TestClient, wait }
import ./account
import ./club {
  accept, id_of, invite, invited, people_listed, Removal, remove, set_disabled, signed_in,
}
import ./main { play }
import ./people
import ./reset
import ./roles { Role }

with scenarios

fn restore(keeper: TestClient, name: Str) {
  set_disabled(keeper, name, false)
  keeper.send(Server.people.set_role(id_of(keeper, name), :keeper))
}

test "disabling or demoting a keeper withdraws their invitations for good, and no others" {
  removal = each(Removal.disabled, :demoted)
  play(() => {
    (first, (kay, _)) = (signed_in("admin"), invited("kay", :keeper))
    (xi, yo) = (invite(kay, "xi", :keeper), invite(kay, "yo"))
    expect accept(invite(kay, "zed"))
    wen = invite(first, "wen")
    kill()
    start([])

    remove(first, "kay", removal)
    if each(false, true) { restore(first, "kay") }
    expect not accept(xi) and not accept(yo)
    expect people_listed(first) == ["Keeper", "kay", "zed", "wen"]

    wait(1h)
    since = checkpoint()
    for name in ["xi", "yo"] {
      anonymous().send(Server.reset.send_link("{name}@example.com"))
    }

    wait(1h)
    expect since.outgoing_calls("MAIL").is_empty()

    expect signed_in("zed").send(Server.account.me()).name == "zed"
    expect accept(wen) and accept(invite(first, "yo"))
  })
}

test "an invitation is its last sender's, and disabling an ordinary member withdraws none" {
  play(() => {
    (first, (kay, _), _) = (signed_in("admin"), invited("kay", :keeper), invited("zed"))
    (_, _) = (invite(kay, "yo"), invite(first, "wen"))
    (yo, wen) = (invite(first, "yo"), invite(kay, "wen"))
    set_disabled(first, "zed", true)
    expect people_listed(first) == ["Keeper", "kay", "zed", "yo", "wen"]
    set_disabled(first, "kay", true)
    expect accept(yo) and not accept(wen)
  })
}

test "People stops listing a disabled keeper's invitations" with test_tabs {
  play(() => {
    _ = invite(invited("kay", :keeper).0, "xi", :keeper)
    tab = signed_in("admin").open_tab("/people")
    expect tab.texts(css(".list small")) == ["keeper", "keeper", "keeper, invited"]
    tab.click("Disable kay@example.com")
    expect tab.texts(css(".list small")) == ["keeper", "keeper"]
  })
}

test "no invitation is left by what's under way as its sender is removed" {
  removal = each(Removal.disabled, :demoted)
  play(() => {
    (first, (kay, kay_id)) = (signed_in("admin"), invited("kay", :keeper))
    racing = [
      match removal {
        :disabled => first.new_call(Server.people.set_disabled(kay_id, true))
        :demoted => first.new_call(Server.people.set_role(kay_id, :member))
      },
      anonymous().new_call(Server.reset.set_password(invite(kay, "xi", :keeper), "a-password")),
      kay.new_call(Server.people.invite("yo", "yo@example.com", :keeper)),
    ]

    simulate(only: [], () => {
      replies = tasks.map_index(3, i => racing[i].send())
      expect replies[0].status() == 200 and replies.all(reply => reply.status() < 500)
      expect people_listed(first)[2..] == if replies[1].status() == 200 { ["xi"] } else { [] }
    })
  })
}

// ## Random stories, compared with a plain model of who may get in

type Step = invite | accept | delete | disable | enable | demote | promote

// `sender` is none once they've accepted. `has_link` is whether their last link should work.
data Account { role: Role, sender: Text? = none, has_link: Bool = false, is_disabled: Bool = false }

fn Account.is_keeper(self) -> Bool { @role is :keeper and @sender is none and not @is_disabled }

const steps: List<Step> = [
  :invite, :invite, :invite, :invite, :accept, :accept, :delete, :disable, :disable, :enable,
  :enable, :demote, :promote, :promote,
]

// Returns how many invitations were lost with their senders.
fn play_story(seed: u64, length: Int) -> Int {
  var rng = random.new(seed), accounts = Map<Text, Account>(), links = Map<Text, Text>(), lost = 0
  accounts["admin"] = Account { role: :keeper }

  for _ in 0..length {
    keepers = accounts.keys().filter(it => accounts.get(it)?.is_keeper() == true)
    actor = keepers[rng.below(keepers.size)]
    step = steps[rng.below(steps.size)]
    choices = match step {
      :invite => List.filled_by(10, i => Text("guest{i}"))
      :accept => links.keys()
      else => accounts.keys()
    }

    names = choices.filter(it => it != actor)
    if names.is_empty() { continue }
    name = names[rng.below(names.size)]
    (keeper, found) = (signed_in(actor), copy accounts.get(name))

    match (step, found) {
      (:invite, _) => {
        if found is some(account) and (account.sender is none or account.is_disabled) { continue }
        role = if rng.below(3) == 0 { Role.member } else { Role.keeper }
        links[name] = invite(keeper, name, role)
        accounts[name] = Account { role, sender: actor, has_link: true }
      }
      (:accept, _) => {
        expect accept(links.get(name) else panic("it was sent")) == (found?.has_link == true)
        if found is some(account) and account.has_link {
          accounts[name] = Account { role: account.role }
        }
      }
      (_, none) => panic("they have an account")
      (:delete, some(account)) => {
        if account.sender is none { continue }
        keeper.send(Server.people.withdraw(id_of(keeper, name)))
        _ = accounts.swap_remove(name)
      }
      (:disable | :enable, some(account)) => {
        is_disabled = step is :disable
        set_disabled(keeper, name, is_disabled)
        has_link = account.has_link and not is_disabled
        accounts[name] = Account { ..account, is_disabled, has_link }
      }
      (:demote | :promote, some(account)) => {
        role = if step is :demote { Role.member } else { Role.keeper }
        keeper.send(Server.people.set_role(id_of(keeper, name), role))
        accounts[name] = Account { ..account, role }
      }
    }

    // However it came about, nobody is left invited by someone who isn't a keeper.
    earlier = copy accounts
    accounts.retain((_, it) => earlier.get(it.sender else return true)?.is_keeper() == true)
    lost += earlier.size - accounts.size

    shown = keeper.send(Server.people.list())
      .map(it => (Text(it.email.cut('@').0), it.role, it.is_invited, it.is_disabled))
    expect shown.sorted_by(it => it.0)
      == accounts
        .map((who, it) => (who, it.role, it.sender is not none, it.is_disabled))
        .sorted_by(it => it.0)
  }

  for name, link in links {
    expect accept(link) == (accounts.get(name)?.has_link == true)
  }

  lost
}

test "whatever keepers do to each other, a link works just while its sender has stayed a keeper" {
  set_time_limit(2m)

  // In each of these stories, someone is removed while an invitation of theirs is open.
  seed = u64(each(1..=5))
  play(() => { expect play_story(seed, 120) > 0 })
}
