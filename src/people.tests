import random
import tasks
import test_tabs { css }
import server/scenarios { TestClient, anonymous, checkpoint, kill, start, wait }
import ./main { play }
import ./people
import ./reset
import ./roles { Role }
import ./testing/staff { hired, id_of, invited, mailed_code, signed_in }

test "a manager invites an inspector, makes them an agent, and disables them"
    with scenarios, test_tabs {
  play(() => {
    (office, since) = (signed_in("admin").open_tab("/"), checkpoint())
    office.click("People")
    office.type("Their name", "ann")
    office.type("Their email", "ann@example.com")
    office.type("Their role", "Inspector")
    office.click("Invite")
    anonymous().send(Server.reset.set_password(mailed_code("ann", since), "a-password"))

    ann = signed_in("ann")
    expect ann.send(Server.account.me()).duties == [:inspect]
    office.click("Change ann@example.com")
    office.click("Make agent")
    expect ann.send(Server.account.me()).duties == [:serve]
    office.click("Change ann@example.com")
    office.click("Disable")
    expect ann.send(Server.account.me()) fails e and e.kind is :signed_out
  })
}

test "only a manager can invite someone, give a role or disable an account" with scenarios {
  play(() => {
    ((ann, ann_id), (_, bo_id)) =
      (invited("ann", each(Role.agent, Role.inspector)), invited("bo", :agent))
    inviting = Server.people.invite("cy", "cy@example.com", :agent)
    expect ann.send(inviting) fails e and e.kind is :forbidden
    expect ann.send(Server.people.set_role(ann_id, :manager)) fails e and e.kind is :forbidden
    expect ann.send(Server.people.set_disabled(bo_id, true)) fails e and e.kind is :forbidden
  })
}

test "a manager can disable another, even the first, but not themselves" with scenarios {
  play(() => {
    ((ann, ann_id), first) = (invited("ann", :manager), signed_in("admin"))
    ann.send(Server.people.set_disabled(id_of(ann, "admin"), true))
    expect first.send(Server.people.list()) fails e and e.kind is :signed_out
    expect ann.send(Server.people.set_disabled(ann_id, true)) fails e and e.kind is :forbidden
  })
}

// ## When an invitation's sender leaves their post

// Returns the code in the invitation's link.
fn invite_as(role: Role, sender: TestClient, name: Str) -> Text {
  since = checkpoint()
  sender.send(Server.people.invite(name, "{name}@example.com", role))
  mailed_code(name, since)
}

fn is_accepted(code: Str) -> Bool {
  anonymous().send(Server.reset.set_password(code, "a-password")) catch e {
    expect e.code == "bad-link"
    return false
  }

  true
}

test "a disabled manager can't get back in by an invitation that they sent" with scenarios {
  play(() => {
    (ann, ann_id) = invited("ann", :manager)
    code = invite_as(:manager, ann, "spare")
    signed_in("admin").send(Server.people.set_disabled(ann_id, true))
    expect not is_accepted(code)
  })
}

test "a withdrawn invitation stays so, whatever its address asks for, until it's sent afresh"
    with scenarios, test_tabs {
  play(() => {
    (ann, first) = (hired("ann", :manager), signed_in("admin"))
    expect is_accepted(invite_as(:agent, ann, "bo"))
    invitation = invite_as(:manager, ann, "cy")
    wait(11m)  // An address is only sent one link in ten minutes.
    asked = checkpoint()
    anonymous().send(Server.reset.send_link("cy@example.com"))
    forgotten = mailed_code("cy", asked)
    kill()
    start([])

    office = first.open_tab("/people")
    for choice in ["Disable", "Enable"] {
      office.click("Change ann@example.com")
      office.click(choice)
      expect office.texts(css(".list small"))
        == ["admin@example.com", "ann@example.com", "bo@example.com"]
      expect signed_in("bo").send(Server.account.me()).name == "bo"
      expect not is_accepted(invitation) and not is_accepted(forgotten)
      wait(11m)
      since = checkpoint()
      anonymous().send(Server.reset.send_link("cy@example.com"))
      wait(1m)
      expect since.outgoing_calls("MAIL").is_empty()
    }

    expect is_accepted(invite_as(:agent, first, "cy"))
    expect signed_in("cy").send(Server.account.me()).role is :agent
  })
}

test "an invitation belongs to whoever sent it last" with scenarios {
  play(() => {
    ((ann, ann_id), first) = (invited("ann", :manager), signed_in("admin"))
    role = each(Role.agent, Role.manager)
    (to_bo, to_cy) = (invite_as(role, ann, "bo"), invite_as(role, ann, "cy"))
    sent_again = invite_as(role, first, "bo")
    first.send(Server.people.set_role(ann_id, :agent))
    expect not is_accepted(to_bo) and not is_accepted(to_cy) and is_accepted(sent_again)
  })
}

test "a manager who is being disabled leaves no invitation behind, and no account is lost"
    with scenarios {
  play(() => {
    ((ann, ann_id), first) = (invited("ann", :manager), signed_in("admin"))
    code = invite_as(:agent, ann, "bo")
    simulate(only: [], () => {
      replies = tasks.map_index(3, i => match i {
        0 => ann.post_call(Server.people.invite("cy", "cy@example.com", :manager))
        1 => anonymous().post_call(Server.reset.set_password(code, "a-password"))
        else => first.post_call(Server.people.set_disabled(ann_id, true))
      })

      expect replies[2].status() == 200
      everyone = first.send(Server.people.list())
      expect not everyone.any(it => it.is_invited)
      expect everyone.any(it => it.name == "bo") == (replies[1].status() == 200)
    })
  })
}

// What the test below remembers of an account. It has a link until its invitation is accepted.
data Account { role: Role, is_disabled: Bool = false, link: Link? = none }
data Link { sender: Text, code: Text? }
type Move = invite | accept | withdraw | give_role | disable_or_enable

fn is_in_post(account: Account) -> Bool {
  account.role is :manager and not account.is_disabled and account.link is none
}

test "whatever managers do, an invitation lasts just as long as its last sender is in post" (
  seed: u8,
) with scenarios {
  set_time_limit(5m)
  play(() => {
    var rng = random.new(seed), accounts = Map<Text, Account>(), dead_codes = List<Text>()
    accounts["admin"] = Account { role: :manager }
    for name in ["ann", "bo"] {
      _ = hired(name, :manager)
      accounts[name] = Account { role: :manager }
    }

    for _ in 0..40 {
      managers = accounts.keys().filter(name => is_in_post(accounts.get(name) else never))
      actor = managers[rng.below(managers.size)]
      others = ["admin", "ann", "bo", "cy", "di", "ed"].filter(name => name != actor)
      client = signed_in(actor)
      try_a_move(client, actor, others[rng.below(others.size)], edit accounts, edit rng)

      for name, account in copy accounts {
        link = account.link else continue
        if is_in_post(accounts.get(link.sender) else never) { continue }
        _ = accounts.swap_remove(name)
        if link.code is some(code) { dead_codes.push(code) }
      }

      listed = client.send(Server.people.list()).map(it => "{it.email} {it.is_invited}")
      expect listed.sorted()
        == accounts.map((name, it) => "{name}@example.com {it.link is not none}").sorted()
    }

    for code in dead_codes { expect not is_accepted(code) }
  })
}

fn try_a_move(
  client: TestClient,
  actor: Str,
  name: Str,
  edit accounts: Map<Text, Account>,
  edit rng: random.Rng,
) {
  role = [Role.manager, :manager, :inspector, :agent][rng.below(4)]
  if not accounts.has(name) {
    link = Link { sender: actor, code: invite_as(role, client, name) }
    accounts[name] = Account { role, link }
    return
  }

  var account = accounts.swap_remove(name) else never
  match Move.all[rng.below(Move.all.size)] {
    :invite if account.link is not none and not account.is_disabled => {
      account = Account { role, link: Link { sender: actor, code: invite_as(role, client, name) } }
    }
    :accept if account.link?.code is some(code) => {
      expect is_accepted(code)
      account.link = none
    }
    :withdraw if account.link is not none => {
      client.send(Server.people.withdraw(id_of(client, name)))
      return
    }
    :give_role => {
      client.send(Server.people.set_role(id_of(client, name), role))
      account.role = role
    }
    :disable_or_enable => {
      account.is_disabled = not account.is_disabled
      client.send(Server.people.set_disabled(id_of(client, name), account.is_disabled))
      if edit account.link is some(link) { link.code = none }  // Disabling someone ends their link.
    }
    else => {}
  }

  accounts[name] = account
}
