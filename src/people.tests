import tasks
import test_tabs { open_tab }
import server/scenarios { TestClient, anonymous, checkpoint, stored_rows }
import ./account { joined, mailed_code, Profile, signed_in }
import ./main { play }
import ./people
import ./reset
import ./roles { Role }

// Returns someone whom the director has invited, and their account's id.
pub fn invited(name: Str, role: Role = :coach) -> (TestClient, Text) {
  (director, since) = (signed_in("director"), checkpoint())
  id = director.send(Server.people.invite(name, "{name}@example.com", role))
  anonymous().send(Server.reset.set_password(mailed_code(name, since), "a-password"))
  (signed_in(name), id)
}

pub fn official(name: Str) -> TestClient { invited(name, :official).0 }

pub fn id_of(director: TestClient, name: Str) -> Text {
  everyone = director.send(Server.people.list())
  copy (everyone.first_where(it => it.email == "{name}@example.com") else panic("not listed")).id
}

test "a director invites another, demotes them, and disables them" with scenarios, test_tabs {
  play(() => {
    (office, since) = (signed_in("director").open_tab("/"), checkpoint())
    office.click("People")
    office.type("Their name", "ann")
    office.type("Their email", "ann@example.com")
    office.type("Their role", "director")
    office.click("Invite")
    anonymous().send(Server.reset.set_password(mailed_code("ann", since), "a-password"))

    ann = signed_in("ann")
    expect ann.send(Server.people.list()).size == 2
    office.click("Make ann@example.com official")
    expect ann.send(Server.people.list()) fails e and e.kind is :forbidden
    office.click("Disable ann@example.com")
    expect ann.send(Server.people.list()) fails e and e.kind is :signed_out
  })
}

// No query shows the name of someone who has no account, so this looks in the store.
fn is_name_saved(name: Str) -> Bool { stored_rows("names").any(row => row.value.contains(name)) }

test "withdrawing an invitation ends its link, forgets its name and frees its address"
    with scenarios, test_tabs {
  play(() => {
    (director, since) = (signed_in("director"), checkpoint())
    _ = director.send(Server.people.invite("Ann", "ann@example.com", :director))
    (code, office) = (mailed_code("ann", since), director.open_tab("/people"))
    expect is_name_saved("Ann")
    office.click("Delete ann@example.com")
    expect not is_name_saved("Ann")
    expect director.send(Server.people.list()).map(it => copy it.name) == ["The director"]
    expect anonymous().send(Server.reset.set_password(code, "a-password")) fails e
      and e.kind is :invalid

    // The role went with the invitation.
    expect joined("ann").send(Server.account.profile()) == Profile { name: "ann", role: :coach }
  })
}

// Their name is in the history of each score that they've entered.
test "someone who has accepted can't be withdrawn, and keeps their name" with scenarios {
  play(() => {
    (ola, ola_id) = invited("ola", :official)
    expect signed_in("director").send(Server.people.withdraw(ola_id)) fails e and e.kind is :invalid
    expect ola.send(Server.account.profile()) == Profile { name: "ola", role: :official }
  })
}

test "an official can't invite anyone, give a role or disable an account" with scenarios {
  play(() => {
    ((ann, ann_id), (_, bo_id)) = (invited("ann", :official), invited("bo"))
    inviting = Server.people.invite("cy", "cy@example.com", :official)
    expect ann.send(inviting) fails e and e.kind is :forbidden
    expect ann.send(Server.people.set_role(ann_id, :director)) fails e and e.kind is :forbidden
    expect ann.send(Server.people.set_disabled(bo_id, true)) fails e and e.kind is :forbidden
  })
}

test "a director can disable another, even the first, but not themselves" with scenarios {
  play(() => {
    ((ann, ann_id), first) = (invited("ann", :director), signed_in("director"))
    ann.send(Server.people.set_disabled(id_of(ann, "director"), true))
    expect first.send(Server.people.list()) fails e and e.kind is :signed_out
    expect ann.send(Server.people.set_disabled(ann_id, true)) fails e and e.kind is :forbidden
  })
}

test "of two directors who demote or disable each other at once, one is left" with scenarios {
  play(() => {
    simulate(only: [], () => {
      (first, (ann, ann_id)) = (signed_in("director"), invited("ann", :director))
      (directors, rivals) = ([first, ann], [ann_id, id_of(ann, "director")])
      is_demotion = each(true, false)
      changes = rivals.map(id => if is_demotion {
        Server.people.set_role(id, :coach)
      } else {
        Server.people.set_disabled(id, true)
      })

      _ = tasks.map_index(2, i => directors[i].post_call(changes[i]))
      expect directors.count(it => it.post_call(Server.people.list()).status() == 200) == 1
    })
  })
}
