import tasks
import test_tabs { open_tab }
import server/scenarios { TestClient, anonymous, checkpoint, consistently, start }
import ./account { mailed_code, signed_in }
import ./firm { Colleague, Firm, bid, defense, lease }
import ./main { play }
import ./people
import ./reset
import ./roles { Role }
import ./matters { Details }
import ./overview
import ./rows { MatterId, UserName }
import ./screens { table_rows }
import ./ties

// Returns someone whom the admin has invited, and their account's id.
pub fn invited(name: Str, role: Role = :lawyer) -> (TestClient, Text) {
  (admin, since) = (signed_in("admin"), checkpoint())
  login = name.lower_ascii()
  admin.send(Server.people.invite(name, "{login}@example.com", role))
  anonymous().send(Server.reset.set_password(mailed_code(login, since), "a-password"))
  (signed_in(login), id_of(admin, login))
}

pub fn id_of(staff: TestClient, name: Str) -> Text {
  everyone = staff.send(Server.people.list())
  copy (everyone.first_where(it => it.email == "{name}@example.com") else panic("not listed")).id
}

test "an admin invites someone as an officer, demotes them, and disables them"
    with scenarios, test_tabs {
  play(() => {
    (office, since) = (signed_in("admin").open_tab("/account"), checkpoint())
    office.click("People")
    office.click("Invite someone")
    office.type("Their name", "ann")
    office.type("Their email", "ann@example.com")
    office.type("Their role", "Conflicts officer")
    office.click("Invite")
    anonymous().send(Server.reset.set_password(mailed_code("ann", since), "a-password"))

    ann = signed_in("ann")
    expect ann.send(Server.people.list()).size == 2
    office.click("Change ann's account")
    office.click("Make lawyer")
    office.click("Change role")
    expect ann.send(Server.people.list()) fails e and e.kind is :forbidden
    office.click("Change ann's account")
    office.click("Disable")
    expect ann.send(Server.people.list()) fails e and e.kind is :signed_out
  })
}

test "an officer can't give a role, or change their equals or an admin" with scenarios {
  play(() => {
    ((ann, _), _) = (invited("ann", :officer), invited("bo", :officer))
    inviting = Server.people.invite("cy", "cy@example.com", :officer)
    expect ann.send(inviting) fails e and e.kind is :forbidden
    for person in ann.send(Server.people.list()) {
      expect ann.send(Server.people.set_disabled(person.id, true)) fails e and e.kind is :forbidden
    }
  })
}

test "an admin can disable another, even the first, but not themselves" with scenarios {
  play(() => {
    ((ann, ann_id), first) = (invited("ann", :admin), signed_in("admin"))
    ann.send(Server.people.set_disabled(id_of(ann, "admin"), true))
    expect first.send(Server.people.list()) fails e and e.kind is :signed_out
    expect ann.send(Server.people.set_disabled(ann_id, true)) fails e and e.kind is :forbidden
  })
}

test "the list has each person's role, and the matters that they can work on"
    with scenarios, test_tabs {
  play(() => {
    firm = Firm()
    firm.oppose(bid, defense)
    for id in [bid, defense, lease] { firm.assign(firm.ann, id) }
    firm.ann.open(bid)
    firm.olga.send(Server.people.set_disabled(firm.cy.id, true))
    expect table_rows(firm.olga.open_tab("/people")) == [
      "Admin | admin@example.com | Admin |  | ",
      "Ann | ann@example.com | Lawyer | 2 | ",
      "Bo | bo@example.com | Lawyer | 0 | ",
      "Cy Disabled | cy@example.com | Lawyer |  | ",
      "Olga | olga@example.com | Conflicts officer |  | ",
    ]
  })
}

test "a lawyer can't be given a clean slate by a new invitation" with scenarios {
  play(() => {
    firm = Firm()
    firm.put_to_work(firm.ann, bid)
    firm.olga.send(Server.people.set_disabled(firm.ann.id, each(false, true)))
    expect firm.olga.send(Server.people.invite(" ANN", "new@example.com", :lawyer)) fails e
      and e.message.contains("already has an account")
    expect firm.olga.send(Server.people.invite("Anna", "ann@example.com", :lawyer)) fails _
    expect firm.olga.send(Server.people.withdraw(firm.ann.id)) fails _
    expect firm.standing(firm.ann, bid) is :working
  })
}

test "a doubled space doesn't give a returning lawyer a clean slate" with scenarios {
  play(() => {
    admin = signed_in("admin")
    admin.send(Server.people.invite("Ann Lee", "ann@example.com", :lawyer))
    expect admin.send(Server.people.invite("Ann  Lee", "new@example.com", :lawyer)) fails e
      and e.message.contains("already has an account")
  })
}

test "a Turkish name in another case doesn't give a returning lawyer a clean slate" with scenarios {
  play(() => {
    admin = signed_in("admin")
    admin.send(Server.people.invite("Ali Yılmaz", "ali@example.com", :lawyer))
    admin.send(Server.people.set_disabled(id_of(admin, "ali"), true))
    admin.send(Server.people.invite("İpek Işık", "ipek@example.com", :lawyer))
    names: List<UserName> = ["Ali YILMAZ", "ali yilmaz", "İPEK IŞIK", "ipek işık"]
    for name in names {
      expect admin.send(Server.people.invite(name, "new@example.com", :lawyer)) fails e
        and e.message.starts_with("Someone with that name already has an account")
    }

    admin.send(Server.people.invite("José", "jose@example.com", :lawyer))
    admin.send(Server.people.invite("Jose", "new@example.com", :lawyer))
  })
}

test "the trail tells apart the admins that the settings have added" with scenarios {
  play(() => {
    for login in ["second", "third"] { start(["ADMIN_EMAIL={login}@example.com"]) }
    for login in ["admin", "second", "third"] {
      _ = signed_in(login).send(Server.matters.add(Details { title: "Merger", client: "Acme" }))
    }

    expect signed_in("admin").send(Server.overview.get()).recent.map(it => it.actor)
      == ["Admin 3", "Admin 2", "Admin"]
  })
}

test "a canceled invitation takes its assignments with it" with scenarios {
  play(() => {
    firm = Firm()
    di = firm.invite("Di")
    firm.assign(di, bid)
    firm.olga.send(Server.people.withdraw(di.id))
    expect firm.olga.send(Server.matters.one(bid)).filing.assigned.is_empty()
  })
}

test "inviting a pending address under another name doesn't hand over its assignments"
    with scenarios {
  play(() => {
    (firm, is_assigned, first) = (Firm(), each(true, false), checkpoint())
    firm.olga.send(Server.people.invite("Di Park", "new@example.com", :lawyer))
    (di_id, first_code) = (id_of(firm.olga, "new"), mailed_code("new", first))
    if is_assigned {
      firm.assign(Colleague { client: anonymous(), id: di_id }, bid)
    }

    team: List<Text> = if is_assigned { ["Di Park"] } else { [] }

    (since, everyone) = (checkpoint(), firm.olga.send(Server.people.list()))
    address = each("new@example.com", "NEW@Example.com")
    expect firm.olga.send(Server.people.invite("Eve", address, :lawyer)) fails e
      and e.message.contains("cancel that invitation first")
    expect signed_in("admin").send(Server.people.invite("Eve", address, :officer)) fails e
      and e.message.contains("cancel that invitation first")
    expect consistently(20s, () => since.outgoing_calls("MAIL").is_empty())
    expect firm.olga.send(Server.people.list()) == everyone and team_of(firm, bid) == team

    firm.olga.send(Server.people.invite("di  park", address, :lawyer))
    expect mailed_code("new", since) != first_code
    expect firm.olga.send(Server.people.list()) == everyone and team_of(firm, bid) == team

    firm.olga.send(Server.people.withdraw(di_id))
    firm.olga.send(Server.people.invite("Eve", "new@example.com", :lawyer))
    eve = firm.olga.send(Server.ties.of_person(id_of(firm.olga, "new")))
    expect eve.name == "Eve" and eve.ties.is_empty() and team_of(firm, bid).is_empty()
  })
}

fn team_of(firm: Firm, id: MatterId) -> List<Text> {
  firm.olga.send(Server.matters.one(id)).filing.assigned.map(it => it.name)
}

test "the form says to cancel a pending invitation first, and its link still works"
    with scenarios, test_tabs {
  play(() => {
    (admin, since) = (signed_in("admin"), checkpoint())
    admin.send(Server.people.invite("Di", "di@example.com", :lawyer))
    code = mailed_code("di", since)
    tab = admin.open_tab("/people")
    tab.click("Invite someone")
    tab.type("Their name", "Eve")
    tab.type("Their email", "di@example.com")
    tab.click("Invite")
    expect tab.screen().contains("Di has already been invited at that address.")
    anonymous().send(Server.reset.set_password(code, "a-password"))
    expect signed_in("di").send(Server.account.me()).name == "Di"
  })
}

test "of two officers who invite one address at once under different names, only one succeeds"
    with scenarios {
  play(() => {
    (olga, admin) = (invited("Olga", :officer).0, signed_in("admin"))
    simulate(only: [], () => {
      (for_di, for_eve) = tasks.all(
        () => olga.post_call(Server.people.invite("Di", "new@example.com", :lawyer)).status()
          == 200,
        () => admin.post_call(Server.people.invite("Eve", "new@example.com", :lawyer)).status()
          == 200,
      )
      expect for_di != for_eve
      expect admin.send(Server.people.list()).filter(it => it.is_invited).map(it => it.name)
        == [if for_di { "Di" } else { "Eve" }]
    })
  })
}
