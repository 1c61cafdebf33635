import test_tabs { css }
import server/scenarios { TestClient, anonymous, checkpoint, kill, start }
import ./account { joined, mailed_code, signed_in }
import ./main { play }
import ./people
import ./reset
import ./roles { Role }
import ./scenes/foundry { open_foundry, weigh }

// Returns someone whom the technician has invited, and their account's id.
pub fn invited(name: Str, role: Role = :student) -> (TestClient, Text) {
  (admin, since) = (signed_in("admin"), checkpoint())
  admin.send(Server.people.invite(name, "{name}@example.com", role))
  anonymous().send(Server.reset.set_password(mailed_code(name, since), "a-password"))
  (signed_in(name), id_of(admin, name))
}

pub fn id_of(staff: TestClient, name: Str) -> Text {
  everyone = staff.send(Server.people.list())
  copy (everyone.first_where(it => it.email == "{name}@example.com") else panic("not listed")).id
}

test "the technician invites someone, changes their role, and disables them"
    with scenarios, test_tabs {
  play(() => {
    (office, since) = (signed_in("admin").open_tab("/account"), checkpoint())
    office.click("People")
    office.type("Their name", "ann")
    office.type("Their email", "ann@example.com")
    office.type("Their role", "Technician")
    office.click("Invite")
    anonymous().send(Server.reset.set_password(mailed_code("ann", since), "a-password"))

    ann = signed_in("ann")
    expect ann.send(Server.people.list()).size == 2
    office.click("Change ann@example.com")
    office.click("Make furnace lead")
    expect office.has_text(css("tbody"), "Furnace lead")
    expect ann.send(Server.people.list()) fails e and e.kind is :forbidden
    office.click("Change ann@example.com")
    office.click("Disable")
    expect ann.send(Server.people.list()) fails e and e.kind is :signed_out
  })
}

test "nobody else can give a role, or change an account" with scenarios {
  play(() => {
    (ann, _) = invited("ann", each(Role.student, Role.inspector, Role.furnace_lead))
    inviting = Server.people.invite("cy", "cy@example.com", :inspector)
    expect ann.send(inviting) fails e and e.kind is :forbidden
    for person in signed_in("admin").send(Server.people.list()) {
      expect ann.send(Server.people.set_role(person.id, :inspector)) fails e
        and e.kind is :forbidden
      expect ann.send(Server.people.set_disabled(person.id, true)) fails e and e.kind is :forbidden
    }
  })
}

test "a technician can disable another, even the first, but not themselves" with scenarios {
  play(() => {
    ((ann, ann_id), first) = (invited("ann", :technician), signed_in("admin"))
    ann.send(Server.people.set_disabled(id_of(ann, "admin"), true))
    expect first.send(Server.people.list()) fails e and e.kind is :signed_out
    expect ann.send(Server.people.set_disabled(ann_id, true)) fails e and e.kind is :forbidden
  })
}

test "the technician renames a student, on their crew and on their earlier entries"
    with scenarios, test_tabs {
  play(() => {
    (shop, sam) = (open_foundry(), joined("Technician"))
    shop.put_on_crew("Technician", shop.ash)
    _ = weigh(sam, shop.melt([shop.ash], 30, 6), "Heron", 10, 4)

    office = shop.tess.open_tab("/people")
    office.click("Change Technician@example.com")
    office.click("Rename")
    for unfit in [Text("  "), "x".repeat(101)] {
      office.type("New name", unfit)
      office.click("Save")
      expect office.is_visible("Enter a name of up to 100 characters.")
    }

    office.type("New name", "Sam Ortiz")
    office.click("Save")

    tab = shop.ann.open_tab("/melts/1")
    expect tab.texts(css(".logbook span")).last() == "Sam Ortiz weighed Heron"
    tab.click("Ash")
    expect tab.texts(css(".member")) == ["ann", "lee", "Sam Ortiz"]
    expect shop.tess.send(Server.account.my_name()) == "Technician"
  })
}

test "the technician can rename herself for good, even to a name that's in use"
    with scenarios, test_tabs {
  play(() => {
    shop = open_foundry()
    office = shop.tess.open_tab("/people")
    office.click("Change admin@example.com")
    expect not office.is_visible("Disable") and not office.is_visible("Make student")
    office.click("Rename")
    office.type("New name", "ann")
    office.click("Save")
    kill()
    start([])
    expect shop.tess.send(Server.account.my_name()) == "ann"
  })
}

test "the server refuses a renaming by anyone else, a blank or stale one, and one of nobody"
    with scenarios {
  play(() => {
    shop = open_foundry()
    (ann_id, change) = (id_of(shop.tess, "ann"), Edit<UserName>.of("ann", "Annie"))
    renaming = Server.people.rename(ann_id, change)
    for other in [copy shop.lee, copy shop.ivy, copy shop.ann] {
      expect other.send(renaming) fails e and e.kind is :forbidden
    }

    var blank = shop.tess.new_call(renaming)
    blank.body = blank.body.replace("Annie", " ")
    expect blank.send().status() == 400
    expect shop.tess.send(Server.people.rename("nobody", change)) fails e and e.kind is :not_found

    _ = shop.tess.send(Server.people.rename(ann_id, Edit.of("ann", "Anne")))
    expect shop.tess.send(renaming) fails e and e.code == "changed_elsewhere"
  })
}
