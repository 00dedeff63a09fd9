import calls { Seen }
import test_tabs { css, open_tab }
import server/scenarios { TestClient, anonymous, checkpoint }
import ./account { mailed_code, signed_in }
import ./fixtures { park_with_camps }
import ./main { play }
import ./people
import ./reset
import ./roles { Role }

// Returns someone whom the first officer has invited, once they've signed in.
pub fn invited(name: Str, role: Role = :ranger, district_id: Text? = none) -> TestClient {
  (admin, since) = (signed_in("admin"), checkpoint())
  admin.send(Server.people.invite(name, "{name}@example.com", role, district_id))
  anonymous().send(Server.reset.set_password(mailed_code(name, since), "a-password"))
  signed_in(name)
}

pub fn id_of(officer: TestClient, name: Str) -> Text {
  everyone = officer.send(Server.people.list())
  copy (everyone.first_where(it => it.email == "{name}@example.com") else panic("not listed")).id
}

test "an officer invites another, demotes them, and disables them" with scenarios, test_tabs {
  set_time_limit(120s)
  play(() => {
    (office, since) = (signed_in("admin").open_tab("/people"), checkpoint())
    office.type("Their name", "ann")
    office.type("Their email", "ann@example.com")
    office.type("Their role", "Permit officer")
    office.click("Invite")
    anonymous().send(Server.reset.set_password(mailed_code("ann", since), "a-password"))

    ann = signed_in("ann")
    expect ann.send(Server.people.list()).size == 2
    office.click("Change ann@example.com")
    office.click("Make ranger")
    expect ann.send(Server.people.list()) fails e and e.kind is :forbidden
    office.click("Change ann@example.com")
    office.click("Disable")
    expect ann.send(Server.people.list()) fails e and e.kind is :signed_out
  })
}

test "a ranger can't invite anyone, give a role or disable an account" with scenarios {
  play(() => {
    (ann, _, officer) = (invited("ann"), invited("bo"), signed_in("admin"))
    (ann_id, bo_id) = (id_of(officer, "ann"), id_of(officer, "bo"))
    inviting = Server.people.invite("cy", "cy@example.com", :ranger, none)
    expect ann.send(inviting) fails e and e.kind is :forbidden
    expect ann.send(Server.people.set_role(ann_id, :officer)) fails e and e.kind is :forbidden
    expect ann.send(Server.people.set_disabled(bo_id, true)) fails e and e.kind is :forbidden
  })
}

test "an officer can disable another, even the first, but not themselves" with scenarios {
  play(() => {
    (ann, first) = (invited("ann", :officer), signed_in("admin"))
    ann_id = id_of(ann, "ann")
    ann.send(Server.people.set_disabled(id_of(ann, "admin"), true))
    expect first.send(Server.people.list()) fails e and e.kind is :signed_out
    expect ann.send(Server.people.set_disabled(ann_id, true)) fails e and e.kind is :forbidden
  })
}

test "an officer posts a ranger to a district, and moves them" with scenarios, test_tabs {
  set_time_limit(120s)
  play(() => {
    park = park_with_camps()
    ann = invited("ann", :ranger, park.id("North"))
    ann_id = id_of(park.officer, "ann")
    office = park.officer.open_tab("/people")
    ann_row = css("tbody tr:has([aria-label='Change ann@example.com']) td")
    expect office.texts(ann_row) == ["ann", "ann@example.com", "Ranger", "North", "Active", ""]
    office.click("Change ann@example.com")
    office.click("Post to South")
    expect office.texts(ann_row)[3] == "South"
    expect ann.send(Server.people.post(ann_id, park.id("North"))) fails e and e.kind is :forbidden
  })
}

test "a district isn't removed while someone is posted there" with scenarios {
  play(() => {
    officer = signed_in("admin")
    id = officer.send(Server.places.add_district("North"))
    _ = invited("ann", :ranger, id)
    ann_id = id_of(officer, "ann")
    removal = Server.places.remove_district(Seen.of(District { id, name: "North" }))
    expect officer.send(removal) fails e and e.message.starts_with("Someone is still posted")
    officer.send(Server.people.post(ann_id, none))
    officer.send(removal)
  })
}
