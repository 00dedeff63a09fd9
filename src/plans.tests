import time
import server/scenarios { anonymous, kill, start, wait }
import ../share/park { Camp }
import ./fixtures { calendar_of, cancel, move, nights, seen_by, staffed_park }
import ./main { play }
import ./people { id_of, invited }
import ./races { race }
import ./places

with scenarios

test "a ranger plans, changes and cancels a closure, which other districts see" {
  play(() => {
    (park, ann, bo) = staffed_park()
    id = park.plan(ann, "Aspen", nights("07-01", "07-10"))
    move(ann, id, nights("07-05", "07-20"))
    expect seen_by(bo, id).planned == nights("07-05", "07-20")
    cancel(ann, id)
    expect calendar_of(bo).is_empty()
  })
}

test "nobody outside its district can plan, change or cancel a closure" {
  play(() => {
    (park, ann, bo) = staffed_park()
    id = park.plan(ann, "Aspen", nights("07-01", "07-10"))
    (saved, august) = (seen_by(ann, id), nights("08-01", "08-10"))
    for (outsider, kind) in [
      (bo, calls.CallErrorKind.forbidden),
      (copy park.officer, calls.CallErrorKind.forbidden),
      (invited("cy"), calls.CallErrorKind.forbidden),
      (anonymous(), calls.CallErrorKind.signed_out),
    ] {
      expect outsider.send(Server.plans.add(park.id("Aspen"), [], august)) fails e
        and e.kind == kind
      expect outsider.send(Server.plans.change(id, [], Edit.of(saved.terms(), august))) fails e
        and e.kind == kind
      expect outsider.send(Server.plans.cancel(Seen.of(saved))) fails e and e.kind == kind
    }

    expect seen_by(ann, id) == saved
  })
}

test "a ranger who is moved loses their old district's closures, and gains the new one's" {
  play(() => {
    (park, _, bo) = staffed_park()
    cy = invited("cy", :ranger, park.id("North"))
    cy_id = id_of(park.officer, "cy")
    north = park.plan(cy, "Aspen", nights("07-01", "07-10"))
    south = park.plan(bo, "Dune", nights("07-01", "07-10"))
    park.officer.send(Server.people.post(cy_id, park.id("South")))
    expect move(cy, north, nights("08-01", "08-10")) fails e
      and e.message == "Only the rangers of a camp's own district can plan its closures."
    move(cy, south, nights("08-01", "08-10"))
  })
}

test "dates that have passed, are too far off or are already planned are refused" {
  play(() => {
    (park, ann, _) = staffed_park()
    _ = park.plan(ann, "Aspen", nights("03-01", "03-10"))
    expect park.plan(ann, "Birch", nights("02-28", "03-10")) fails e
      and e.message == "The first night has already passed. Today is Mar 1, 2027."
    expect park.plan(ann, "Aspen", nights("03-10", "03-12")) fails e
      and e.message == "That camp already has a closure planned for Mar 1–10, 2027."
    forever = Terms {
      ..nights("07-01", "07-01"),
      last: time.Date { year: 9999, month: 12, day: 31 },
    }

    expect park.plan(ann, "Birch", forever) fails e
      and e.message == "Closures can be planned up to Feb 29, 2032."
  })
}

test "a closure that has begun can end on another night, until it's over" {
  play(() => {
    (park, ann, _) = staffed_park()
    id = park.plan(ann, "Aspen", nights("03-01", "03-10"))
    wait(48h)
    expect move(ann, id, nights("03-02", "03-10")) fails e
      and e.message.starts_with("The first night has")
    expect move(ann, id, nights("03-01", "03-02")) fails e
      and e.message.starts_with("The last night has")
    move(ann, id, nights("03-01", "03-03"))
    wait(24h)
    over = "That closure is over, so it can't be changed."
    expect move(ann, id, nights("03-01", "03-10")) fails e and e.message == over
    expect cancel(ann, id) fails e and e.message == over
  })
}

test "dates that have ended can't be stretched over the nights since, while others keep the closure alive" {
  play(() => {
    (park, ann, _) = staffed_park()
    (march, july) = (nights("03-01", "03-02"), nights("07-01", "07-10"))
    (published, planned) = each((copy march, copy july), (copy july, copy march))
    id = park.plan(ann, "Aspen", published)
    park.publish(id)
    move(ann, id, planned)
    wait(72h)
    expect move(ann, id, nights("03-01", "03-10")) fails e
      and e.message == "The first night has already passed. Today is Mar 4, 2027."
  })
}

test "of two rangers who close neighboring camps at once, the second is stopped and told why" {
  play(() => {
    (park, ann, bo) = staffed_park()
    july = nights("07-01", "07-10")
    north = ann.new_call(Server.plans.add(park.id("Birch"), [], july))
    south = bo.new_call(Server.plans.add(park.id("Cedar"), [], july))
    race([north, south], 1ms * each(0..6), "This would now make Crest unusable")
  })
}

test "an old screen can't undo a colleague's change or cancellation" {
  play(() => {
    (park, ann, _) = staffed_park()
    id = park.plan(ann, "Aspen", nights("07-01", "07-10"))
    seen = seen_by(ann, id)
    late_change = Server.plans.change(id, [], Edit.of(seen.terms(), nights("09-01", "09-10")))
    move(ann, id, nights("08-01", "08-10"))
    expect ann.send(late_change) fails e and e.code == "changed_elsewhere"
    expect ann.send(Server.plans.cancel(Seen.of(seen))) fails e and e.code == "changed_elsewhere"
    cancel(ann, id)
    expect ann.send(late_change) fails e and e.message == "That closure has been canceled."
  })
}

test "a closure is planned once, even if it's sent again after the server is killed" {
  play(() => {
    (park, ann, _) = staffed_park()
    same_call = ann.with_header("idempotency-key", "first-plan")
    adding = Server.plans.add(park.id("Aspen"), [], nights("07-01", "07-10"))
    id = same_call.send(adding)
    kill()
    start([])
    expect same_call.send(adding) == id
    expect calendar_of(ann).size == 1
  })
}

test "a camp that has a closure isn't removed, whether that's planned or only published" {
  play(() => {
    (park, ann, _) = staffed_park()
    camp = Camp {
      id: park.officer.send(Server.places.add_camp(park.id("North"), "Fir")),
      name: "Fir",
      district_id: park.id("North"),
    }

    removal = Server.places.remove_camp(Seen.of(camp))
    id = ann.send(Server.plans.add(camp.id, [], nights("07-01", "07-10")))
    expect park.officer.send(removal) fails e and e.message.contains("closures on record")
    park.publish(id)
    cancel(ann, id)
    expect park.officer.send(removal) fails e and e.message.contains("closures on record")
    park.publish(id)
    park.officer.send(removal)
  })
}

test "a camp's closures move with it to another district" {
  play(() => {
    (park, ann, bo) = staffed_park()
    id = park.plan(ann, "Aspen", nights("07-01", "07-10"))
    north = places.CampDetails { name: "Aspen", district_id: park.id("North") }
    south = places.CampDetails { ..north, district_id: park.id("South") }
    _ = park.officer.send(Server.places.change_camp(park.id("Aspen"), Edit.of(north, south)))
    expect move(ann, id, nights("08-01", "08-10")) fails e and e.kind is :forbidden
    move(bo, id, nights("08-01", "08-10"))
  })
}
