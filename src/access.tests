import calls { Edit, Seen }
import server/access_test { Customer }
import server/scenarios { TestClient, anonymous }
import server/two_worlds
import ../share/figures { Casting, Figures, Finding, Weighing }
import ./account { joined, signed_in }
import ./castings
import ./corrections { MissedCasting }
import ./crews { CrewDetails }
import ./inspections { Review }
import ./main { play }
import ./melts
import ./people { invited }
import ./scenes/foundry { eight_days_ago, furnace }

// This finds each export by itself, and fails if one lets a user at what's another's or the
// technician's. What everyone is meant to share is listed.
test "each route keeps users apart" with scenarios {
  set_time_limit(5m)
  access_test.run(play, set_up_users, [
    :shared("/_calls/account/join"),
    :shared("/_calls/reset/*"),
    :shared("/_calls/chores/mine"),
    :shared("/_calls/crews/list"),
    :shared("/_calls/ledger/*"),
    :shared("/_calls/standings/*"),
    :shared("/_calls/melts/*"),        // A furnace lead serves every crew.
    :shared("/_calls/inspections/*"),  // So does an inspector.
  ])
}

// The test above lets a `:shared` route send anything. This one plays a scene twice, changing only
// a secret, and fails if any route then sends an outsider something different.
test "only the technician can tell what a member's email address is" with scenarios {
  set_time_limit(5m)
  two_worlds.run(play, worlds => {
    (admin, (bo, _)) = (signed_in("admin"), invited("bo"))
    _ = worlds.secretly_either(
      owner: admin,
      outsiders: [bo, anonymous()],
      () => admin.post_call(Server.people.invite("Ann", "ann@example.com", :student)),
      () => admin.post_call(Server.people.invite("Ann", "amy@example.com", :student)),
    )

    // The test can't make up a sign-off's figures by itself.
    seen = Seen.of(Review { figures: Figures { furnace: furnace(30, 6) }, entries_to_review: 0 })
    for outsider in [bo, anonymous()] {
      _ = outsider.post_call(Server.inspections.sign_off(1, 0, seen))
    }
  })
}

// Any other route has to refuse a visitor, even one that's added later.
const open_to_visitors =
  "/_calls/account/join /_calls/account/sign_in /_calls/reset/* /_calls/session /_calls/sign_out"

// This is called for each of two users, on one server. If the test can't make an export work, it
// prints a line to add here, and a release waits for that.
fn set_up_users(name: Str) -> Customer {
  (signed_out, admin) = (joined("old-{name}"), signed_in("admin"))
  expect signed_out.post("/_calls/sign_out", "").status() == 204
  (student, student_id) = invited(name)
  (lead, _) = invited("lead-{name}", :furnace_lead)
  (inspector, _) = invited("eye-{name}", :inspector)
  (leaver, leaver_id) = invited("left-{name}", :technician)

  crew = CrewDetails { name, member_ids: [student_id, leaver_id] }
  crew_id = admin.send(Server.crews.add(crew))
  _ = admin.send(Server.crews.update(crew_id, Edit.of(crew, crew)))
  number = record_melts(lead, crew_id)
  weighing = Weighing { piece: name, weight: 10, sprues: 4 }
  finding = Finding { verdict: :failed, flaws: [:misrun, :cold_shut] }
  id = weigh_castings(student, number, weighing)
  inspector.send(Server.inspections.inspect(number, id, Seen.of(Casting { weighing }), finding))
  _ = inspector.send(Server.inspections.revise(number, id, Edit.of(finding, finding), name))
  overdue = furnace(30, 6, eight_days_ago)
  spilled = lead.send(Server.melts.record([crew_id], overdue))
  all_loss = Review { figures: Figures { furnace: overdue }, entries_to_review: 0 }
  inspector.send(Server.inspections.sign_off(spilled, 0, Seen.of(all_loss)))
  admin.send(Server.corrections.add_missed(spilled, 0, MissedCasting { weighing, finding }, name))
  finish_a_shared_melt(admin, lead, student, name, crew_id)

  Customer {
    people: [copy lead, copy inspector, copy student],
    staff: [copy admin],
    staff_only: [
      "/_calls/people/*", "/_calls/corrections/*", "/_calls/crews/add", "/_calls/crews/update",
    ],
    refused: [
      (signed_out, "/_calls/* except {open_to_visitors}"),
      (student, "/_calls/melts/* /_calls/inspections/*"),
      (lead, "/_calls/castings/* /_calls/inspections/*"),
      (inspector, "/_calls/melts/* /_calls/castings/*"),
    ],
    leavers: [(leaver, admin.new_call(Server.people.set_disabled(leaver_id, true)))],
  }
}

fn record_melts(lead: TestClient, crew_id: Str) -> Int {
  spare = lead.send(Server.melts.record([crew_id], furnace(30, 6)))
  lead.send(Server.melts.discard(spare, Seen.of(Figures { furnace: furnace(30, 6) }), "Twice"))
  number = lead.send(Server.melts.record([crew_id], furnace(900, none)))
  _ = lead.send(Server.melts.update(number, Edit.of(furnace(900, none), furnace(900, 6)), none))

  // The test makes up small weights for the melt that's updated, so the castings go in another.
  lead.send(Server.melts.record([crew_id], furnace(900, 6)))
}

fn weigh_castings(student: TestClient, number: Int, weighing: Weighing) -> Text {
  spare = student.send(Server.castings.weigh(number, 0, weighing))
  student.send(Server.castings.remove(number, spare, Seen.of(Casting { weighing })))
  id = student.send(Server.castings.weigh(number, 0, weighing))
  _ = student.send(Server.castings.reweigh(number, id, Edit.of(weighing, weighing), weighing.piece))
  id
}

fn finish_a_shared_melt(
  admin: TestClient,
  lead: TestClient,
  student: TestClient,
  name: Str,
  crew_id: Str,
) {
  other_id = admin.send(Server.crews.add(CrewDetails { name: "beside-{name}" }))
  number = lead.send(Server.melts.record([crew_id, other_id], furnace(30, 6)))
  late_id = admin.send(Server.crews.add(CrewDetails { name: "after-{name}" }))
  lead.send(Server.melts.add_crew(number, late_id))
  student.send(Server.castings.finish(number, 0, Seen.of(0)))
  student.send(Server.castings.reopen(number, 0))
}
