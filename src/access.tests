import calls { Seen }
import server/access_test { Customer }
import server/scenarios { anonymous }
import server/two_worlds
import ./account { signed_in }
import ./firm { Firm, bid, defense, hire, lease, since, try_recording }
import ./main { play }
import ./notes
import ./people { invited }
import ./rows { NoteText, Title }
import ./outside
import ./staffing

// This fails if a lawyer can see or change what's another's, or use what's only for officers. It
// finds each export by itself.
test "each route keeps users apart" with scenarios {
  set_time_limit(5m)
  access_test.run(play, set_up_users, [:shared("/_calls/reset/*")])
}

// This plays a scene twice, changing only a secret, and fails if any route then sends an outsider
// something different.
test "only an officer can tell what a lawyer's email address is" with scenarios {
  set_time_limit(5m)
  two_worlds.run(play, worlds => {
    (admin, (bo, bo_id)) = (signed_in("admin"), invited("bo"))
    _ = worlds.secretly_either(
      owner: admin,
      outsiders: [bo, anonymous()],
      () => admin.post_call(Server.people.invite("Ann", "ann@example.com", :lawyer)),
      () => admin.post_call(Server.people.invite("Ann", "amy@example.com", :lawyer)),
    )
    try_recording([bo, anonymous()], bo_id, bid)
  })
}

test "only those who have opened a note can tell what it says" with scenarios {
  set_time_limit(5m)
  two_worlds.run(play, worlds => {
    firm = Firm()
    firm.put_to_work(firm.ann, bid)
    firm.assign(firm.bo, bid)
    firm.put_to_work(firm.bo, defense)
    for id in [bid, defense] { firm.put_to_work(firm.cy, id) }
    firm.oppose(bid, defense)

    // Bo and Cy are still assigned to the bid, but he's walled off and she's blocked.
    _ = worlds.secretly_either(
      owner: firm.ann.client,
      outsiders: [copy firm.bo.client, copy firm.cy.client, copy firm.olga, anonymous()],
      () => firm.ann.client.post_call(Server.notes.add(bid, "Settle")),
      () => firm.ann.client.post_call(Server.notes.add(bid, "Fight to the end")),
    )
    try_recording(
      [copy firm.bo.client, copy firm.cy.client, copy firm.olga, anonymous()],
      firm.ann.id,
      lease,
    )
  })
}

test "the team can't tell what a withheld note says" with scenarios {
  set_time_limit(5m)
  two_worlds.run(play, worlds => {
    firm = Firm()
    for id in [bid, defense] { firm.put_to_work(firm.ann, id) }
    firm.put_to_work(firm.bo, bid)
    firm.put_to_work(firm.cy, defense)
    _ = worlds.secretly_either(
      owner: firm.ann.client,
      outsiders: [copy firm.bo.client, copy firm.cy.client, copy firm.olga],
      () => firm.ann.client.post_call(Server.notes.add(bid, "Settle")),
      () => firm.ann.client.post_call(Server.notes.add(bid, "Fight to the end")),
    )
    _ = firm.ann.client.send(Server.notes.list(bid))
    firm.oppose(bid, defense)
    try_recording([copy firm.bo.client, copy firm.cy.client, copy firm.olga], firm.ann.id, defense)
  })
}

test "only an officer can tell a record's day or reason" with scenarios {
  set_time_limit(5m)
  two_worlds.run(play, worlds => {
    firm = Firm()
    firm.oppose(bid, defense)
    firm.put_to_work(firm.bo, bid)
    firm.assign(firm.ann, bid)
    (ann_id, outsiders) = (copy firm.ann.id, [copy firm.ann.client, copy firm.bo.client])
    _ = worlds.secretly_either(
      owner: firm.olga,
      outsiders: outsiders,
      () => firm.olga.post_call(
        Server.outside.record(ann_id, bid, since("2026-06-01"), "Old firm")
      ),
      () => firm.olga.post_call(
        Server.outside.record(ann_id, bid, since("2027-01-05"), "An email")
      ),
    )
    try_recording(outsiders, ann_id, bid)
    withdrawing = Server.staffing.withdraw(Seen.of(firm.place(firm.ann, bid)))
    for outsider in outsiders { _ = outsider.post_call(withdrawing) }
  })
}

// List what a lower role may use after `except`, so that a route that's added later is refused too.
const only_for_admins = """
  /_calls/people/* except /_calls/people/list /_calls/people/invite /_calls/people/withdraw
  /_calls/people/set_disabled
  """

const only_for_officers: List<Text> = [
  "/_calls/archive/*", "/_calls/conflicts/*", "/_calls/matters/*", "/_calls/outside/*",
  "/_calls/overview/*", "/_calls/people/*", "/_calls/staffing/*", "/_calls/ties/*",
  "/_calls/trail/*", "/audit-trail.csv",
]

// This is called for each of two lawyers, on one server. Each gets matters of their own.
fn set_up_users(name: Str) -> Customer {
  admin = signed_in("admin")
  (lawyer, leaver, signed_out) = (hire(name), hire("left-{name}"), hire("old-{name}"))
  expect signed_out.client.post("/_calls/sign_out", "").status() == 204
  firm = Firm {
    olga: invited("officer-{name}", :officer).0,
    ann: lawyer,
    bo: leaver,
    cy: signed_out,
  }

  title = Title.of("The {name} suit") else panic("that's short enough")
  (opened, opposing, unopened) =
    (firm.list(title, "Acme"), firm.list(title, "Birch"), firm.list(title, "Cedar"))
  firm.put_to_work(lawyer, opened)
  firm.put_to_work(leaver, opened)
  lawyer.client.send(Server.notes.add(opened, NoteText.of("A secret of {name}") else never))
  firm.oppose(opened, opposing)
  firm.assign(lawyer, unopened)
  _ = firm.record(lawyer, unopened)
  Customer {
    people: [lawyer.client],
    staff: [copy admin, copy firm.olga],
    staff_only: only_for_officers,
    refused: [(signed_out.client, "/_calls/account/me"), (firm.olga, only_for_admins)],
    leavers: [(leaver.client, admin.new_call(Server.people.set_disabled(leaver.id, true)))],
  }
}
