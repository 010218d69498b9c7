// The proofs stop at the firm's tables. This compares what the whole server sends afterward.
import server/scenarios
import server/two_worlds
import ./account { signed_in }
import ./firm { Firm, bid, defense, try_recording }
import ./main { play }
import ./people
import ./staffing { Place }

type Ending = withdrawn | archived | canceled

test "nobody can tell afterward that there was an unread assignment" with scenarios {
  set_time_limit(10m)
  ending = each(Ending.withdrawn, Ending.archived, Ending.canceled)
  two_worlds.run(play, worlds => {
    // Any officer can see it while it waits, so the admin does all the work, and Olga looks later.
    hired = Firm()
    firm = Firm { ..hired, olga: signed_in("admin") }
    outsiders = [copy hired.olga, copy firm.ann.client]
    (di, ed) = (firm.invite("Di"), firm.invite("Ed"))
    lawyer = if ending is :canceled { di } else { copy firm.ann }

    assigning = Server.staffing.assign(Seen.of(firm.receipt(lawyer, bid)))
    _ = worlds.secretly(
      owner: firm.olga,
      outsiders: outsiders,
      () => firm.olga.post_call(assigning),
    )
    firm.oppose(bid, defense)
    firm.put_to_work(firm.bo, bid)
    match ending {
      :withdrawn => _ = worlds.secretly(owner: firm.olga, outsiders: outsiders, () => {
        firm.olga.post_call(Server.staffing.withdraw(Seen.of(firm.place(lawyer, bid))))
      })
      :archived => firm.archive(bid)
      :canceled => firm.olga.send(Server.people.withdraw(lawyer.id))
    }

    // two_worlds finds no arguments for these by itself.
    for outsider in outsiders {
      for id in [copy lawyer.id, copy ed.id] { _ = outsider.post_call(Server.people.withdraw(id)) }
    }

    place = Place {
      lawyer_id: lawyer.id,
      matter_id: bid,
      assigned_at: Moment.epoch(),
      is_read: false,
    }

    for outsider in outsiders {
      _ = outsider.post_call(Server.staffing.withdraw(Seen.of(place)))
    }

    try_recording(outsiders, firm.ann.id, defense)
  })
}
