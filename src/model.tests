// Plays random histories on the server and on a plain model of the brief, and compares them.
import calls { Seen }
import server/scenarios
import ./conflicts
import ./firm { Colleague, Firm, bid }
import ./main { play }
import ./notes

type Who = ann | bo
type Case = first | second | third

type Step =
  | assign(Who, Case)
  | open(Who, Case)
  | assign_and_open(Who, Case)  // Without this, few histories would get as far as a wall.
  | withdraw(Who, Case)
  | oppose(Case, Case)
  | retract(Case, Case)

type Model {
  assigned: Set<(Who, Case)> = Set(),
  opened: Set<(Who, Case)> = Set(),
  opposed: Set<(Case, Case)> = Set(),  // in both orders
}

fn Model.is_closed(self, who: Who, case: Case) -> Bool {
  Case.all.any(other => @opened.has((who, other)) and @opposed.has((case, other)))
}

fn Model.shows_notes(self, who: Who, case: Case) -> Bool {
  @assigned.has((who, case)) and @opened.has((who, case)) and not @is_closed(who, case)
}

// Returns false if the step is refused.
fn Model.apply(edit self, step: Step) -> Bool {
  match step {
    :assign(who, case) => {
      if @is_closed(who, case) or @assigned.has((who, case)) { return false }
      @assigned.add((who, case))
    }
    :open(who, case) => {
      if @is_closed(who, case) or not @assigned.has((who, case)) { return false }
      @opened.add((who, case))
    }
    :assign_and_open(who, case) => return @apply(:assign(who, case)) and @apply(:open(who, case))
    :withdraw(who, case) => {
      if not @assigned.has((who, case)) { return false }
      @assigned.retain(it => it != (who, case))
    }
    :oppose(one, other) => {
      if one == other or @opposed.has((one, other)) { return false }
      @opposed.add((one, other))
      @opposed.add((other, one))
    }
    :retract(one, other) => {
      if not @opposed.has((one, other)) or @opened.any(it => it.1 == one or it.1 == other) {
        return false
      }

      @opposed.retain(it => it != (one, other) and it != (other, one))
    }
  }

  true
}

fn number(case: Case) -> Int { bid + Int(case) }

fn lawyer(firm: Firm, who: Who) -> Colleague {
  if who is :ann { firm.ann } else { firm.bo }
}

fn send(firm: Firm, step: Step) {
  match step {
    :assign(who, case) => firm.assign(lawyer(firm, who), number(case))
    :open(who, case) => lawyer(firm, who).open(number(case))
    :assign_and_open(who, case) => firm.put_to_work(lawyer(firm, who), number(case))
    :withdraw(who, case) => firm.withdraw(lawyer(firm, who), number(case))
    :oppose(one, other) => firm.oppose(number(one), number(other))
    :retract(one, other) => {
      walls = firm.olga.send(Server.conflicts.around(number(one)))
      wall = walls.first_where(it => it.far.matter.id == number(other)) else fail calls.not_found()
      firm.olga.send(Server.conflicts.retract(Seen.of(wall.conflict)))
    }
  }
}

// Cy takes no part in the history, so they can always be previewed.
fn compare_preview(firm: Firm, model: Model, case: Case) {
  (preview, _) = firm.propose(firm.cy, number(case))
  closures = preview.closures.sorted_by(it => it.matter.id)
  opposing = Case.all.filter(other => model.opposed.has((case, other)))
  expect closures.map(it => it.matter.id) == opposing.map(number)
  for i, closure in closures {
    remaining = Who.all.filter(who => not model.is_closed(who, opposing[i]))
    shown = closure.on_team + closure.free + closure.at_risk
    expect shown.map(it => it.id).sorted() == remaining.map(who => lawyer(firm, who).id).sorted()
  }
}

test "the server accepts, shows and previews what the model does" (steps: List<Step>)
    with scenarios {
  set_time_limit(5m)
  play(() => {
    firm = Firm()
    var model = Model {}
    for step in steps {
      if model.apply(step) {
        send(firm, step)
      } else {
        expect send(firm, step) fails e and e.kind is :forbidden | :invalid | :not_found
      }

      for who in Who.all {
        client = lawyer(firm, who).client
        shown =
          Case.all.filter(case => client.post_call(Server.notes.list(number(case))).status() == 200)
        expect shown == Case.all.filter(case => model.shows_notes(who, case))
      }
    }

    for case in Case.all { compare_preview(firm, model, case) }
  })
}
