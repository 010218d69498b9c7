// A lawyer's first screen: their matters, and the ones that they have to stay away from.
import ../../src/desk { Brief }
import ./parts { MatterName, StandingBadge }
import ./wording

pub view Desk(briefs: [Brief]) {
  live current = briefs.filter(it => it.standing is :assigned | :working)
  live closed = briefs.filter(it => it.standing is :walled | :blocked)
  live past = briefs.filter(it => it.standing is :left)
  live interrupted =
    briefs.filter(it => it.standing is :blocked and it.is_assigned).map(it => it.matter)

  <title>"My matters"</title>
  <header>
    <hgroup>
      <h1>"My matters"</h1>
      <p>"Opening one side's notes permanently closes the opposing side to you."</p>
    </hgroup>
  </header>
  if not @interrupted.is_empty() {
    <p class="alert danger" role="alert">
      "Stop work on {wording.titles(@interrupted)}, and speak to a conflicts officer. You've read both sides of a conflict that has since been recorded."
    </p>
  }
  if @current.is_empty() {
    <p class="empty">"You have no matters to work on right now."</p>
  }
  <div class="tiles" id="current">
    for brief in @current key brief.matter.id { <MatterTile brief={brief}/> }
  </div>
  if not @closed.is_empty() {
    <BriefList id="closed" heading="Closed to you" briefs={@closed}/>
  }
  if not @past.is_empty() {
    <BriefList id="past" heading="Past matters" briefs={@past}/>
  }
}

view MatterTile(brief: Brief) {
  <a class="card tile" href="/desk/{brief.matter.id}" aria-label={brief.matter.title}>
    <StandingBadge standing={brief.standing}/>
    <MatterName matter={brief.matter}/>
    <p class="muted">
      if brief.warning is some(warning) and not warning.closes.is_empty() {
        "Opening it closes {warning.closes.size.with_noun("matter", "matters")} to you"
      } else if brief.colleagues.is_empty() {
        "Just you so far"
      } else {
        "With {wording.series(brief.colleagues)}"
      }
    </p>
  </a>
}

view BriefList(heading: Str, briefs: [Brief], ...section) {
  <section ...>
    <h2>{heading}</h2>
    <ul class="list">
      for brief in briefs key brief.matter.id {
        <li>
          <div><MatterName matter={brief.matter}/></div>
          <span class="muted">
            if not brief.read_against.is_empty() {
              "You've read {wording.titles(brief.read_against)}"
            } else if brief.read_at is some(at) {
              "Opened {wording.day(at)}"
            }
          </span>
          <StandingBadge standing={brief.standing}/>
        </li>
      }
    </ul>
  </section>
}
