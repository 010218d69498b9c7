// A lawyer's first screen: their matters, and the ones that they have to stay away from.
import ../../src/desk { Brief, Request }
import ../../src/labels { MatterLabel }
import ../../src/latest { Glimpse, Latest }
import ./absence { WhyHidden }
import ./notebook { Byline, Withheld }
import ./parts { MatterName, StandingBadge }
import ./wording

pub view Desk(briefs: [Brief]) {
  // The screen doesn't await this, or Back would first draw its last answer, with words that may
  // since have been edited away, deleted or withheld.
  live answer = Server.latest.mine(_returns: absence.returns)
  live latest_notes = absence.last_answer(@answer)
  live current = briefs.filter(it => it.standing is :assigned | :working)
  live closed = briefs.filter(it => it.standing is :walled | :blocked)
  live outside = briefs.filter(it => it.standing is :outside)
  live past = briefs.filter(it => it.standing is :left)
  live interrupted = briefs.filter(it => it.standing is :blocked and it.is_assigned)
  live causes = @interrupted.map(
    it => wording.cause_of(it.standing, it.read_at, it.read_against, it.outside_against)
  )

  <title>"My matters"</title>
  <header>
    <hgroup>
      <h1>"My matters"</h1>
      <p>"Opening one side's notes permanently closes the opposing side to you."</p>
    </hgroup>
  </header>
  if not @interrupted.is_empty() {
    <p class="alert danger" role="alert">
      "Stop work on {wording.titles(@interrupted.map(it => it.matter))}, and speak to a conflicts officer. "
      if @causes.all(it => it.is_reading_enough) {
        "You've read both sides of a conflict that has since been recorded."
      } else {
        "You know both sides of a conflict."
      }
    </p>
  }
  for brief in briefs key brief.matter.id {
    if brief.request is some(request) { <RequestCard matter={brief.matter} request={request}/> }
  }
  if @current.is_empty() {
    <p class="empty">"You have no matters to work on right now."</p>
  }
  <div class="tiles" id="current">
    for brief in @current key brief.matter.id {
      <MatterTile
        brief={brief}
        latest={@latest_notes.value?.first_where(it => it.matter_id == brief.matter.id)}
        is_stale={@latest_notes.is_stale}
      />
    }
  </div>
  if @latest_notes.is_stale and @latest_notes.value != [] { <WhyHidden/> }
  if not @outside.is_empty() {
    <BriefList id="outside" heading="Known from outside the app" briefs={@outside}/>
  }
  if not @closed.is_empty() {
    <BriefList id="closed" heading="Closed to you" briefs={@closed}/>
  }
  if not @past.is_empty() {
    <BriefList id="past" heading="Past matters" briefs={@past}/>
  }
}

view RequestCard(matter: MatterLabel, request: Request) {
  <div class="card stack request">
    <h2>"You have outside knowledge of a matter"</h2>
    <MatterName matter={matter}/>
    if request.closes.is_empty() {
      <p>
        "It closes nothing to you today. Any matter that's later found to oppose it will be closed to you."
      </p>
    } else {
      <p>"It permanently closes to you:"</p>
      <ul class="list">
        for closed in request.closes { <li><div><MatterName matter={closed}/></div></li> }
      </ul>
    }
    <div class="row">
      <p>"Please acknowledge that you won't share what you know of it."</p>
      <button
        class="primary end"
        aria-label="Acknowledge {matter.title}"
        on.click={await Server.desk.acknowledge(matter.id)}
      >
        "Acknowledge"
      </button>
    </div>
  </div>
}

// `latest` is none until it has come, and until they've opened the matter's notes.
view MatterTile(brief: Brief, latest: Latest?, is_stale: Bool) {
  <a
    class="card tile"
    href="/desk/{brief.matter.id}"
    aria-label={brief.matter.title}
    aria-describedby={if latest is not none and not is_stale { "latest-{brief.matter.id}" }}
  >
    <StandingBadge standing={brief.standing}/>
    <MatterName matter={brief.matter}/>
    <p class="muted">
      if brief.warning is some(warning) and not warning.closes.is_empty() {
        "Opening it closes {warning.closes.size.with_noun("matter", "matters")} to you"
      } else if brief.colleagues.is_empty() {
        "Just you so far"
      } else {
        "With {wording.series(brief.colleagues)}"
      }
    </p>
    if latest is some(Latest { matter_id, note }) {
      <LatestNote id="latest-{matter_id}" note={note} class.stale={is_stale}/>
    }
  </a>
}

view LatestNote(note: Glimpse?, ...div) {
  <div class="latest" ...>
    if note is some(Glimpse { author, at, excerpt, is_edited }) {
      <div class="row"><Byline author={author} at={at} is_edited={is_edited}/></div>
      if excerpt is some(text) { <p class="excerpt">{text}</p> } else { <Withheld/> }
    } else {
      <p class="muted">"No notes yet"</p>
    }
  </div>
}

view BriefList(heading: Str, briefs: [Brief], ...section) {
  <section ...>
    <h2>{heading}</h2>
    <ul class="list">
      for brief in briefs key brief.matter.id {
        <li>
          <div><MatterName matter={brief.matter}/></div>
          <span class="muted">
            if brief.standing is :walled | :blocked {
              "You've {wording.grounds(brief.read_against, brief.outside_against)}"
            } else if brief.read_at is some(at) {
              "Opened {wording.day(at)}"
            }
          </span>
          <StandingBadge standing={brief.standing}/>
        </li>
      }
    </ul>
  </section>
}
