// An officer's first screen.
import icons { Icon }
import widgets/relative_time { RelativeTime }
import ../../src/labels { MatterLabel }
import ../../src/matters { ListedMatter }
import ../../src/overview { Awaited, Overview, Straddle }
import ../../src/ties { Tie }
import ../../src/trail { Line }
import ./tie_list { WithdrawButton }
import ./wording

pub view FirmOverview() {
  live firm = Server.overview.get()

  <title>"Overview"</title>
  <header>
    <hgroup><h1>"Overview"</h1><p>"The firm's matters, and the walls between them."</p></hgroup>
  </header>
  if @firm is some(firm) {
    <dl class="stats">
      <div><dt>"Active matters"</dt><dd>{firm.active_matters.with_commas()}</dd></div>
      <div><dt>"Conflicts"</dt><dd>{firm.conflicts.with_commas()}</dd></div>
      <div><dt>"Lawyers"</dt><dd>{firm.lawyers.with_commas()}</dd></div>
      <div><dt>"Unopened assignments"</dt><dd>{firm.unopened.with_commas()}</dd></div>
    </dl>
    if not firm.has_matters {
      <FirstSteps/>
    } else {
      <div class="columns overview">
        <Attention firm={firm}/>
        <Recent lines={firm.recent}/>
      </div>
    }
  }
}

view FirstSteps() {
  <section>
    <h2>"Getting started"</h2>
    <ol>
      <li><a href="/people">"Invite the firm's lawyers."</a></li>
      <li><a href="/matters">"List its matters."</a></li>
      <li>"On each matter's page, record which others oppose it, and then assign its team."</li>
    </ol>
  </section>
}

view Attention(firm: Overview) {
  <section class="wide">
    <h2>"Needs attention"</h2>
    if firm.stranded.is_empty()
        and firm.straddles.is_empty()
        and firm.awaited.is_empty()
        and firm.short.is_empty() {
      <p class="empty">"Every matter is staffed, and nobody is on the wrong side of a wall."</p>
    }
    <ul class="list" id="attention">
      for tie in firm.stranded key (tie.lawyer.id, tie.matter.id) { <StrandedRow tie={tie}/> }
      for found in firm.straddles key (found.lawyer.id, found.one.id, found.other.id) {
        <StraddleRow straddle={found}/>
      }
      for awaited in firm.awaited key (awaited.lawyer.id, awaited.matter.id) {
        <AwaitedRow awaited={awaited}/>
      }
      for listed in firm.short key listed.matter.id { <ShortRow listed={listed}/> }
    </ul>
    if firm.more_short > 0 {
      <p id="more-short" class="muted">
        <span>
          "{firm.more_short.with_noun("more matter needs", "more matters need")} lawyers."
        </span>
        " "
        <a href="/matters">"See all matters"</a>
      </p>
    }
  </section>
}

view StrandedRow(tie: Tie) {
  live problem = match tie.standing {
    :blocked => "is blocked from"
    :walled => "is walled off from"
    else => "no longer practices here, but is on"
  }

  <li>
    <span class="badge mark danger"><Icon name={icons.ban}/></span>
    <div>
      <p><b>{tie.lawyer.name}</b> " {@problem} " <MatterLink matter={tie.matter}/></p>
      if tie.standing is :walled | :blocked {
        <small>"They've {wording.grounds(tie.read_against, tie.outside_against)}."</small>
      }
    </div>
    if tie.place is some(place) { <WithdrawButton tie={tie} place={place}/> }
  </li>
}

view StraddleRow(straddle: Straddle) {
  <li>
    <span class="badge mark warning"><Icon name={icons.split}/></span>
    <div>
      <p>
        <b>{straddle.lawyer.name}</b>
        " is on both "
        <MatterLink matter={straddle.one}/>
        " and "
        <MatterLink matter={straddle.other}/>
      </p>
      <small>"Unless you withdraw one, the first that they open will close the other."</small>
    </div>
  </li>
}

view AwaitedRow(awaited: Awaited) {
  <li class="awaited">
    <span class="badge mark warning"><Icon name={icons.ear}/></span>
    <div>
      <p>
        <b>{awaited.lawyer.name}</b>
        " has yet to acknowledge outside knowledge of "
        <MatterLink matter={awaited.matter}/>
      </p>
      <small>"Recorded {wording.day(awaited.recorded_at)}. The wall doesn't wait for it."</small>
    </div>
  </li>
}

view ShortRow(listed: ListedMatter) {
  live missing = listed.lawyers_needed - listed.team_size

  <li>
    <span class="badge mark"><Icon name={icons.user_plus}/></span>
    <div>
      <p>
        <MatterLink matter={listed.matter}/>
        " needs {@missing.with_noun("more lawyer", "more lawyers")}"
      </p>
      <small>{wording.reference(listed.matter)}</small>
    </div>
    <a
      class="button small"
      href="/matters/{listed.matter.id}/assign"
      aria-label="Assign a lawyer to {listed.matter.title}"
    >
      "Assign"
    </a>
  </li>
}

view MatterLink(matter: MatterLabel) { <a href="/matters/{matter.id}">{matter.title}</a> }

view Recent(lines: [Line]) {
  <section>
    <h2>"Lately"</h2>
    <ul class="list" id="recent">
      for line in lines key line.number {
        <li>
          <div>
            <p class.danger={line.is_alarming}>{line.text}</p>
            <small>"{line.actor} · " <RelativeTime at={line.at} is_past={true}/></small>
          </div>
        </li>
      }
    </ul>
  </section>
}
