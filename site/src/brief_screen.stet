// One matter, as a lawyer sees it. Coming here records nothing. Only the button on the seal does.
import calls
import icons { Icon }
import widgets/dialog
import ../../src/desk { Brief, Warning }
import ./layout { Shell }
import ./notebook { Notebook }
import ./parts { MatterName, StandingBadge }
import ./wording

view BriefScreen(id: Int) at "/desk/{id}" in Shell {
  live brief = await Server.desk.one(id)

  <title>{@brief.matter.title}</title>
  <header>
    <hgroup>
      <h1>{@brief.matter.title}</h1>
      <p>
        {wording.reference(@brief.matter)}
        if not @brief.colleagues.is_empty() { " · With {wording.series(@brief.colleagues)}" }
      </p>
    </hgroup>
    <StandingBadge standing={@brief.standing}/>
  </header>
  if @brief.warning is some(warning) {
    <Seal warning={warning}/>
  } else if @brief.standing is :working {
    <Notebook matter_id={id}/>
  } else {
    <NoEntry brief={@brief}/>
  }
}

view Seal(warning: Warning) {
  live decision = calls.deciding_on(warning)

  action open() {
    skip if running

    if not warning.closes.is_empty() {
      detail =
        "You will never be able to work on {wording.titles(warning.closes.map(it => it.matter))}."
      if not await dialog.confirm("Take this side for good?", detail, accept: "Open for good") {
        return
      }
    }

    await Server.desk.open(@decision.seen)
  }

  <div class="card seal">
    <Icon name={icons.lock_keyhole}/>
    <h2>"These notes are confidential"</h2>
    if warning.closes.is_empty() {
      <p>
        "Opening them closes nothing more to you today. Any matter that's later found to oppose this one will be closed to you."
      </p>
    } else {
      <p>"Opening them permanently closes to you:"</p>
      <ul class="list">
        for forfeit in warning.closes key forfeit.matter.id {
          <li>
            <div><MatterName matter={forfeit.matter}/></div>
            if forfeit.is_assigned { <span class="badge warning">"Also assigned to you"</span> }
          </li>
        }
      </ul>
    }
    <button class="primary" on.click={open()}>"Open the notes"</button>
    <small class="muted">
      "The firm records that you opened them, and keeps that record even if you leave the matter."
    </small>
  </div>
}

view NoEntry(brief: Brief) {
  live opposing = wording.titles(brief.read_against)
  live grounds = wording.grounds(brief.read_against, brief.outside_against)
  live cause =
    wording.cause_of(brief.standing, brief.read_at, brief.read_against, brief.outside_against)

  <div class="card seal" role="status">
    match brief.standing {
      :blocked => {
        <Icon name={icons.ban}/>
        <h2>"You're blocked from this matter"</h2>
        <p>
          if @cause.is_all_reading {
            "It has been found to oppose {@opposing}, which you've also read."
          } else {
            "You know both this matter and the other side, since you've {@grounds}."
          }
          " Stop work on both sides, and speak to a conflicts officer."
        </p>
      }
      :walled => {
        <Icon name={icons.brick_wall}/>
        <h2>"This matter is closed to you"</h2>
        if @cause.is_all_reading {
          <p>"It opposes {@opposing}, which you've read."</p>
        } else {
          <p>"You know the other side, since you've {@grounds}."</p>
        }
      }
      :outside => {
        <Icon name={icons.ear}/>
        <h2>"You aren't assigned to this matter"</h2>
        <p>"You have outside knowledge of it, so any matter that opposes it is closed to you."</p>
      }
      else => {
        <Icon name={icons.history}/>
        <h2>"You're no longer on this matter"</h2>
        <p>"You've read its notes, so any matter that opposes it stays closed to you."</p>
      }
    }
  </div>
}
