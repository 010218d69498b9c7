// A conflict, drawn as two sides with a wall between them.
import calls
import icons { Icon }
import locale
import widgets/dialog
import widgets/toasts
import ../../src/conflicts { Side, Wall }
import ./parts { NameGroup }
import ./wording

pub view WallCard(wall: Wall) {
  live decision = calls.deciding_on(wall.conflict)

  action retract() {
    skip if running

    detail =
      "Lawyers will be able to open both “{wall.near.matter.title}” and “{wall.far.matter.title}”."
    if await dialog.confirm(
      "Retract this conflict?",
      detail,
      accept: "Retract",
      is_destructive: true,
    ) {
      await Server.conflicts.retract(@decision.seen)
      toasts.show("The conflict has been retracted.")
    }
  }

  <article class="card wall">
    <div class="sides">
      <WallSide side={wall.near}/>
      <div class="bricks" role="img" aria-label="opposes"></div>
      <WallSide side={wall.far}/>
    </div>
    <footer>
      <p>
        {wall.conflict.reason}
        <small>"Recorded by {wall.officer}, {locale.date_time(wall.conflict.at)}"</small>
      </p>
      if wall.may_retract {
        <button
          class="small"
          aria-label="Retract {wall.near.matter.title} against {wall.far.matter.title}"
          on.click={retract()}
        >
          "Retract"
        </button>
      } else {
        <span
          class="badge"
          tabindex="0"
          data-tip="{if wall.is_read { "A side has been read" } else { "A side is known from outside" }}, so this can't be retracted."
        >
          <Icon name={icons.lock}/>
          "Permanent"
        </span>
      }
    </footer>
  </article>
}

view WallSide(side: Side) {
  <div class="wall-side">
    <p>
      <a href="/matters/{side.matter.id}">{side.matter.title}</a>
      <small>{wording.reference(side.matter)}</small>
    </p>
    <dl class="name-groups">
      <NameGroup label="Read by" people={side.readers}/>
      <NameGroup label="Outside knowledge" people={side.outside}/>
      <NameGroup label="Not yet opened" people={side.unopened}/>
      <NameGroup label="Blocked" people={side.blocked} class="danger"/>
    </dl>
  </div>
}
