// One matter, as an officer sees it.
import calls
import icons { Icon }
import widgets/dialog
import ../../src/archive { Filing }
import ../../src/conflicts { Wall }
import ../../src/labels { MatterLabel }
import ../../src/matters { MatterFile }
import ../../src/outside
import ../../src/ties
import ./conflict_dialog { ConflictDialog }
import ./layout { Shell }
import ./matter_forms { EditMatterDialog }
import ./outside_dialog { RecordOutsideButton }
import ./outside_list { OutsideList }
import ./tie_list { TieList }
import ./wall_card { WallCard }
import ./wording

view MatterScreen(id: Int) at "/matters/{id}" in Shell {
  live matter = await Server.matters.one(id)
  live walls = await Server.conflicts.around(id)
  live related = await Server.ties.of_matter(id)
  live outside_knowledge = await Server.outside.of_matter(id)
  var is_editing = false

  <title>{@matter.details.title}</title>
  <header>
    <hgroup>
      <h1>{@matter.details.title}</h1>
      <p>{wording.reference(@matter.label)}</p>
    </hgroup>
    <a class="button ghost" href="/trail?matter={id}"><Icon name={icons.scroll_text}/>"History"</a>
    <button class="ghost" on.click={@is_editing = true}><Icon name={icons.pencil}/>"Edit"</button>
    if @matter.filing.is_archived {
      <button on.click={await Server.archive.restore(id)}>
        <Icon name={icons.archive_restore}/>"Restore"
      </button>
    } else {
      <ArchiveButton filing={@matter.filing}/>
      <a class="button primary" href="/matters/{id}/assign">
        <Icon name={icons.user_plus}/>"Assign a lawyer"
      </a>
    }
  </header>
  if @matter.filing.is_archived {
    <p class="alert">
      "This matter is archived. Nobody can open its notes, and its walls still stand."
    </p>
  } else {
    <Figures matter={@matter}/>
  }
  <section>
    <header><h2>"Team"</h2></header>
    <TieList
      id="team"
      subject={:person}
      ties={@related.filter(it => it.place is not none)}
      empty="Nobody is assigned yet."
    />
  </section>
  <Conflicts matter={@matter.label} walls={@walls}/>
  <section>
    <header>
      <h2>"Outside knowledge"</h2>
      <RecordOutsideButton matter={@matter.label}/>
    </header>
    <OutsideList subject={:person} listed={@outside_knowledge}/>
  </section>
  <section>
    <h2>"Walled off, and past readers"</h2>
    <TieList
      id="others"
      subject={:person}
      ties={@related.filter(it => it.place is none and it.standing is not :outside)}
      empty="Nobody else has read this matter, or one that opposes it."
    />
  </section>
  if @is_editing {
    <EditMatterDialog id={id} details={@matter.details} on.close={@is_editing = false}/>
  }
}

view Figures(matter: MatterFile) {
  <dl class="stats">
    needed = matter.details.lawyers_needed
    <div>
      <dt>"Lawyers on it"</dt>
      <dd>"{matter.team_size}"</dd>
      <dd class.warning={matter.team_size < needed}>"Needs {needed} in all"</dd>
    </div>
    <div>
      <dt>"Lawyers it's open to"</dt>
      <dd class.danger={matter.available < needed}>"{matter.available}"</dd>
    </div>
    <div><dt>"Lawyers it's closed to"</dt><dd>"{matter.closed_to}"</dd></div>
  </dl>
}

view ArchiveButton(filing: Filing) {
  // The question names the readers, so only an opening that comes after it stops the officer.
  var named_readers = filing.readers
  live decision = calls.deciding_on(Filing { ..filing, readers: @named_readers })

  action put_away() {
    skip if running

    var detail = "Its notes and its walls are kept."
    if not filing.assigned.is_empty() {
      detail.add(" This withdraws {wording.names(filing.assigned)}.")
    }

    @named_readers = filing.readers
    if not filing.readers.is_empty() {
      detail.add(
        " Any matter that opposes it stays closed to {wording.names(filing.readers)}, who opened its notes."
      )
    }

    if await dialog.confirm("Archive this matter?", detail, accept: "Archive it") {
      await Server.archive.put_away(@decision.seen)
    }
  }

  <button class="ghost" on.click={put_away()}><Icon name={icons.archive}/>"Archive"</button>
}

view Conflicts(matter: MatterLabel, walls: [Wall]) {
  var is_recording = false

  <section class="stack">
    <header>
      <h2>"Conflicts"</h2>
      <button on.click={@is_recording = true}>
        <Icon name={icons.brick_wall}/>"Record a conflict"
      </button>
    </header>
    if walls.is_empty() {
      <p class="empty">"No matter is recorded as opposing this one."</p>
    }
    for wall in walls key wall.far.matter.id { <WallCard wall={wall}/> }
  </section>
  if @is_recording {
    <ConflictDialog matter={matter} on.close={@is_recording = false}/>
  }
}
