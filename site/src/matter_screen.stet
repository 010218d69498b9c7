// One matter, as an officer sees it.
import icons { Icon }
import ../../src/conflicts { Wall }
import ../../src/labels { MatterLabel }
import ../../src/matters
import ./conflict_dialog { ConflictDialog }
import ./layout { Shell }
import ./matter_forms { EditMatterDialog }
import ./wall_card { WallCard }
import ./wording

view MatterScreen(id: Int) at "/matters/{id}" in Shell {
  live matter = await Server.matters.one(id)
  live walls = await Server.conflicts.around(id)
  var is_editing = false

  <title>{@matter.details.title}</title>
  <header>
    <hgroup>
      <h1>{@matter.details.title}</h1>
      <p>{wording.reference(@matter.label)}</p>
    </hgroup>
    <button class="ghost" on.click={@is_editing = true}><Icon name={icons.pencil}/>"Edit"</button>
  </header>
  <Conflicts matter={@matter.label} walls={@walls}/>
  if @is_editing {
    <EditMatterDialog id={id} details={@matter.details} on.close={@is_editing = false}/>
  }
}

view Conflicts(matter: MatterLabel, walls: [Wall]) {
  var is_recording = false

  <section class="stack">
    <header>
      <h2>"Conflicts"</h2>
      <button on.click={@is_recording = true}>
        <Icon name={icons.brick_wall}/>"Record a conflict"
      </button>
    </header>
    if walls.is_empty() {
      <p class="empty">"No matter is recorded as opposing this one."</p>
    }
    for wall in walls key wall.far.matter.id { <WallCard wall={wall}/> }
  </section>
  if @is_recording {
    <ConflictDialog matter={matter} on.close={@is_recording = false}/>
  }
}
