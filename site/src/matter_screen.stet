// One matter, as an officer sees it.
import icons { Icon }
import ../../src/matters
import ./layout { Shell }
import ./matter_forms { EditMatterDialog }

view MatterScreen(id: Int) at "/matters/{id}" in Shell {
  live matter = await Server.matters.one(id)
  var is_editing = false

  <title>{@matter.details.title}</title>
  <header>
    <hgroup>
      <h1>{@matter.details.title}</h1>
      <p>"{@matter.details.client} · No. {id}"</p>
    </hgroup>
    <button class="ghost" on.click={@is_editing = true}><Icon name={icons.pencil}/>"Edit"</button>
  </header>
  if @is_editing {
    <EditMatterDialog id={id} details={@matter.details} on.close={@is_editing = false}/>
  }
}
