// Every conflict in the firm, with the lawyers on each side of it.
import ../../src/conflicts { Side }
import ./finding { has_words }
import ./layout { Shell }
import ./wall_card { WallCard }

const page_size = 20

view WallsScreen() at "/walls" in Shell {
  live walls = await Server.conflicts.list()
  var search = ""
  var limit = page_size
  live found = @walls.filter(wall => has_words("{words(wall.near)} {words(wall.far)}", @search))

  <title>"Walls"</title>
  <header>
    <hgroup>
      <h1>"Walls"</h1><p>"Every recorded conflict, and who stands on each side of it."</p>
    </hgroup>
  </header>
  if @walls.is_empty() {
    <p class="empty">"No conflicts have been recorded. Record one from a matter's page."</p>
  } else {
    <input
      type="search"
      style.width="min(24rem, 100%)"
      aria-label="Search the walls"
      placeholder="Search by matter, client or lawyer"
      autocomplete="off"
      value={edit @search}
    />
    if @found.is_empty() { <p class="empty">"No wall matches that."</p> }
  }
  for wall in @found[..min(@found.size, @limit)] key wall.conflict.sides { <WallCard wall={wall}/> }
  if @found.size > @limit {
    <button on.click={@limit += page_size}>"Show more"</button>
  }
}

fn words(side: Side) -> Text {
  names = (side.readers + side.outside + side.unopened + side.blocked).map(it => it.name).join(" ")
  "{side.matter.title} {side.matter.client} {side.matter.id} {names}"
}
