// What one person works on, knows and is kept away from.
import ../../src/labels { PersonLabel }
import ../../src/outside
import ../../src/ties
import ./layout { Shell }
import ./outside_dialog { RecordOutsideButton }
import ./outside_list { OutsideList }
import ./tie_list { TieList }

view PersonScreen(id: Text) at "/people/{id}" in Shell {
  live person = await Server.ties.of_person(id)
  live outside_knowledge = await Server.outside.of_person(id)
  live current = @person.ties.filter(it => it.standing is :assigned | :working)
  live closed = @person.ties.filter(it => it.standing is :walled | :blocked)
  live past = @person.ties.filter(it => it.standing is :left)

  <title>{@person.name}</title>
  <header>
    <hgroup>
      <h1>{@person.name}</h1><p>"What they work on, know and are kept away from."</p>
    </hgroup>
  </header>
  <section>
    <h2>"Current matters"</h2>
    <TieList
      id="current"
      subject={:matter}
      ties={@current}
      empty="They have no matters to work on."
    />
  </section>
  <section>
    <h2>"Closed to them"</h2>
    <TieList id="closed" subject={:matter} ties={@closed} empty="No matter is closed to them."/>
  </section>
  <section>
    <header>
      <h2>"Outside knowledge"</h2>
      <RecordOutsideButton person={PersonLabel { id, name: @person.name }}/>
    </header>
    <OutsideList subject={:matter} listed={@outside_knowledge}/>
  </section>
  <section>
    <h2>"Past matters"</h2>
    <TieList id="past" subject={:matter} ties={@past} empty="They have no past matters."/>
  </section>
}
