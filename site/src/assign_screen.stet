// Where an officer compares lawyers for a matter, and assigns one.
import icons { Icon }
import extra/data_table
import ../../src/matters
import ../../src/staffing { Candidate }
import ./layout { Shell }
import ./parts { StandingBadge }
import ./preview_panel { PreviewPanel }
import ./wording

view AssignScreen(id: Int, lawyer: Text = "") at "/matters/{id}/assign" in Shell {
  live matter = await Server.matters.one(id)
  live candidates = await Server.staffing.candidates(id)
  live proposal = await Server.staffing.propose(id, lawyer)

  <title>"Assign a lawyer"</title>
  <header>
    <hgroup>
      <h1>"Assign a lawyer"</h1>
      <p>
        <a href="/matters/{id}">{@matter.label.title}</a> " · {wording.reference(@matter.label)}"
      </p>
    </hgroup>
  </header>
  <div class="choice" class.made={not lawyer.is_empty()}>
    <Candidates id={id} candidates={@candidates} chosen_id={lawyer}/>
    <div class="stack outcome">
      if lawyer.is_empty() {
        <p class="empty">
          "Choose a lawyer to see which matters this would close to them, and who would remain."
        </p>
      } else {
        <a class="back" href="/matters/{id}/assign">
          <Icon name={icons.arrow_left}/>" Choose someone else"
        </a>
        match @proposal {
          :possible(preview, receipt) => <PreviewPanel
            key={preview.lawyer.id}
            preview={preview}
            receipt={receipt}
          />
          :refused(reason) => <p class="alert" role="status">{reason}</p>
        }
      }
    </div>
  </div>
}

view Candidates(id: Int, candidates: List<Candidate>, chosen_id: Str) {
  live columns = [
    data_table.column("lawyer.name", "Lawyer", cell_class: "wrap"),
    data_table.column("standing", "Standing", searchable: false),
    data_table.column("workload", "Matters"),
    data_table.column("would_close", "Would close"),
  ]
  live table = data_table.table(candidates, it => it.lawyer.id, @columns)

  <div class="stack candidates">
    <data_table.Search table={@table} label="Find a lawyer" autocomplete="off"/>
    <data_table.Table
      table={@table}
      label="Lawyers"
      empty="There are no lawyers yet. Invite them from People."
    >
      view cell(candidate, field) {
        lawyer = candidate.lawyer
        match field {
          "lawyer.name" => {
            <a
              class="row-link"
              href="/matters/{id}/assign?lawyer={lawyer.id}"
              aria-current={if lawyer.id == chosen_id { "true" }}
            >
              {lawyer.name}
            </a>
          }
          "standing" => <StandingBadge standing={candidate.standing}/>
          else => "{@table.cell_text(candidate, field)}"
        }
      }
    </data_table.Table>
    if @table.page_count > 1 { <data_table.Footer table={@table}/> }
  </div>
}
