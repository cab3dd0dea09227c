// The staff's list of every ruling, with a tab for each stage.
import fields
import icons { Icon }
import extra/data_table { DataTable }
import widgets/relative_time { RelativeTime }
import widgets/tabs
import ../../share/lifecycle { Status }
import ../../src/account
import ../../src/rulings { Summary }
import ./code_search
import ./equivalence { Captioned }
import ./layout { Shell }
import ./words

data Row {
  id: Text,
  formula: Text,
  title: Text,
  conditions: Text,
  college: Text,
  department: Text,
  proposer: Text,
  updated: Moment,
}

Row is fields.Fields

fn Row.new(summary: Summary) -> Row {
  equivalence = summary.ruling.equivalence
  Row {
    id: summary.ruling.id,
    formula: words.formula(equivalence),
    title: words.home_titles(equivalence),
    conditions: words.conditions(equivalence.conditions),
    college: words.colleges(equivalence),
    department: equivalence.home.provider,
    proposer: summary.proposer,
    updated: summary.updated,
  }
}

view RulingsScreen(edit status: Status = :waiting) at "/rulings" in Shell {
  live me = await Server.account.profile()
  live summaries = await Server.rulings.list()
  live columns = [
    data_table.column("row.formula", "Ruling", cell_class: "wrap", also_shows: [
      "row.title", "row.conditions", "spellings",
    ]),
    data_table.column("row.college", "From", cell_class: "wrap"),
    data_table.column("row.department", "Department", filter: true),
    data_table.column("row.proposer", "Proposed by"),
    data_table.column("row.updated", "Last step", searchable: false),
  ]
  live listing = code_search.table(
    @summaries.filter(it => it.ruling.status == @status),
    @columns,
    row_of: Row.new,
    courses_of: summary => words.all_courses(summary.ruling.equivalence),
    id_of: row => row.id,
    default_sort: "-row.updated",
  )

  <title>"Rulings"</title>
  <header>
    <hgroup>
      <h1>"Rulings"</h1>
      <p>"Every department's proposals, and what became of them."</p>
    </hgroup>
    if @me.department_id is not none {
      <a class="button primary" href="/propose"><Icon name={icons.plus}/>"Propose a ruling"</a>
    }
  </header>
  <tabs.Tabs
    id="stages"
    aria-label="Stages"
    items={Status.all}
    selected={@status}
    on.select={@status = value}
  >
    view label(stage) {
      "{words.status(stage)} ({@summaries.count(it => it.ruling.status == stage)})"
    }
  </tabs.Tabs>
  <tabs.Panel id="stages">
    <DataTable table={@listing.table} label="Rulings" empty="No ruling is at this stage.">
      view cell(it, field) {
        row = it.row
        match field {
          "row.formula" => <Captioned caption={row.title} conditions={row.conditions}>
            <a class="row-link code" href="/rulings/{row.id}">{row.formula}</a>
          </Captioned>
          "row.updated" => <RelativeTime at={row.updated} is_past={true}/>
          else => "{@listing.table.cell_text(it, field)}"
        }
      }
    </DataTable>
  </tabs.Panel>
}
