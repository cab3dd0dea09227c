// The staff's list of every ruling, with a tab for each stage.
import fields
import icons { Icon }
import extra/data_table { DataTable, Query }
import widgets/relative_time { RelativeTime }
import widgets/tabs
import ../../share/lifecycle { Status }
import ../../src/account
import ../../src/rulings { Summary }
import ./code_search { Word }
import ./equivalence { ConditionsLine }
import ./layout { Shell }
import ./words

data Row {
  id: Text,
  formula: Text,
  title: Text,
  conditions: Text,
  college: Text,
  department: Text,
  proposer: Text,
  updated: Moment,
  spellings: Text,
}

Row is fields.Fields

fn Row.new(summary: Summary, respelled: [Word]) -> Row {
  equivalence = summary.ruling.equivalence
  Row {
    id: summary.ruling.id,
    formula: words.formula(equivalence),
    title: words.home_titles(equivalence),
    conditions: words.conditions(equivalence.conditions),
    college: words.colleges(equivalence),
    department: equivalence.home.provider,
    proposer: summary.proposer,
    updated: summary.updated,
    spellings: code_search.spellings(words.all_courses(equivalence), respelled),
  }
}

view RulingsScreen(edit status: Status = :waiting) at "/rulings" in Shell {
  live me = await Server.account.profile()
  live summaries = await Server.rulings.list()
  var query = Query {}
  live respelled = code_search.respelled_words(@query.search)
  live rows = @summaries.filter(it => it.ruling.status == @status).map(it => Row(it, @respelled))
  live columns = [
    data_table.column("formula", "Ruling", cell_class: "wrap", also_shows: [
      "title", "conditions", "spellings",
    ]),
    data_table.column("college", "From", cell_class: "wrap"),
    data_table.column("department", "Department", filter: true),
    data_table.column("proposer", "Proposed by"),
    data_table.column("updated", "Last step", searchable: false),
  ]
  live table = data_table.table(
    @rows,
    row => row.id,
    @columns,
    @query,
    default_sort: "-updated",
    on.query: @query = value,
  )

  <title>"Rulings"</title>
  <header>
    <hgroup>
      <h1>"Rulings"</h1>
      <p>"Every department's proposals, and what became of them."</p>
    </hgroup>
    if @me.department_id is not none {
      <a class="button primary" href="/propose"><Icon name={icons.plus}/>"Propose a ruling"</a>
    }
  </header>
  <tabs.Tabs
    id="stages"
    aria-label="Stages"
    items={Status.all}
    selected={@status}
    on.select={@status = value}
  >
    view label(stage) {
      "{words.status(stage)} ({@summaries.count(it => it.ruling.status == stage)})"
    }
  </tabs.Tabs>
  <tabs.Panel id="stages">
    <DataTable table={@table} label="Rulings" empty="No ruling is at this stage.">
      view cell(row, field) {
        match field {
          "formula" => <RulingLink row={row}/>
          "updated" => <RelativeTime at={row.updated} is_past={true}/>
          else => "{@table.cell_text(row, field)}"
        }
      }
    </DataTable>
  </tabs.Panel>
}

view RulingLink(row: Row) {
  <div class="two-lines">
    <a class="row-link code" href="/rulings/{row.id}">{row.formula}</a>
    <small>{row.title}</small>
    <ConditionsLine text={row.conditions}/>
  </div>
}
