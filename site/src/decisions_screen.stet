// The questions that have been answered or withdrawn. Each row leads to its receipt.
import locale
import extra/data_table { DataTable, FilterOption, Query }
import ../../share/subject { Subject }
import ../../src/decisions { Decision, Verdict }
import ./layout { Shell }
import ./verdict_badge { VerdictBadge, verdict_label }

fn columns() -> List<data_table.Column> {
  subjects = Subject.all.map(it => FilterOption { value: it.name, label: it.label })
  verdicts = Verdict.all.map(it => FilterOption { value: it.name, label: verdict_label(it) })
  [
    data_table.column("title", "Question", sortable: false),
    data_table.column("resident", "Resident", sortable: false),
    data_table.column("subject", "Subject", sortable: false, filter: true, options: subjects),
    data_table.column("verdict", "Answer", sortable: false, filter: true, options: verdicts),
    data_table.column("author", "By", sortable: false),
    data_table.column("closed", "When"),
  ]
}

view DecisionsScreen(
  edit search: Text = "",
  edit filter: Text = "",
  edit sort: Text = "",
  edit page: Int = 1,
  edit page_size: Int = 25,
) at "/decisions" in Shell {
  live query = Query {
    search: @search,
    filter: @filter,
    sort: @sort,
    page: @page,
    page_size: @page_size,
  }

  live found = await Server.decisions.list(Query {
    search: @search,
    filter: @filter,
    sort: @sort,
    page: @page,
    page_size: @page_size,
  })

  live table = data_table.table(
    @found.rows,
    decision => decision.id,
    columns(),
    @query,
    default_sort: "-closed",
    server_total: @found.total,
    is_loading: @found.query != @query,
    on.query: (@search, @filter, @sort, @page, @page_size) = value.parts(),
  )

  <title>"Decisions"</title>
  <header><hgroup><h1>"Decisions"</h1><p>"Open an answer to see its receipt."</p></hgroup></header>
  <DataTable table={@table} label="Decisions" empty="Nothing has been decided yet.">
    view cell(decision, field) { <Cell decision={decision} field={field}/> }
  </DataTable>
}

view Cell(decision: Decision, field: Str) {
  match field {
    "title" => <a class="row-link" href="/questions/{decision.id}">
      <strong>{decision.title}</strong>
    </a>
    "resident" => "{decision.resident}"
    "subject" => "{decision.subject.label}"
    "verdict" => <VerdictBadge verdict={decision.verdict}/>
    "author" => <span class="two-lines">
      {decision.author}<small class="muted">"as {decision.footing}"</small>
    </span>
    else => "{locale.date_time(decision.closed)}"
  }
}
