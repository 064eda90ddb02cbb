// Tables of reports: a person's own, and the operators' screen of everyone's.
import calls
import extra/data_table { Column, DataTable, FilterOption, Query, column }
import widgets/dialog
import ../../share/nights
import ../../src/highway
import ../../src/report_log { LoggedReport }
import ../../src/reports
import ./layout { Shell }

fn columns_between(first: Column, last: Column) -> List<Column> {
  [
    first,
    column("night", "Night of", sortable: false),
    column("hour", "Time", sortable: false),
    column("sighting", "Report", sortable: false, cell_class: "card-top"),
    last,
  ]
}

pub view MyReports() {
  var query = Query { page_size: 10 }
  live found = Server.report_log.mine(@query)
  live latest = calls.keep_previous(@found)
  live columns = columns_between(
    column("lot", "Lot", sortable: false),
    data_table.actions_column("Withdraw", width: 120),
  )
  live table = data_table.table(
    @latest.value?.rows,
    report => report.id,
    @columns,
    @query,
    server_total: @latest.value?.total else 0,
    on.query: @query = value,
  )

  <data_table.Table table={@table} label="Your reports" empty="Your reports will be listed here.">
    view cell(report, field) {
      if field == "actions" {
        <button
          class="ghost small"
          aria-label="Withdraw {report.lot}, {nights.night_label(report.night)}, {time_of(report)}"
          on.click={await Server.reports.withdraw(report.id)}
        >
          "Withdraw"
        </button>
      } else {
        <Cell report={report} field={field}/>
      }
    }
  </data_table.Table>
  <data_table.Footer table={@table}/>
}

view ReviewScreen(
  edit search: Text = "",
  edit filter: Text = "",
  edit sort: Text = "",
  edit page: Int = 1,
  edit page_size: Int = 25,
) at "/review" in Shell {
  live query = Query {
    search: @search,
    filter: @filter,
    sort: @sort,
    page: @page,
    page_size: @page_size,
  }

  live found = await Server.report_log.everyones(Query {
    search: @search,
    filter: @filter,
    sort: @sort,
    page: @page,
    page_size: @page_size,
  })

  live lots = await Server.highway.lots()
  live lot_options = @lots.map(lot => FilterOption { value: lot.id, label: lot.name })
  live columns = columns_between(
    column("lot", "Lot", sortable: false, options: @lot_options),
    column("author", "From", sortable: false),
  )
  live table = data_table.table(
    @found.rows,
    report => report.id,
    @columns,
    @query,
    selectable: true,
    server_total: @found.total,
    on.query: (@search, @filter, @sort, @page, @page_size) = value.parts(),
  )

  fn remove_selected() {
    ids = @table.rows_when_selected().map(report => report.id)
    is_sure = await dialog.confirm(
      "Remove {ids.size.with_noun("report", "reports")}?",
      detail: "The charts and suggestions will be worked out from the rest.",
      accept: "Remove",
      is_destructive: true,
    )

    if not is_sure { return }
    await Server.report_log.remove(ids)
    @table.clear_selection()
  }

  <title>"Review"</title>
  <hgroup>
    <h1>"Review reports"</h1>
    <p>
      "The latest to arrive are first. Search by a person's name or email address, and remove any that are false."
    </p>
  </hgroup>
  <DataTable table={@table} label="Reports" empty="Nobody has reported yet.">
    view buttons() {
      <button disabled={@table.selected.is_empty()} on.click={await remove_selected()}>
        "Remove selected"
      </button>
    }
    view cell(report, field) { <Cell report={report} field={field}/> }
  </DataTable>
}

view Cell(report: LoggedReport, field: Str) {
  match field {
    "lot" => "{report.lot}"
    "night" => "{nights.night_label(report.night)}"
    "hour" => "{time_of(report)}"
    "sighting" => {
      <span
        class="badge"
        class.success={report.sighting is :space}
        class.danger={report.sighting is :full}
      >
        {report.sighting.label}
      </span>
      if report.standing is not :counts { <small class="muted">" {report.standing.name}"</small> }
    }
    else => {
      {report.author}
      if report.source is :attendant { <small class="muted">" attendant"</small> }
      <small class="muted">" {report.address}"</small>
    }
  }
}

fn time_of(report: LoggedReport) -> Text { nights.clock_label(report.hour, report.minute) }
