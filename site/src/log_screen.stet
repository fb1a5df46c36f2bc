// Everything that has happened in a net.
import browser
import fields
import icons { Icon }
import locale
import extra/data_table { DataTable, FilterOption }
import ../../src/logbook
import ../../src/net { Topic }
import ./net_layout { NetLayout }

data LogRow { line: Int, at: Moment, topic: Topic, text: Text, author: Text }
LogRow is fields.Fields

const topics: List<FilterOption> = [
  FilterOption { value: Topic.net.name, label: "The net" },
  FilterOption { value: Topic.stations.name, label: "Stations" },
  FilterOption { value: Topic.messages.name, label: "Messages" },
]

view LogScreen(net_id: Text) at "/nets/{net_id}/log" in NetLayout {
  live entries = await Server.logbook.list(net_id)
  live rows = @entries.map(it => LogRow {
    line: it.line,
    at: it.at,
    topic: it.topic,
    text: it.text,
    author: it.author,
  })

  live columns = [
    data_table.column("text", "Event", sortable: false, cell_class: "wrap"),
    data_table.column("line", "Time", searchable: false),
    data_table.column("author", "Recorded by"),
    data_table.column("topic", "About", options: topics, hidden: true),
  ]
  live table = data_table.table(@rows, row => "{row.line}", @columns, default_sort: "-line")

  <DataTable table={@table} label="Log">
    view cell(row, field) {
      match field {
        // This column sorts by the line, since several things can happen at the same time.
        "line" => "{locale.date_time(row.at)}"
        else => "{@table.cell_text(row, field)}"
      }
    }
    view buttons() {
      <button
        on.click={
          sheet = await Server.logbook.spreadsheet(net_id)
          Files.download(File([sheet], "net-log.csv"))
        }
      >
        <Icon name={icons.download}/>
        "Download"
      </button>
    }
  </DataTable>
}
