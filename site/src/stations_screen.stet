// A net's roster, where a controller also checks in the stations that call by voice.
import fields
import extra/data_table { DataTable }
import ../../src/nets
import ../../src/stations { ListedStation }
import ./net_layout { NetLayout }
import ./reach
import ./station_forms { VoiceCheckInForm }

data StationRow {
  id: Int,
  call_sign: Text,
  location: Text,
  operator: Text,
  hears: Text,
  heard_by: Text,
  status: Text,
}

StationRow is fields.Fields

fn station_row(station: ListedStation, roster: [ListedStation]) -> StationRow {
  StationRow {
    id: station.id,
    call_sign: station.details.call_sign,
    location: station.details.location,
    operator: station.operator else "By voice",
    hears: reach.speakers(station, roster),
    heard_by: reach.listeners(station, roster),
    status: if station.is_on_air { "On the air" } else { "Signed off" },
  }
}

view StationsScreen(net_id: Text) at "/nets/{net_id}/stations" in NetLayout {
  live roster = await Server.stations.roster(net_id)
  live standing = await Server.nets.my_standing(net_id)
  live columns = [
    data_table.column("call_sign", "Call sign"),
    data_table.column("location", "Location"),
    data_table.column("operator", "Operator"),
    data_table.column(
      "hears",
      "Hears",
      sortable: false,
      cell_class: "wrap hears",
      searchable: false,
    ),
    data_table.column(
      "heard_by",
      "Heard by",
      sortable: false,
      cell_class: "wrap heard-by",
      searchable: false,
    ),
    data_table.column("status", "Status", filter: true),
  ]
  live rows = @roster.map(station => station_row(station, @roster))
  live table = data_table.table(@rows, row => "{row.id}", @columns)

  if @standing.may_direct {
    <section class="card stack">
      <h2>"Add a station that called in by radio"</h2>
      <VoiceCheckInForm net_id={net_id}/>
    </section>
  }
  <DataTable table={@table} label="Stations" empty="Nobody has checked in yet.">
    view cell(row, field) {
      match field {
        "call_sign" => <a class="row-link call" href="/nets/{net_id}/stations/{row.id}">
          {row.call_sign}
        </a>
        "status" => <span class="status" class.success={row.status == "On the air"}>
          {row.status}
        </span>
        else => "{@table.cell_text(row, field)}"
      }
    }
  </DataTable>
}
