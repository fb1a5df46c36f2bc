// All of a net's messages.
import fields
import locale
import extra/data_table { DataTable }
import ../../share/urgency { Urgency }
import ../../src/listing { ListedMessage }
import ../../src/messages
import ./message_parts { UrgencyBadge }
import ./net_layout { NetLayout }

data MessageRow {
  number: Int,
  urgency: Urgency,
  origin: Text,
  destination: Text,
  logged_at: Moment,
}

MessageRow is fields.Fields

fn message_row(message: ListedMessage) -> MessageRow {
  MessageRow {
    number: message.number,
    urgency: message.urgency,
    origin: message.origin.call_sign,
    destination: message.destination.call_sign,
    logged_at: message.logged_at,
  }
}

view MessagesScreen(net_id: Text) at "/nets/{net_id}/messages" in NetLayout {
  live all_messages = await Server.messages.list(net_id)
  live urgencies =
    Urgency.all.map(it => data_table.FilterOption { value: it.name, label: it.label })
  live columns = [
    data_table.column("number", "Number", width: 110),
    data_table.column("urgency", "Urgency", options: @urgencies),
    data_table.column("origin", "From", cell_class: "call"),
    data_table.column("destination", "For", cell_class: "call"),
    data_table.column("logged_at", "Logged"),
  ]
  live rows = @all_messages.map(message_row)
  live table = data_table.table(@rows, row => "{row.number}", @columns, default_sort: "-number")

  <DataTable table={@table} label="Messages" empty="No message has been logged yet.">
    view cell(row, field) {
      match field {
        "number" => <a class="row-link" href="/nets/{net_id}/messages/{row.number}">
          "#{row.number}"
        </a>
        "urgency" => <UrgencyBadge urgency={row.urgency}/>
        "logged_at" => "{locale.moment_time(row.logged_at)}"
        else => "{@table.cell_text(row, field)}"
      }
    }
  </DataTable>
}
