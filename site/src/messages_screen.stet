// All of a net's messages.
import fields
import locale
import extra/data_table { DataTable }
import ../../share/urgency { Urgency }
import ../../src/listing { MessageSummary, Progress }
import ../../src/messages
import ./message_parts { UrgencyBadge }
import ./net_layout { NetLayout }

data MessageRow {
  number: Int,
  urgency: Urgency,
  origin: Text,
  destination: Text,
  holder: Text,
  status: Text,
  logged_at: Moment,
}

MessageRow is fields.Fields

table status_of(progress: Progress) -> Str {
  :under_way(_) => "Under way"
  :routed(_)    => "Waiting"
  :stranded(_)  => "No route"
  :delivered    => "Delivered"
  :withdrawn    => "Withdrawn"
}

table tone_of(status: Str) -> Literal {
  "Under way" => "warning"
  "Waiting"   => "primary"
  "No route"  => "danger"
  "Delivered" => "success"
  else        => "muted"
}

fn message_row(summary: MessageSummary) -> MessageRow {
  message = summary.message
  MessageRow {
    number: message.number,
    urgency: message.urgency,
    origin: message.origin.call_sign,
    destination: message.destination.call_sign,
    holder: message.holder.call_sign,
    status: status_of(summary.progress),
    logged_at: message.logged_at,
  }
}

view MessagesScreen(net_id: Text) at "/nets/{net_id}/messages" in NetLayout {
  live all_messages = await Server.messages.list(net_id)
  live urgencies =
    Urgency.all.map(it => data_table.FilterOption { value: it.name, label: it.label })
  live columns = [
    data_table.column("number", "Number", width: 110),
    data_table.column("urgency", "Urgency", options: @urgencies, cell_class: "card-top"),
    data_table.column("origin", "From"),
    data_table.column("destination", "For"),
    data_table.column("holder", "Now at"),
    data_table.column("status", "Status", filter: true),
    data_table.column("logged_at", "Logged", cell_class: "wide-only"),
  ]
  live rows = @all_messages.map(message_row)
  live table = data_table.table(@rows, row => "{row.number}", @columns, default_sort: "-number")

  <DataTable table={@table} label="Messages" empty="No message has been logged yet.">
    view cell(row, field) {
      match field {
        "number" => <a class="row-link" href="/nets/{net_id}/messages/{row.number}">
          "#{row.number}"
        </a>
        "urgency" => <UrgencyBadge urgency={row.urgency}/>
        "status" => <span class="status {tone_of(row.status)}">{row.status}</span>
        "origin" | "destination" | "holder" => <span class="call">
          {@table.cell_text(row, field)}
        </span>
        "logged_at" => "{locale.moment_time(row.logged_at)}"
        else => "{@table.cell_text(row, field)}"
      }
    }
  </DataTable>
}
