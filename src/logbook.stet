// Reading a net's log.
import csv
import ./access
import ./account
import ./net { Topic }
import ./state { State }

pub data ListedEntry { key line: Int, at: Moment, topic: Topic, text: Text, author: Text }

// The oldest comes first.
export query list(db: State, net_id: Text) -> List<ListedEntry> { entries(db, net_id) }

// Returns the log as CSV, for a report on the exercise. Its times are in UTC, as a radio log's are.
export query spreadsheet(db: State, net_id: Text) -> Text {
  var sheet = csv.Writer.for_people(',', [:general, :words, :words, :words])
  sheet.write_row(["Line", "Time (UTC)", "Event", "Recorded by"])
  for entry in entries(db, net_id) {
    sheet.write_row(["{entry.line}", "{entry.at}", copy entry.text, copy entry.author])
  }

  "\u{feff}{sheet.take_text()}"  // Excel needs that mark to read UTF-8.
}

fn entries(db: State, net_id: Str) -> List<ListedEntry> {
  access.log(db, net_id).map((((_, line), entry)) => ListedEntry {
    line,
    at: entry.at,
    topic: entry.topic,
    text: entry.text,
    author: account.name_of(db, entry.author_id),
  })
}
