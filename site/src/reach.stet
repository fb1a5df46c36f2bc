// Who hears whom, in words.
import ../../src/stations { ListedStation }

pub fn speakers(listener: ListedStation, roster: [ListedStation]) -> Text {
  call_signs(roster.filter(other => listener.hears.has(other.id)))
}

pub fn listeners(speaker: ListedStation, roster: [ListedStation]) -> Text {
  call_signs(roster.filter(other => other.hears.has(speaker.id)))
}

fn call_signs(listed: [ListedStation]) -> Text {
  if listed.is_empty() { return "Nobody" }
  listed.map(station => copy station.details.call_sign).sorted().join(", ")
}
