// Small records for the generated tests in this folder to draw.

// What's written for a plate. With the default rules, N0NE and N0TA6 are near matches of
// placeholders.
pub table Entry  | written: Str | is_placeholder: Bool {
  word_none      | "NONE"       | true
  like_word_none | "N0NE"       | false
  no_tag         | "no-tag"     | true
  like_no_tag    | "N0TA6"      | false
  blank          | ""           | false
}

// A ticket, a session or a sighting. There are few zones and hours, so that they often meet.
pub data Record { entry: Entry, is_next_zone: Bool, is_later: Bool }

pub fn Record.cells(self) -> Text {
  "{@entry.written},{if @is_next_zone { 102 } else { 101 }},2027-01-07 {if @is_later { 11 } else { 10 }}:00"
}
