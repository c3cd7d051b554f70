// The built-in phrase book. Its pages are in book/, in the notation that notation.stet reads.
import ./memo { Phrase }
import ./notation { read_entries, read_place }

const openers_page: Str = embed "book/openers.txt"
const topics_page: Str = embed "book/topics.txt"
const observations_page: Str = embed "book/observations.txt"
const remarks_page: Str = embed "book/remarks.txt"
const requests_page: Str = embed "book/requests.txt"
const warnings_page: Str = embed "book/warnings.txt"
const closings_page: Str = embed "book/closings.txt"

// The names are written as they are between a place's brackets.
pub data Topic { subject: Text, names: Text }

pub const openers: List<Phrase> = read_place(read_entries(openers_page).join("|")).phrases
pub const topics: List<Topic> = read_entries(topics_page).map(read_topic)
pub const observations: List<Text> = read_entries(observations_page)

// After its observation, a memo may have one sentence from each of these sections, in this order.
pub const later_sections: List<List<Text>> = [
  read_entries(remarks_page),
  read_entries(requests_page),
  read_entries(warnings_page),
  read_entries(closings_page),
]

fn read_topic(entry: Str) -> Topic {
  (subject, some(names)) = entry.cut(':') else panic("a topic has no subject: {entry}")
  Topic { subject, names }
}
