// The built-in phrase book. Its pages are in book/, in the notation that notation.stet reads.
import ./memo { Phrase, Place }
import ./notation { read_entries, read_place, read_sentence }

const openers_page: Str = embed "book/openers.txt"
const topics_page: Str = embed "book/topics.txt"
const observations_page: Str = embed "book/observations.txt"
const remarks_page: Str = embed "book/remarks.txt"
const requests_page: Str = embed "book/requests.txt"
const warnings_page: Str = embed "book/warnings.txt"
const closings_page: Str = embed "book/closings.txt"

// The names are written as they are between a place's brackets.
pub data Topic { subject: Text, names: Text }

// A section's sentences do the same job in a memo, so it has at most one of them.
pub data Section { sentences: List<List<Place>> }

pub const openers: List<Phrase> = read_place(read_entries(openers_page).join("|")).phrases
pub const topics: List<Topic> = read_entries(topics_page).map(read_topic)

// The sections come in the order that a memo uses them.
pub fn sections_on(topic: Topic) -> List<Section> {
  pages = [observations_page, remarks_page, requests_page, warnings_page, closings_page]
  pages.map(page => Section {
    sentences: read_entries(page).map(text => read_sentence(text, topic: topic.names)),
  })
}

fn read_topic(entry: Str) -> Topic {
  (subject, some(names)) = entry.cut(':') else panic("a topic has no subject: {entry}")
  Topic { subject, names }
}
