// Reads the notation that the phrase book is written in:
//
//     the * [is|remains] (sadly|once again) out of [order|action].
//
// Square brackets list a place's synonyms, and round ones list phrases that may be left out. A star
// stands for the memo's topic. Punctuation after a place is added to each of its phrases.
import ./memo { Phrase, Place }
import ./wrap { words_of }

// A slip in the notation panics. The phrase book's tests read every entry.
pub fn read_sentence(text: Str, topic: Str = "") -> List<Place> {
  expanded = text.replace("*", "[{topic}]").replace("(", "[|").replace(")", "]")
  var places = List<Place>(), rest: Str = expanded
  loop {
    (fixed, opened) = rest.cut('[')
    if not fixed.is_blank() { places.push(read_place(fixed)) }
    inside = opened else return places
    (listed, some(after)) = inside.cut(']') else panic("a bracket isn't closed in: {text}")
    (punctuation, following) = after.cut(' ')
    places.push(read_place(listed, punctuation: punctuation))
    rest = following else ""
  }
}

pub fn read_place(listed: Str, punctuation: Str = "") -> Place {
  phrases = listed.split('|').list().map(text => Phrase { words: words_of(text + punctuation) })
  Place { phrases }
}

// A page of the book has a paragraph for each entry, and a line that starts with # is a comment.
pub fn read_entries(page: Str) -> List<Text> {
  lines = page.lines().filter(line => not line.starts_with("#"))
  paragraphs = lines.join("\n")
  paragraphs.split_text("\n\n")
    .list()
    .filter(paragraph => not paragraph.is_blank())
    .map(paragraph => paragraph.words().list().join(" "))
}
