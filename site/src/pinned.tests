// A link holds only its secrets and a seed, and a saved wording only a position in each place. So
// the same job has to come out for good, and these tests pin it, by the fingerprints in pinned/.
//
// If one fails, the change has broken people's links or saved games. Don't just copy the new
// fingerprint: README.md says what to do, under "Changing the phrase book or the composer".
import codec
import sha256
import ./job { Job, workday }
import ./link { read_secrets }
import ./memo { Place }
import ./office { Colleague }
import ./overtime { overtime }
import ./phrase_book { openers, sections_on, topics }
import ./week { WeekNumber, round_count, weeks_in_year }

const pinned_year: Str = embed "pinned/year.txt"
const pinned_links: Str = embed "pinned/links.txt"
const pinned_named_links: Str = embed "pinned/named_links.txt"

fn fingerprint(text: Str) -> Text { codec.hex(sha256.sha256(text)[..4]) }

fn written_out(places: [Place]) -> Text {
  places.map(place => place.phrases.map(phrase => phrase.text()).join("|")).join("\n")
}

// This covers all that a player is given, and the key that this round or link saves under. It
// leaves out the solution, since any at par will do.
fn fingerprint_of(job: Job) -> Text {
  words = job.round.deliveries.map(delivery => delivery.secret).join(" ")
  start = if job.is_overtime() { words } else { "week" }
  key = job.keys.first_where(key => key.starts_with(start)) else panic("it has lost its own key")
  made = job.assignment
  orders = made.orders.map(order => "{order.secret} at {order.width}").join(", ")
  picks = made.draft.picks.map(pick => "{pick}").join(" ")
  fingerprint(
    "{key}\n{made.subject}\n{orders}\n{made.par()}\n{picks}\n{written_out(made.draft.places)}"
  )
}

fn week_line(week: WeekNumber) -> Text {
  var line = "week {week}:"
  for number in 1..=round_count { line.add(" {fingerprint_of(workday(week, number))}") }
  line
}

fn link_line(secrets: Str, seed: u32) -> Text {
  "{secrets}, {seed}, {fingerprint_of(overtime(read_secrets(secrets), seed))}"
}

// This has a fingerprint for each colleague, or "-" if that one's machine can't hide the secret.
fn named_links_line(secret: Str, seed: u32) -> Text {
  fingerprints = Colleague.all.map(to => {
    fingerprint_of(overtime(read_secrets(secret), seed, to: to)) catch :too_hard_for(_) { "-" }
  })

  "{secret}, {seed}, {fingerprints.join(" ")}"
}

test "each memo of the year is the one that saved wordings were made for" {
  set_time_limit(120s)
  lines = pinned_year.lines()
  expect lines.size == weeks_in_year
  for week in 1..=weeks_in_year { expect week_line(week) == lines[week - 1] }
}

test "a link still opens the memo that it was shared for" {
  set_time_limit(120s)
  lines = pinned_links.lines()
  expect lines.size == 144
  for line in lines {
    [secrets, seed, _] = line.split_text(", ").list() else panic("can't read {line}")
    expect link_line(secrets, u32(seed.to_int() else panic("can't read {line}"))) == line
  }
}

test "a link with a name still opens the memo that it was shared for" {
  set_time_limit(120s)
  lines = pinned_named_links.lines()
  expect lines.size == 12
  for line in lines {
    [secret, seed, _] = line.split_text(", ").list() else panic("can't read {line}")
    expect named_links_line(secret, u32(seed.to_int() else panic("can't read {line}"))) == line
  }
}

// There are too many links to list, and an edit to any phrase can change one of them.
test "the phrase book is the one that links were made with" {
  var book = written_out([Place { phrases: openers }])
  for topic in topics {
    book.add("\ntopic {topic.subject}")
    for section in sections_on(topic) {
      book.add("\nsection")
      for sentence in section.sentences { book.add("\nsentence\n{written_out(sentence)}") }
    }
  }

  expect fingerprint(book) == "f7a2ce8f"
}
