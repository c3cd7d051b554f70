// A link holds only its secrets and a seed, and a saved wording only a position in each place. So
// the same job has to come out for good, and these tests pin it, by the fingerprints in pinned/.
//
// If one fails, the change has broken people's links or saved games. Don't just copy the new
// fingerprint: README.md says what to do, under "Changing the phrase book or the composer".
import codec
import sha256
import ./attempt { Attempt }
import ./link { read_secrets }
import ./memo { Place }
import ./office { Colleague }
import ./order { Secret }
import ./phrase_book { openers, sections_on, topics }
import ./progress { Progress }
import ./week { round_count, weeks_in_year }

const pinned_year: Str = embed "pinned/year.txt"
const pinned_links: Str = embed "pinned/links.txt"
const pinned_named_links: Str = embed "pinned/named_links.txt"

fn fingerprint(text: Str) -> Text { codec.hex(sha256.sha256(text)[..4]) }

fn written_out(places: [Place]) -> Text {
  places.map(place => place.phrases.map(phrase => phrase.text()).join("|")).join("\n")
}

// This covers all that a player is given, and the key that this round or link saves under. It
// leaves out the solution, since any at par will do.
fn fingerprint_of(job: Job) -> Text {
  words = job.round.deliveries.map(delivery => delivery.secret).join(" ")
  start = if job.number is none { words } else { "week" }
  key = job.keys.first_where(key => key.starts_with(start)) else panic("it has lost its own key")
  made = job.assignment
  orders = made.orders.map(order => "{order.secret} at {order.width}").join(", ")
  picks = made.draft.picks.map(pick => "{pick}").join(" ")
  fingerprint(
    "{key}\n{made.subject}\n{orders}\n{made.par()}\n{picks}\n{written_out(made.draft.places)}"
  )
}

fn week_line(week: WeekNumber) -> Text {
  var line = "week {week}:"
  for number in 1..=round_count { line.add(" {fingerprint_of(workday(week, number))}") }
  line
}

fn link_line(secrets: Str, seed: u32) -> Text {
  "{secrets}, {seed}, {fingerprint_of(overtime.overtime(read_secrets(secrets), seed))}"
}

// This has a fingerprint for each colleague, or "-" if that one's machine can't hide the secret.
fn named_links_line(secret: Str, seed: u32) -> Text {
  fingerprints = Colleague.all.map(to => {
    fingerprint_of(overtime.overtime(read_secrets(secret), seed, to: to)) catch :too_hard_for(_) {
      "-"
    }
  })

  "{secret}, {seed}, {fingerprints.join(" ")}"
}

test "each memo of the year is the one that saved wordings were made for" {
  set_time_limit(120s)
  lines = pinned_year.lines()
  expect lines.size == weeks_in_year
  for week in 1..=weeks_in_year { expect week_line(week) == lines[week - 1] }
}

test "a link still opens the memo that it was shared for" {
  set_time_limit(120s)
  lines = pinned_links.lines()
  expect lines.size == 144
  for line in lines {
    [secrets, seed, _] = line.split_text(", ").list() else panic("can't read {line}")
    expect link_line(secrets, u32(seed.to_int() else panic("can't read {line}"))) == line
  }
}

test "a link with a name still opens the memo that it was shared for" {
  set_time_limit(120s)
  lines = pinned_named_links.lines()
  expect lines.size == 12
  for line in lines {
    [secret, seed, _] = line.split_text(", ").list() else panic("can't read {line}")
    expect named_links_line(secret, u32(seed.to_int() else panic("can't read {line}"))) == line
  }
}

// There are too many links to list, and an edit to any phrase can change one of them.
test "the phrase book is the one that links were made with" {
  var book = written_out([Place { phrases: openers }])
  for topic in topics {
    book.add("\ntopic {topic.subject}")
    for section in sections_on(topic) {
      book.add("\nsection")
      for sentence in section.sentences { book.add("\nsentence\n{written_out(sentence)}") }
    }
  }

  expect fingerprint(book) == "f7a2ce8f"
}

// Memos are the same if they have the same draft, and the same secret for each colleague.
fn is_same_memo(one: Job, other: Job) -> Bool {
  told = [one, other].map(job => job.round.deliveries.map(d => "{d.to.name} {d.secret}").sorted())
  one.assignment.draft == other.assignment.draft and told[0] == told[1]
}

// The jobs of all the links that have this seed and these words, in either order.
fn every_link(secrets: [Secret], seed: u32) -> List<Job> {
  var jobs = List<Job>()
  for words in Set.of([secrets.list(), secrets.reversed()]) {
    jobs.push(overtime.overtime(words, seed) catch :too_hard { continue })
  }

  for to in Colleague.all {
    jobs.push(overtime.overtime(secrets, seed, to: to) catch _ { continue })
  }

  jobs
}

// Solves each job with a hint, and looks at what that has done for each of the others.
fn expect_one_record_for_each_memo(jobs: [Job]) {
  for one in jobs {
    var progress = Progress()
    (hinted, _) = progress.give_hint(one.keys, progress.resume(one))
    solved = Attempt.resumed(one.assignment, one.assignment.solution.picks, hinted.has_had_hint)
    progress.keep(one.keys, solved)
    _ = progress.send(one.keys, solved)
    for other in jobs {
      is_same = is_same_memo(one, other)
      resumed = progress.resume(other)
      expect resumed.has_had_hint == is_same
      expect resumed.memo == if is_same { solved.memo } else { other.assignment.draft }
      expect progress.stars(other.keys) == if is_same { 2 } else { 0 }
    }
  }
}

test "links share their progress exactly when they open the same memo" (seed: u32) {
  secrets = read_secrets(each("hi", "hi ho", "tea tea", "tea two", "to tea"))
  expect_one_record_for_each_memo(every_link(secrets, seed))
}

// With these, one order or both often go on to a second or a third pair of machines.
test "links for secrets that are hard to hide share their progress in the same way" {
  set_time_limit(120s)
  secrets = read_secrets(each("pizza party", "strike sunday", "holiday hours", "puzzle"))
  expect_one_record_for_each_memo(every_link(secrets, u32(each(3..=5))))
}

test "a round shares its progress with a link exactly when that opens the same memo" {
  set_time_limit(120s)
  (week, number) = (each(1, 2, weeks_in_year), each(1..=round_count))
  job = workday(week, number)
  secrets = job.round.deliveries.map(delivery => delivery.secret)
  links = every_link(secrets, u32(week * 10 + number))
  expect_one_record_for_each_memo([job, workday(week % weeks_in_year + 1, number)] + links)
}
