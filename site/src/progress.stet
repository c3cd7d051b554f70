// What the browser remembers between visits.
import json { Json }
import ./attempt { Attempt, Hint }
import ./job { Job, workday_key }
import ./memo { are_listed }
import ./report { Report, Stars }
import ./week { RoundNumber, WeekNumber, round_count }

pub data Record { picks: List<Int> = [], has_had_hint: Bool = false, stars: Stars = 0 }
pub Record is Json

// Other files can't write the records, so they can break these rules only by replacing it all.
pub type Progress {
  pub week: WeekNumber = 1,
  pub round: RoundNumber = 1,
  pub readonly records: Map<Text, Record> = Map(),
}
  // No job ever loses a star, or has its hint forgotten.
  claim every method {
    every key, record in old @records {
      @records.get(key) is some(now)
        and now.stars >= record.stars
        and (now.has_had_hint or not record.has_had_hint)
    }
  }
  // Once a job has had a hint, it can't gain a third star.
  claim every method {
    every key, now in @records {
      if now.has_had_hint and now.stars == 3 { (old @records).get(key)?.stars == 3 }
    }
  }

pub Progress is Json

pub fn Progress.new() -> Progress { Progress {} }

// Reads the week, the round and each record by itself, so that damage to one costs the others
// nothing. It's none if the text isn't a JSON object at all.
pub fn Progress.salvage(text: Str) -> Progress? {
  // Otherwise a repeated name or deep nesting in one record would fail the whole text.
  options = json.Options { allow_duplicates: true, keep_deeper_raw: true }
  saved = json.parse_with(text, options) catch _ { return none }
  if saved.root().as_object() is none { return none }
  var progress = Progress {
    week: json.try_decode<WeekNumber>(saved.at("week").json()) else 1,
    round: json.try_decode<RoundNumber>(saved.at("round").json()) else 1,
  }

  for member in saved.at("records").as_object() else json.no_members {
    record = json.try_decode<Record>(member.value.json()) else continue

    // A damaged key may have become another memo's, and mustn't take that one's stars.
    if record.stars >= progress.stars(member.name) { progress.records[member.name] = record }
  }

  progress
}

pub fn Progress.stars(self, key: Str) -> Stars {
  claim result == if @records.has(key) { @records[key].stars } else { 0 }

  @records.get(key)?.stars else 0
}

fn Progress.has_had_hint(self, key: Str) -> Bool {
  claim result == (@records.has(key) and @records[key].has_had_hint)

  @records.get(key)?.has_had_hint else false
}

spec fn Progress.wording(self, key: Str) -> [Int] {
  if @records.has(key) { @records[key].picks } else { [] }
}

// Saves the wording, and any hint that the attempt has had. Only sending earns stars.
pub fn Progress.keep(edit self, key: Str, attempt: Attempt) {
  claim @records.get(key)?.picks == attempt.memo.picks
  claim @has_had_hint(key) == ((old self).has_had_hint(key) or attempt.has_had_hint)
  claim @stars(key) == (old self).stars(key)
  claim every other: Text {
    other == key or @records.get(other) == (old @records).get(other)
  }

  @records[key] = Record {
    picks: attempt.memo.picks,
    has_had_hint: @has_had_hint(key) or attempt.has_had_hint,
    stars: @stars(key),
  }
}

// The attempt's wording may be older than the saved one, so this leaves that alone.
fn Progress.note_hint(edit self, key: Str, attempt: Attempt) {
  edit record = @records.get_or_insert(key, Record {})
  if attempt.has_had_hint { record.has_had_hint = true }
}

// A hint is recorded as it's given, so a reload can't shake it off.
pub fn Progress.give_hint(edit self, key: Str, attempt: Attempt) -> (Attempt, Hint?) {
  claim if result.1 is some(hint) { attempt.is_helped_by(hint) } else { attempt.is_solved() }
  claim result.0.assignment == attempt.assignment and result.0.memo == attempt.memo
  claim result.0.has_had_hint == (attempt.has_had_hint or result.1 is not none)
  claim @has_had_hint(key) == ((old self).has_had_hint(key) or result.0.has_had_hint)
  claim @stars(key) == (old self).stars(key) and @wording(key) == (old self).wording(key)
  claim every other: Text {
    other == key or @records.get(other) == (old @records).get(other)
  }

  var helped = copy attempt
  hint = helped.take_hint()
  @note_hint(key, helped)
  (helped, hint)
}

// The attempt may not know of a hint that was taken in another tab, so it's judged here, together
// with what's saved.
pub fn Progress.send(edit self, key: Str, attempt: Attempt) -> Report {
  spec has_had_hint = (old self).has_had_hint(key) or attempt.has_had_hint
  claim result == Report { ..Report.of(attempt), is_unaided: not has_had_hint }
  claim @wording(key) == (old self).wording(key) and @has_had_hint(key) == has_had_hint

  // A replay never takes away a star, from this job or any other.
  claim @stars(key) == max((old self).stars(key), result.stars())
  claim every other: Text {
    other == key or @records.get(other) == (old @records).get(other)
  }

  @note_hint(key, attempt)
  report = Report.of(Attempt.resumed(attempt.assignment, attempt.memo.picks, @has_had_hint(key)))
  @records[key].stars = max(@stars(key), report.stars())
  report
}

pub fn Progress.resume(self, job: Job) -> Attempt {
  spec draft = job.assignment.draft
  claim result.assignment == job.assignment and result.has_had_hint == @has_had_hint(job.key)
  claim if @records.get(job.key) is some(record) and are_listed(draft.places, record.picks) {
    result.memo.picks == record.picks
  } else {
    result.memo.picks == draft.picks
  }

  record = @records.get(job.key) else Record {}
  Attempt.resumed(job.assignment, record.picks, record.has_had_hint)
}

pub fn Progress.stars_in(self, week: WeekNumber) -> Int {
  var total = 0
  for number in 1..=round_count { total += @stars(workday_key(week, number)) }
  total
}

// The next round that hasn't been delivered, going round to Monday. It's none once they all have.
pub fn Progress.next_round(self, week: WeekNumber, after: RoundNumber) -> RoundNumber? {
  for step in 0..round_count {
    number = (after + step) % round_count + 1
    if @stars(workday_key(week, number)) == 0 { return number }
  }

  none
}
