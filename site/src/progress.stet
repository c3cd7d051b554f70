// What the browser remembers between visits.
import json { Json }
import ./attempt { Attempt, Hint }
import ./job { Job }
import ./memo { are_listed }
import ./report { Report, Stars }
import ./save_keys { Keys, workday_keys }
import ./week { RoundNumber, WeekNumber, round_count }

pub data Record { picks: List<Int> = [], has_had_hint: Bool = false, stars: Stars = 0 }
pub Record is Json

// Of two records for one memo, the higher is kept. Stars come first, and then having a wording.
fn Record.rank(self) -> Int { 2 * @stars + Int(not @picks.is_empty()) }

// Other files can't write the records, so they can break these rules only by replacing it all.
pub type Progress {
  pub week: WeekNumber = 1,
  pub round: RoundNumber = 1,
  pub readonly records: Map<Text, Record> = Map(),
}
  // No job ever loses a star, or has its hint forgotten.
  claim every method {
    every key, record in old @records {
      @records.get(key) is some(now)
        and now.stars >= record.stars
        and (now.has_had_hint or not record.has_had_hint)
    }
  }
  // Once a job has had a hint, it can't gain a third star.
  claim every method {
    every key, now in @records {
      if now.has_had_hint and now.stars == 3 { (old @records).get(key)?.stars == 3 }
    }
  }

pub Progress is Json

pub fn Progress.new() -> Progress { Progress {} }

// Reads the week, the round and each record by itself, so that damage to one costs the others
// nothing. It's none if the text isn't a JSON object at all.
pub fn Progress.salvage(text: Str) -> Progress? {
  // Otherwise a repeated name or deep nesting in one record would fail the whole text.
  options = json.Options { allow_duplicates: true, keep_deeper_raw: true }
  saved = json.parse_with(text, options) catch _ { return none }
  if saved.root().as_object() is none { return none }
  var progress = Progress {
    week: json.try_decode<WeekNumber>(saved.at("week").json()) else 1,
    round: json.try_decode<RoundNumber>(saved.at("round").json()) else 1,
  }

  for member in saved.at("records").as_object() else json.no_members {
    record = json.try_decode<Record>(member.value.json()) else continue

    // A damaged key may have become another memo's, and mustn't take that one's stars or its hint.
    earlier = copy progress.record(member.name)
    progress.records[member.name] = Record {
      ..if record.rank() >= earlier.rank() { record } else { earlier },
      has_had_hint: record.has_had_hint or earlier.has_had_hint,
    }
  }

  progress
}

fn Progress.record(self, key: Str) -> Record {
  claim result == if @records.has(key) { @records[key] } else { Record {} }

  @records.get(key) else Record {}
}

// An older save may have a record under each of a memo's keys. The first of the best is the one
// that's read and written, and writing never lowers its rank. The others count only for a hint.
fn Progress.key_in_use(self, keys: Keys) -> Text {
  claim any best, chosen in keys {
    // No record ranks higher, and a tie goes to the earlier key.
    result == chosen
      and keys.all(key => @record(key).rank() <= @record(chosen).rank())
      and keys[..best].all(earlier => @record(earlier).rank() < @record(chosen).rank())
  }

  var best = 0
  for i, key in keys {
    if @record(key).rank() > @record(keys[best]).rank() { best = i }
  }

  keys[best]
}

pub fn Progress.stars(self, keys: Keys) -> Stars {
  claim every key in keys { result >= @record(key).stars }
  claim any key in keys { result == @record(key).stars }

  @record(@key_in_use(keys)).stars
}

fn Progress.has_had_hint(self, keys: Keys) -> Bool {
  claim result == any key in keys { @records.has(key) and @records[key].has_had_hint }

  keys.any(key => @record(key).has_had_hint)
}

spec fn Progress.wording(self, keys: Keys) -> [Int] { @record(@key_in_use(keys)).picks }

// Saves the wording, and any hint that the attempt has had. Only sending earns stars.
pub fn Progress.keep(edit self, keys: Keys, attempt: Attempt) {
  claim @wording(keys) == attempt.memo.picks
  claim @has_had_hint(keys) == ((old self).has_had_hint(keys) or attempt.has_had_hint)
  claim @stars(keys) == (old self).stars(keys)
  claim every other: Text {
    keys.has(other) or @records.get(other) == (old @records).get(other)
  }

  key = @key_in_use(keys)
  @records[key] = Record {
    picks: attempt.memo.picks,
    has_had_hint: @has_had_hint(keys) or attempt.has_had_hint,
    stars: @stars(keys),
  }
}

// This makes the record if there isn't one, even for an attempt that has had no hint. The attempt's
// wording may be older than the saved one, so it leaves that alone.
fn Progress.note_hint(edit self, key: Str, attempt: Attempt) {
  edit record = @records.get_or_insert(key, Record {})
  if attempt.has_had_hint { record.has_had_hint = true }
}

// A hint is recorded as it's given, so a reload can't shake it off.
pub fn Progress.give_hint(edit self, keys: Keys, attempt: Attempt) -> (Attempt, Hint?) {
  claim if result.1 is some(hint) { attempt.is_helped_by(hint) } else { attempt.is_solved() }
  claim result.0.assignment == attempt.assignment and result.0.memo == attempt.memo
  claim result.0.has_had_hint == (attempt.has_had_hint or result.1 is not none)
  claim @has_had_hint(keys) == ((old self).has_had_hint(keys) or result.0.has_had_hint)
  claim @stars(keys) == (old self).stars(keys) and @wording(keys) == (old self).wording(keys)
  claim every other: Text {
    keys.has(other) or @records.get(other) == (old @records).get(other)
  }

  var helped = copy attempt
  hint = helped.take_hint()
  @note_hint(@key_in_use(keys), helped)
  (helped, hint)
}

// The attempt may not know of a hint that was taken in another tab, so it's judged here, together
// with what's saved.
pub fn Progress.send(edit self, keys: Keys, attempt: Attempt) -> Report {
  spec has_had_hint = (old self).has_had_hint(keys) or attempt.has_had_hint
  claim result == Report { ..Report.of(attempt), is_unaided: not has_had_hint }
  claim @wording(keys) == (old self).wording(keys) and @has_had_hint(keys) == has_had_hint

  // A replay never takes away a star, from this job or any other.
  claim @stars(keys) == max((old self).stars(keys), result.stars())
  claim every other: Text {
    keys.has(other) or @records.get(other) == (old @records).get(other)
  }

  // Noting the hint also makes sure that there's a record to put the stars in.
  key = @key_in_use(keys)
  @note_hint(key, attempt)
  report = Report.of(Attempt.resumed(attempt.assignment, attempt.memo.picks, @has_had_hint(keys)))
  @records[key].stars = max(@records[key].stars, report.stars())
  report
}

pub fn Progress.resume(self, job: Job) -> Attempt {
  spec draft = job.assignment.draft
  spec saved = @wording(job.keys)
  claim result.assignment == job.assignment and result.has_had_hint == @has_had_hint(job.keys)
  claim result.memo.picks == if are_listed(draft.places, saved) { saved } else { draft.picks }

  record = @record(@key_in_use(job.keys))
  Attempt.resumed(job.assignment, record.picks, @has_had_hint(job.keys))
}

pub fn Progress.stars_in(self, week: WeekNumber) -> Int {
  var total = 0
  for number in 1..=round_count { total += @stars(workday_keys(week, number)) }
  total
}

// The next round that hasn't been delivered, going round to Monday. It's none once they all have.
pub fn Progress.next_round(self, week: WeekNumber, after: RoundNumber) -> RoundNumber? {
  for step in 0..round_count {
    number = (after + step) % round_count + 1
    if @stars(workday_keys(week, number)) == 0 { return number }
  }

  none
}
