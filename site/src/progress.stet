// What the browser remembers between visits.
import json { Json }
import ./attempt { Attempt }
import ./job { Job, workday_key }
import ./report { Stars }
import ./week { RoundNumber, WeekNumber, round_count }

pub data Record { picks: List<Int> = [], has_had_hint: Bool = false, stars: Stars = 0 }
pub Record is Json

pub data Progress {
  week: WeekNumber = 1,
  round: RoundNumber = 1,
  records: Map<Text, Record> = Map(),
}

pub Progress is Json

pub fn Progress.stars(self, key: Str) -> Stars { @records.get(key)?.stars else 0 }

pub fn Progress.keep(edit self, key: Str, latest: Record) {
  // A replay never takes away a star, from this job or any other.
  claim @stars(key) == max((old self).stars(key), latest.stars)
  claim every other, record in old @records { other == key or @records.get(other) == record }

  had_hint = @records.get(key)?.has_had_hint else false
  stars = max(@stars(key), latest.stars)
  @records[key] = Record {
    picks: latest.picks,
    has_had_hint: had_hint or latest.has_had_hint,
    stars,
  }
}

pub fn Progress.resume(self, job: Job) -> Attempt {
  record = @records.get(job.key) else Record {}
  Attempt.resumed(job.assignment, record.picks, record.has_had_hint)
}

pub fn Progress.stars_in(self, week: WeekNumber) -> Int {
  var total = 0
  for number in 1..=round_count { total += @stars(workday_key(week, number)) }
  total
}

// The next round that hasn't been delivered, going round to Monday. It's none once they all have.
pub fn Progress.next_round(self, week: WeekNumber, after: RoundNumber) -> RoundNumber? {
  for step in 0..round_count {
    number = (after + step) % round_count + 1
    if @stars(workday_key(week, number)) == 0 { return number }
  }

  none
}
