// The fingerprints in pinned/ are checked as native code, and the page runs as JavaScript. These
// tests show that the two compose the same memos.
import test_tabs { open_tab }
import ../job { Job, workday }
import ../link { read_secrets }
import ../overtime
import ../week { round_count }
import ./helpers { wording }

with test_tabs

fn open_phrases(job: Job) -> List<Text> {
  draft = job.assignment.draft
  open = List.filled_by(draft.places.size, at => at).filter(at => not draft.places[at].is_fixed())
  open.map(at => if draft.phrase(at).words.is_empty() { "+" } else { draft.phrase(at).text() })
}

test "the page composes the same memo for a link" {
  (secrets, seed): (Str, u32) = each(("HELP", 0), ("TEA", 4_294_967_295), ("PIZZA PARTY", 999_999))
  tab = open_tab("/?secret={secrets.replace(" ", "+")}&seed={seed}")
  expect wording(tab) == open_phrases(overtime.overtime(read_secrets(secrets), seed))
}

test "the page composes the same memos for a week" {
  tab = open_tab("/")
  tab.type("Week", "Week 52")
  for number in 1..=round_count {
    job = workday(52, number)
    tab.click("{job.round.day}, {job.round.time}")
    expect wording(tab) == open_phrases(job)
  }
}
