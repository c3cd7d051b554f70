import test_tabs { BrowserTab, css, open_tab }
import ./helpers { margins, papers, received, reword }

with test_tabs

// Each thing that can change the paper, short of opening another memo.
type Step =
  | move_on(places: u8)
  | type_start(phrase: u8, letters: u8)
  | type_nonsense
  | up
  | down
  | point(phrase: u8)
  | take_phrase(phrase: u8)
  | escape

type Steps = List<Step> where it.size <= 4

fn listed(tab: BrowserTab, phrase: u8) -> Text {
  phrases = tab.texts(css(".phrase"))
  phrases[Int(phrase) % phrases.size]
}

fn perform(tab: BrowserTab, step: Step) {
  match step {
    :move_on(places) => for _ in 0..=places % 3 { tab.click("Next place") }
    :type_start(phrase, letters) =>
      tab.type("Type a phrase", listed(tab, phrase).first_bytes(1 + letters % 4))
    :type_nonsense => tab.type("Type a phrase", "zzz")
    :up => tab.press_in("Type a phrase", "up")
    :down => tab.press_in("Type a phrase", "down")
    :point(phrase) => tab.hover(css(".phrase", text: listed(tab, phrase)))
    :take_phrase(phrase) => tab.click(css(".phrase", text: listed(tab, phrase)))
    :escape => tab.press_in("Type a phrase", "escape")
  }
}

// Saves another wording of the first memo, which the tab doesn't hear of.
fn miss_a_save(tab: BrowserTab) {
  busy = open_tab("/", browser: "other")
  reword(busy, "rumors", "jokes")
  tab.store(:local, "progress", busy.stored(:local, "progress"), is_heard: false)
}

type Scene = one_machine | two_machines | frozen_tab

test "whatever led up to it, the colleagues get what the paper showed" (
  scene: Scene,
  steps: Steps,
  is_clicked: Bool,
) {
  tab = open_tab("/")
  if scene == :two_machines { tab.click("Wednesday, 9:30") }
  for step in steps { perform(tab, step) }
  if scene == :frozen_tab { miss_a_save(tab) }

  if is_clicked { tab.hover("Send fax") } else { tab.focus("Send fax") }
  (shown_margins, shown_papers) = (margins(tab), papers(tab))
  if is_clicked { tab.click("Send fax") } else { tab.press("enter") }
  expect received(tab) == shown_margins

  // The replies give only the margins, but the wording that was sent is the one that's kept.
  if scene != :frozen_tab { expect papers(open_tab("/")) == shown_papers }
}
