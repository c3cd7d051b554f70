// Memos that are small enough to work out by hand, or by trying every wording.
import random
import ./memo { Memo, Place }
import ./notation { read_sentence }
import ./order { Order, Secret }
import ./wrap { Width, margin }

pub fn first_wording(text: Str) -> Memo {
  places = read_sentence(text)
  Memo.worded(places, places.map(_ => 0)) else panic("each place has a first phrase")
}

pub fn mug_notice() -> Memo {
  first_wording(
    "[Please|Kindly] (always|now) [wash|rinse out] your [mug|own coffee cup] after use."
  )
}

pub fn every_wording(places: [Place]) -> List<Memo> {
  var wordings: List<List<Int>> = [[]]
  for place in places {
    wordings =
      wordings.flat_map(picks => List.filled_by(place.phrases.size, pick => picks + [pick]))
  }

  wordings.filter_map(picks => Memo.worded(places, picks))
}

// With only two initials, a secret has many solutions to choose between.
fn random_place(edit rng: random.Rng) -> Text {
  phrases =
    List.filled_by(3, _ => (if rng.chance(0.5) { "a" } else { "B" }).repeat(rng.between(5, 12)))
  if rng.chance(0.3) { "({phrases[0]} {phrases[1]})" } else { "[{phrases.join("|")}]" }
}

pub fn random_memo(edit rng: random.Rng) -> Memo {
  first_wording(List.filled_by(6, _ => random_place(edit rng)).join(" "))
}

pub fn order_met_by(memo: Memo, width: Width) -> Order? {
  letters = margin(memo.words(), width)
  Order { width, secret: try Secret.of(letters.utf8_lossy()) }
}
