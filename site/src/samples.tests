// Memos that are small enough to work out by hand.
import ./memo { Memo }
import ./notation { read_sentence }

pub fn first_wording(text: Str) -> Memo {
  places = read_sentence(text)
  Memo.worded(places, places.map(_ => 0)) else panic("each place has a first phrase")
}

pub fn mug_notice() -> Memo {
  first_wording(
    "[Please|Kindly] (always|now) [wash|rinse out] your [mug|own coffee cup] after use."
  )
}
