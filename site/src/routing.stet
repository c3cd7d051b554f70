// Which machines a secret of one's own is tried on, and at what par. Links depend on all of this.
import ./assignment { Assignment }
import ./composer { compose }
import ./office { Colleague, Delivery, delivery_to }
import ./order { Secret }

const highest_par = 6

pub fn par_for(secrets: [Secret]) -> Int { min(secrets[0].size + secrets.size - 1, highest_par) }

// The ways to give each secret a machine of its own, with the likeliest first.
pub fn routings(secrets: [Secret]) -> List<List<Delivery>> {
  if secrets.size == 1 {
    return [Colleague.priya, :dale, :otis].map(to => [delivery_to(to, secrets[0])])
  }

  var pairs = List<List<Delivery>>()
  for first in Colleague.all {
    for second in Colleague.all {
      if first != second {
        pairs.push([delivery_to(first, secrets[0]), delivery_to(second, secrets[1])])
      }
    }
  }

  // One text fills both sheets, so the two should hold about as much as each other.
  pairs.sort_by(pair => (room(pair[0]) - room(pair[1])).abs())
  pairs[..3]
}

// Roughly how many characters a memo has if it fills a line for each letter, and half of the last.
fn room(delivery: Delivery) -> Int { (2 * delivery.secret.size - 1) * (delivery.to.width - 2) / 2 }

// This is slow, and slowest when it finds no memo.
pub fn compose_for(deliveries: [Delivery], par: Int, seed: u32) -> Assignment? {
  compose(deliveries.map(delivery => delivery.order()), par, seed)
}
