// What names a memo for a secret of one's own, and how that's read and written in an address.
import unicode
import ./office { Colleague }
import ./order { Secret }
import ./problem { Problem }

// With no colleague, it's for Anyone.
pub data Link { secrets: List<Secret>, seed: u32, to: Colleague? }

pub fn read_secrets(typed: Str) -> List<Secret> {
  capitals = typed.upper_ascii().replace(",", " ")
  words = unicode.words(capitals)
  secrets = words.filter_map(word => Secret.of(word))
  if secrets.size != words.size or not (1 <= secrets.size <= 2) { fail Problem.not_words }
  if secrets.any(secret => secret[0] != secrets[0][0]) { fail Problem.different_initials }
  secrets
}

// There's nothing to fall back on for a seed or a name, since any other gives a different memo. A
// bad secret is reported first.
pub fn read_link(secret: Str?, seed: Str?, to: Str?) -> Link {
  // A link that has a name is never taken for another colleague's, or for Anyone's.
  claim if succeeds {
    if to is some(name) {
      result.to is some(named) and named.first_name.equals_no_case_ascii(name)
    } else {
      result.to is none
    }
  }

  secrets = read_secrets(secret else fail Problem.damaged_link)
  number = seed?.to_int() else fail Problem.damaged_link
  whole_seed = u32.of(number) else fail Problem.damaged_link
  name = to else return Link { secrets, seed: whole_seed, to: none }
  named = Colleague.named(name) else fail Problem.damaged_link
  Link { secrets, seed: whole_seed, to: named }
}

// The seed and the name that are written in a link are the ones that a friend reads from it.
pub proof fn link_reads_back(secret: Str, seed: u32, to: Colleague) {
  claim if read_secrets(secret) succeeds {
    read_link(secret, "{seed}", to.first_name) == Link { secrets: read_secrets(secret), seed, to }
  }
}

pub fn Link.address(self) -> Href {
  words = @secrets.join(" ")
  named = @to else return "?secret={words}&seed={@seed}"
  "?secret={words}&seed={@seed}&to={named.first_name}"
}
