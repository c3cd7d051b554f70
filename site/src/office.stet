// The people who get the faxes, and the machines that they have.
import ./order { Order, Secret }
import ./wrap { Width }

pub table Colleague | first_name: Str | department: Str | machine: Str   | width: Width {
  otis              | "Otis"          | "Legal"         | "Slimline 28"  | 28
  priya             | "Priya"         | "Accounts"      | "Faxmate 32"   | 32
  dale              | "Dale"          | "Warehouse"     | "Rugged 38"    | 38
  marge             | "Marge"         | "Reception"     | "Executive 44" | 44
}

// Capitals don't matter.
pub fn Colleague.named(name: Str) -> Colleague? {
  claim every colleague: Colleague {
    (result == colleague) == colleague.first_name.equals_no_case_ascii(name)
  }

  Colleague.all.first_where(colleague => colleague.first_name.equals_no_case_ascii(name))
}

// The reply is what the colleague faxes back once the secret has arrived.
pub data Delivery { to: Colleague, secret: Secret, reply: Text }

// The weeks' rounds have replies of their own, and any other secret gets one of these.
pub fn delivery_to(to: Colleague, secret: Secret) -> Delivery {
  reply = match to {
    :otis => "{secret}. Noted, without prejudice."
    :priya => "{secret}! That all adds up."
    :dale => "{secret}. Copy that."
    :marge => "{secret}, is it? Mum's the word, dear."
  }

  Delivery { to, secret, reply }
}

pub fn Delivery.order(self) -> Order {
  claim result.width == @to.width and result.secret == @secret

  Order { width: @to.width, secret: @secret }
}

// Whether each colleague gets the same secret from both. Their order makes no difference to the
// memo that's composed.
pub fn are_alike(these: [Delivery], those: [Delivery]) -> Bool {
  these.size == those.size
    and these.all(one => those.any(other => other.to == one.to and other.secret == one.secret))
}
