// The working week: ten rounds, of which the later ones go to two machines.
import ./assignment { Assignment }
import ./composer { compose }
import ./office { Colleague, Delivery }
import ./order { Secret }

pub const round_count = 10
pub const weeks_in_year = 52

pub type RoundNumber = Int where 1 <= it <= round_count

// Each week has the same secrets, in different memos.
pub type WeekNumber = Int where 1 <= it <= weeks_in_year

pub data Round { day: Text, time: Text, note: Text, deliveries: List<Delivery>, par: Int }

pub fn round(number: RoundNumber) -> read Round { rounds[number - 1] }

pub fn assignment_for(week: WeekNumber, number: RoundNumber) -> Assignment {
  orders = round(number).deliveries.map(delivery => delivery.order())
  seed = seed_for(week, number)
  compose(orders, round(number).par, seed) else panic("a test composes every round of the year")
}

pub fn seed_for(week: WeekNumber, number: RoundNumber) -> u32 { u32(week * round_count + number) }

pub fn round_with_seed(seed: u32) -> (WeekNumber, RoundNumber)? {
  claim every week: WeekNumber {
    every number: RoundNumber {
      (result == (week, number)) == (seed_for(week, number) == seed)
    }
  }

  week = try WeekNumber.of((Int(seed) - 1) / round_count)
  (week, Int(seed) - week * round_count)
}

pub fn week_after(week: WeekNumber) -> WeekNumber { week % weeks_in_year + 1 }

fn tell(to: Colleague, secret: Secret, reply: Str) -> Delivery { Delivery { to, secret, reply } }

const rounds: List<Round> = [
  Round {
    day: "Monday",
    time: "9:10",
    note: "Mr. Grimsby reads every fax, but never down the side. Reword this memo so that its lines begin with T, E and A.",
    deliveries: [tell(:priya, "TEA", "Kettle's on. Best memo I have had in years.")],
    par: 2,
  },
  Round {
    day: "Monday",
    time: "12:25",
    note: "Personal calls are banned, and you are starving. Get Priya to the canteen.",
    deliveries: [tell(:priya, "LUNCH", "Back stairs, five minutes. Carry a folder.")],
    par: 3,
  },
  Round {
    day: "Tuesday",
    time: "10:05",
    note: "The board has left a full box in Room B. Dale would want to know.",
    deliveries: [tell(:dale, "DONUTS", "Say no more. Bringing the forklift.")],
    par: 4,
  },
  Round {
    day: "Tuesday",
    time: "4:40",
    note: "You have seen tomorrow's visitor in Grimsby's diary. Warn the front desk.",
    deliveries: [tell(:marge, "AUDIT", "Oh, crumbs. I will hide the dartboard.")],
    par: 5,
  },
  Round {
    day: "Wednesday",
    time: "9:30",
    note: "The auditor is here, and memos now go to two machines at once. One wording must do both jobs.",
    deliveries: [
      tell(:marge, "TEA", "He is on his third cup."),
      tell(:priya, "TIDY", "Everything is now in one very full drawer."),
    ],
    par: 3,
  },
  Round {
    day: "Wednesday",
    time: "2:15",
    note: "He is heading for the warehouse, where the donut receipts are.",
    deliveries: [
      tell(:marge, "STALL", "Showing him my vacation slides. All 200."),
      tell(:dale, "SHRED", "What receipts? We only stock confetti."),
    ],
    par: 4,
  },
  Round {
    day: "Thursday",
    time: "11:00",
    note: "The audit is over, and Dale turns fifty. Birthdays are against policy.",
    deliveries: [
      tell(:marge, "CAKE", "Ordered. It is invoiced as toner."),
      tell(:priya, "CARDS", "Going round now, inside the fire drill binder."),
    ],
    par: 5,
  },
  Round {
    day: "Thursday",
    time: "3:45",
    note: "Grimsby left his bonus letter on the copier. Tell Dale what to ask for, and Otis what to look up.",
    deliveries: [
      tell(:dale, "RAISE", "HOW many zeros? Count the warehouse in."),
      tell(:otis, "RIGHTS", "It turns out that we have several."),
    ],
    par: 6,
  },
  Round {
    day: "Friday",
    time: "9:00",
    note: "He said no. Marge has the petition, and Otis needs to hear plan B.",
    deliveries: [
      tell(:marge, "SIGN", "Everyone has, including the man who waters the fern."),
      tell(:otis, "STRIKE", "Notice served. He went quite pale, then said yes."),
    ],
    par: 7,
  },
  Round {
    day: "Friday",
    time: "4:55",
    note: "You won! Five minutes to go, one last memo, and a party to arrange.",
    deliveries: [
      tell(:marge, "DISCO", "The mirror ball is in Lost Property. It always was."),
      tell(:priya, "DRINKS", "Petty cash has never been so happy."),
    ],
    par: 8,
  },
]
