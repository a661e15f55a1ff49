// What a finished pair of towns is called.

pub table Rank  | least_score: Int | title: Str {
  strangers     | 0                | "Strangers, waving"
  acquaintances | 1                | "Nodding acquaintances"
  neighbors     | 90               | "Good neighbors"
  partners      | 160              | "Trading partners"
  twins         | 220              | "Twin towns"
  city          | 260              | "One city"
}

pub fn earned(score: Int) -> Rank {
  Rank.all.last_where(rank => rank.least_score <= score) else :strangers
}

pub fn next_above(score: Int) -> Rank? { Rank.all.first_where(rank => rank.least_score > score) }

expect earned(89) == :acquaintances and earned(90) == :neighbors
expect next_above(90) == Rank.partners and next_above(260) is none
