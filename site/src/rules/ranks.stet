// What a finished pair of towns is called.

pub table Rank  | least_without: Int | least_with: Int | title: Str {
  strangers     | 0                  | 0               | "Strangers, waving"
  acquaintances | 1                  | 1               | "Nodding acquaintances"
  neighbors     | 90                 | 110             | "Good neighbors"
  partners      | 160                | 200             | "Trading partners"
  twins         | 220                | 280             | "Twin towns"
  city          | 260                | 330             | "One city"
}

pub fn Rank.least_score(self, has_commissions: Bool) -> Int {
  if has_commissions { @least_with } else { @least_without }
}

pub fn earned(score: Int, has_commissions: Bool) -> Rank {
  Rank.all.last_where(rank => rank.least_score(has_commissions) <= score) else :strangers
}

pub fn next_above(score: Int, has_commissions: Bool) -> Rank? {
  Rank.all.first_where(rank => rank.least_score(has_commissions) > score)
}

test "each title starts at its own score, with commissions and without" {
  (has_commissions, starts) =
    each((false, [0, 1, 90, 160, 220, 260]), (true, [0, 1, 110, 200, 280, 330]))
  for score in 0..400 {
    passed = starts.count(start => start <= score)
    expect earned(score, has_commissions) == Rank.all[passed - 1]
    expect next_above(score, has_commissions) == Rank.all.get(passed)
  }
}
