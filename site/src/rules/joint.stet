// Half bridges, how two of them are measured, and which joint the measurements call for.
import ./grid { Bank, Plot }

// Every length on the river is far below this, so that sums of lengths can't overflow.
pub type Decimeters = Int where 0 <= it <= 10_000
pub type Heading = Int where -90 < it < 90

// A half bridge runs straight from its quay to midstream. `root` and `tip` say how far downstream
// its two ends are, and `heading` is in degrees downstream of straight across.
pub data Half {
  quay: Plot,
  root: Decimeters,
  tip: Decimeters,
  heading: Heading,
  height: Decimeters,
}

pub fn Half.bank(self) -> Bank { @quay.bank }

// How badly two halves disagree. The gap and the rise are in decimeters, and the angle in degrees.
pub data Misfit { gap: Int, angle: Int, rise: Int }

pub fn measure(a: Half, b: Half) -> Misfit {
  claim result.gap == max(a.tip, b.tip) - min(a.tip, b.tip)
  claim result.angle == max(a.heading, -b.heading) - min(a.heading, -b.heading)
  claim result.rise == max(a.height, b.height) - min(a.height, b.height)

  // The halves face each other, so they're in line when one heads as far upstream as the other
  // heads downstream.
  Misfit {
    gap: (a.tip - b.tip).abs(),
    angle: (a.heading + b.heading).abs(),
    rise: (a.height - b.height).abs(),
  }
}

pub proof fn either_bank_measures_the_same(a: Half, b: Half) {
  claim measure(a, b) == measure(b, a)
}

// The joints, from the plainest to the grandest, and the most that each can make up for. Only a
// stair has a least rise too, since it needs something to climb.
pub table Joint | title: Str | max_gap: Int | max_angle: Int | min_rise: Int? | max_rise: Int {
  kink          | "Kink"     | 12           | 25             | none           | 4
  stair         | "Stair"    | 25           | 25             | 5              | 15
  pavilion      | "Pavilion" | 40           | 50             | none           | 8
}

pub fn Joint.mends_gap(self, misfit: Misfit) -> Bool { misfit.gap <= @max_gap }
pub fn Joint.mends_angle(self, misfit: Misfit) -> Bool { misfit.angle <= @max_angle }

pub fn Joint.mends_rise(self, misfit: Misfit) -> Bool {
  if @min_rise is some(least) and misfit.rise < least { return false }
  misfit.rise <= @max_rise
}

fn Joint.can_mend(self, misfit: Misfit) -> Bool {
  @mends_gap(misfit) and @mends_angle(misfit) and @mends_rise(misfit)
}

// Returns none for a hopeless miss.
pub fn joint_for(misfit: Misfit) -> Joint? {
  spec is_kink = misfit.gap <= 12 and misfit.angle <= 25 and misfit.rise <= 4
  spec is_stair = misfit.gap <= 25 and misfit.angle <= 25 and 4 < misfit.rise <= 15
  spec is_roofable = misfit.gap <= 40 and misfit.angle <= 50 and misfit.rise <= 8
  claim (result == Joint.kink) == is_kink
  claim (result == Joint.stair) == is_stair
  claim (result == Joint.pavilion) == (is_roofable and not is_kink and not is_stair)

  if Joint.kink.can_mend(misfit) { return :kink }
  if Joint.stair.can_mend(misfit) { return :stair }
  if Joint.pavilion.can_mend(misfit) { return :pavilion }
  none
}

// Nobody loses a bridge by lining its halves up better.
pub proof fn a_closer_fit_still_joins(close: Misfit, loose: Misfit) {
  require close.gap <= loose.gap and close.angle <= loose.angle and close.rise <= loose.rise
  claim if joint_for(loose) is not none { joint_for(close) is not none }
}
