import ./helpers { half }

fn chosen(gap: Int, angle: Int, rise: Int) -> Joint? { joint_for(Misfit { gap, angle, rise }) }

test "halves that head opposite ways along the river are nearly in line" {
  west = Half { ..half(:west, 100, 125), heading: 12, height: 10 }
  east = Half { ..half(:east, 200, 118), heading: -23, height: 21 }
  expect measure(west, east) == Misfit { gap: 7, angle: 11, rise: 11 }
}

test "each joint reaches just as far as its limits" {
  expect chosen(12, 25, 4) == Joint.kink
  expect chosen(13, 25, 4) == Joint.pavilion
  expect chosen(12, 26, 4) == Joint.pavilion
  expect chosen(12, 25, 5) == Joint.stair
  expect chosen(25, 25, 15) == Joint.stair
  expect chosen(40, 50, 8) == Joint.pavilion
}

test "one measurement too many is a hopeless miss" {
  expect chosen(41, 0, 0) is none
  expect chosen(0, 51, 0) is none
  expect chosen(0, 0, 16) is none
  expect chosen(26, 0, 9) is none
}
