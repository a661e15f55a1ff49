import ./helpers { half }

fn river_of(halves: [Half]) -> River {
  var river = River()
  for next in halves { river.add(next) }
  river
}

test "a half waits until one from the other bank comes near" {
  (west, east) = (half(:west, 100, 100), half(:east, 130, 110))
  expect river_of([west, half(:east, 200, 161)]).waiting().size == 2
  river = river_of([east, west])
  expect river.bridges == [Bridge { west, east, joint: :kink }]
  expect river.waiting().is_empty()
}

test "a hopeless miss makes two piers, which nothing joins afterward" {
  (west, east) = (half(:west, 100, 100), half(:east, 200, 160))
  river = river_of([west, east])
  expect river.piers == [west, east]
  expect river.preview(half(:east, 100, 100)) == :waits
}

test "a half that's joined takes no second partner" {
  river = river_of([half(:west, 100, 100), half(:east, 50, 70)])
  expect river.bridges.size == 1
  expect river.preview(half(:east, 120, 100)) == :waits
}

test "a half is blocked if it would cross or crowd one from its own bank" {
  river = river_of([half(:east, 100, 150)])
  expect river.preview(half(:east, 166, 100)) == :blocked
  expect river.preview(half(:east, 166, 179)) == :blocked
  expect river.preview(half(:east, 166, 180)) == :waits
}

test "two joints can't cross in midstream" {
  river = river_of([half(:west, 100, 100), half(:east, 200, 135), half(:west, 200, 135)])
  expect river.bridges.size == 1
  expect river.preview(half(:east, 100, 100)) == :waits
}

test "a half joins the nearest partner that it can" {
  (near, far, east) = (half(:west, 100, 100), half(:west, 168, 140), half(:east, 100, 110))
  expect river_of([far, near, east]).bridges == [Bridge { west: near, east, joint: :kink }]
  cliff = Half { ..near, height: 30 }
  expect river_of([cliff, far, east]).bridges == [Bridge { west: far, east, joint: :pavilion }]
}

test "of two partners that are equally near, the older one is joined" {
  (older, newer) = (half(:west, 168, 140), half(:west, 100, 100))
  expect river_of([older, newer, half(:east, 100, 120)]).waiting() == [newer]
}

// The aims are written from upstream, as "j" for one that joins, "m" for a miss and "w" for a wait.
fn first_of(outcomes: Str) -> Int {
  river = river_of([half(:west, 100, 100)])
  aims = List.filled_by(outcomes.size, place => {
    gap = match outcomes[place] {
      'j' => 30
      'm' => 50
      else => 70
    }

    half(:east, 100, 100 + gap - place)
  })

  river.first_aim(aims)
}

test first_of {
  "m"      => 0
  "wmw"    => 1
  "jjj"    => 1
  "jw"     => 0
  "jmj"    => 0
  "mwj"    => 2
  "wwwmww" => 3
  "jmmwmj" => 5
  "mjmwmj" => 1
}
