import ./commissions { Commission }
import ./helpers { game_from, random_game, to_a_kink }

test "a whole game reads back as it was" {
  played = random_game(
    each(2, 77, 999),
    each(Company.alone, Company.friend),
    1,
    has_commissions: each(false, true),
    may_clear: each(false, true),
  )
  expect parse(write(played)) == played
}

test "text that's garbled, or that breaks a rule, isn't a game" {
  expect parse("1.alone.sC5") is not none
  expect parse(each("", "1", "0.alone", "1000.alone", "1.crowd", "1.alone.", "1.alone.sC")) is none
  expect parse(
    each(
      "1.alone.sD5",
      "1.alone.hC5.hC5",
      "1.friend.sH5",
      "1.alone.sC5.sD5.sE5",
      "1.alone.sC5.sD5.bE55",
    )
  ) is none
}

test "a record can only clear a house that a player built, once, and in turn" {
  expect parse(each("1.alone.hC5.xC5.sC5", "1.friend.hC5.hC4.xC5")) is not none
  expect parse(
    each(
      "1.alone.xA5",
      "1.alone.sC5.xC5",
      "1.alone.hC5.xC5.xC5",
      "1.alone.hC5.xC50",
      "1.friend.hC5.hC4.xC5.xC4",
    )
  ) is none
}

test "a game has commissions just if its river is followed by one small c" {
  expect parse("1c.alone.sC5")?.commissions() == [Commission.ring_road, :anglers_club, :old_town]
  expect parse(each("1.alone.sC5", "01.alone", "+1.alone"))?.commissions() == []
  expect parse(each("1cc", "c1", "1C", "1000c", "0c", "c", "1 c") + ".alone.sC5") is none
}

test "rewinding takes back trade too" {
  expect rewound(game_from("1.alone.{to_a_kink}.hE4.hD4"), 7)
    == game_from("1.alone.{to_a_kink}.hE4")
}

test "one game continues another just if Undo leads back to it" {
  var games = List<Game>()
  for start in ["1.alone", "1c.alone", "1.friend", "1c.friend", "664.alone", "664.friend"] {
    for made in ["", ".sC5", ".hC5", ".sC5.sD5", ".sC5.sD5.bE50", ".sC5.sD5.bE512"] {
      games.push(parse(start + made) else panic("these moves are allowed"))
    }
  }

  for later in games {
    past = List.filled_by(later.moves.size + 1, count => write(rewound(later, count)))
    expect games.filter(earlier => later.continues(earlier)).map(write) == past
  }
}

fn ending_of(text: Str) -> Text {
  played = parse(text) else return "refused"
  bridges =
    played.river.bridges.map(it => "{it.west.quay.name()}-{it.east.quay.name()} {it.joint.name}")
  scores = "{played.score_of(:west)} to {played.score_of(:east)}"
  "{bridges.join(", ")}; {played.river.piers.size} piers; {scores}"
}

test "games that the first version saved still open, and end as they did" {
  expect ending_of(
    "2.alone.sH6.sH5.sC6.hG3.sH1.sG1.hE9.hJ3.sG8.bF213.bF925.bF8-35.sG5.bF613.bF5-23"
      + ".sC4.sD4.bE4-12.sG9.sG6.sG2.bF313.sB6.sC2.sH7.sH9.hE8.sG7.sD3.bE30.hC1.sH4"
      + ".hC9.sD5.sI6.hC8.bE50.hE7.hA4.sD6.bE6-12.sD7.sD8.sD9.sI1.sB4.sH3.sC3"
  ) == "E4-F5 pavilion, E3-F3 kink, E6-F6 stair; 4 piers; 56 to 30"

  expect ending_of(
    "509.friend.sD5.bE512.sD2.sH6.sG5.bF5-23.bE2-12.sD6.sB7.hJ3.sG8.bF8-23.bE612.sD7.bE712"
      + ".sG2.bF2-23.bF313.sC8.hC6.sD4.sG7.bF7-35.sG1.sB6.sC9.bE40.sG9.bF9-35.sH5.hD1.sC7"
      + ".sC4.hH3.sH9.sI7.sC3.hA3.sC1.sH4.hJ2.sI4.sB3.sB4.hA6.sI3.sH7.sH1"
  ) == "E6-F8 pavilion, E5-F7 stair, E4-F5 stair, E7-F9 stair; 3 piers; 33 to 23"

  expect ending_of(
    "664.alone.sD2.sG2.bE20.bF337.hH3.sD8.sH1.bE8-12.bF2-23.sJ6.sI6.hE9.hH5.hJ8.hI9"
      + ".sC1.sG3.hI4.sC9.hB9.sD1.hE6.bE10.bF437.sH6.hI1.sD7.bE7-12.sG1.sH7.hA9.sD9"
      + ".sG8.bF8-47.sB4.sG7.sC3.bF925.hJ1.sC5.sG9.sG6.hD4.sB6.sC7.sC6.hA6.sB3"
  ) == "E1-F2 stair; 7 piers; 15 to 12"

  expect ending_of(
    "967.friend.sD8.bE80.hB6.sH3.sG5.sG4.sC1.sD2.hC7.bF513.sH6.hF8.sD9.bE9-12.bE212"
      + ".sG6.sG2.bF4-23.sD1.bE1-12.sC3.bF637.bF725.bF2-23.sD3.bE30.sC4.hF9.hJ7.hJ9.hB1.sC9"
      + ".hC5.hJ1.sH7.sG1.hA3.sB9.sB4.hI4.sH1.hI1.sA4.hA6.sB3.sI6.hH8.hI7"
  ) == "E2-F4 pavilion, E1-F2 pavilion; 6 piers; 15 to 21"
}

test "games that were saved before their river lost a grove still open, and end as they did" {
  expect ending_of(
    "63.alone.hE1.sC5.sD2.sH2.hI7.sG2.bF325.sD5.bE20.bE512.sH5.sH9.sD6.sH3.sH7"
      + ".sG8.sC3.bF2-23.bF925.bF8-35.sG3.bF413.bE60.sD7.bE7-12.sJ6.sC6.sC1.sH6.hE8.sG1.sD1"
      + ".hA3.sG7.bF7-47.sB7.hJ1.sD8.sD9.bE9-12.sH4.sB4.sC4.sG5.sC8.sC7.sI6.hF5"
  ) == "E6-F8 pavilion, E5-F7 pavilion; 7 piers; 13 to 14"

  expect ending_of(
    "158.friend.hE2.sB7.sC2.sG7.bF813.sH4.sC5.sD2.hE5.bF7-23.sG6.sG5.sC6.hC9.hA9"
      + ".sG3.bF5-23.bF6-35.hB3.sC3.sD1.bF3-35.sH1.sH6.bE112.sD6.bE6-12.sI1.sH3.hG8.sD7.bE7-12"
      + ".sC8.sG2.sG1.bF2-23.sC1.sC7.sC4.sG4.hI4.bF4-23.sD4.bE412.hE9.hF9.hJ7.sH7"
  ) == "E4-F6 stair; 9 piers; 14 to 12"

  expect ending_of(
    "166.alone.sD8.sH7.bE80.sH9.sD7.sG1.bF213.hI4.sC2.bE70.sC1.sG9.sG7.bF825.bF7-35"
      + ".sD6.bE60.sD2.sC3.sD3.bE212.sD1.bE30.bE112.sG6.bF6-47.sC5.sG8.bF913.hA3.hF3.sG2"
      + ".sC4.sC9.sH3.sH6.hI6.sG3.sH1.sG4.sB4.sB9.sC7.sH5.bF4-23.hI9.hE5.sC6"
  ) == "E8-F8 stair, E2-F2 stair; 8 piers; 11 to 22"

  expect ending_of(
    "406.friend.sC1.sC5.sD1.hH8.sI6.sH3.bE112.sD2.bE212.sH7.sG7.bF7-35.sC6.hC9.hA9"
      + ".sG3.bF813.bF425.sC4.sD4.sD3.bF3-35.sH2.sH5.bE40.bE312.sB4.sG1.sG5.hJ7.sD6.bE60"
      + ".sC8.sJ3.sH1.hI4.sB1.sB7.sD7.hH4.sH9.sG9.bE7-12.sD8.bE812.sJ6.sH6.sI3"
  ) == "E1-F3 stair, E4-F4 pavilion; 7 piers; 18 to 14"

  expect ending_of(
    "497.alone.sH6.sH5.sC6.sG2.bF313.bF2-23.sD6.sG3.sH7.bE60.hI7.bF437.hH4.sG6.bF725"
      + ".sC4.hB4.hE4.sG8.bF913.hH1.hF1.sG1.sC2.sG7.sH9.bF813.hI4.sD5.bE50.hD1.sG4"
      + ".bF537.sB6.hI9.sC8.sD7.bE70.sB3.sC7.sA3.sD8.bE80.sD9.bE90.sC3.sD3.bE3-12"
  ) == "E5-F4 pavilion, E6-F5 pavilion, E7-F7 stair; 7 piers; 24 to 42"

  expect ending_of(
    "507.friend.sD2.sC1.bE2-12.sH4.sH2.sG3.sC3.hA9.sC4.bF3-35.sG2.bF413.sB7.sD1.bE10"
      + ".hF7.sH1.bF2-23.sD3.sB9.bE3-12.sG5.bF613.sI9.sC9.sD4.bE4-12.sG4.hJ6.sG6.hD9.sC8"
      + ".sD8.bF513.sH3.hI1.bE8-12.sC7.sC5.sH8.sG8.bF925.sD7.bE7-12.sB6.bF8-23.sH7.sG9"
  ) == "E1-F2 stair, E4-F4 pavilion; 9 piers; 21 to 25"
}
