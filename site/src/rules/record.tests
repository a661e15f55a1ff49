import ./helpers { game_after, random_game, to_a_kink }

test "a whole game reads back as it was" {
  played = random_game(each(2, 77, 999), each(Company.alone, Company.friend), 1)
  expect parse(write(played)) == played
}

test "text that's garbled, or that breaks a rule, isn't a game" {
  expect parse("1.alone.sC5") is not none
  expect parse(each("", "1", "0.alone", "1000.alone", "1.crowd", "1.alone.", "1.alone.sC")) is none
  expect parse(
    each(
      "1.alone.sD5",
      "1.alone.hC5.hC5",
      "1.friend.sH5",
      "1.alone.sC5.sD5.sE5",
      "1.alone.sC5.sD5.bE55",
    )
  ) is none
}

test "rewinding takes back trade too" {
  expect rewound(game_after("{to_a_kink} hE4 hD4"), 7) == game_after("{to_a_kink} hE4")
}
