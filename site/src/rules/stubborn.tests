// Games that meet all three commissions, on the rivers where the planner doesn't soon find one.
// A longer search found them, by changing a move at a time.

pub const games: List<Text> = [
  "22c.friend.hE1.sD8.hD3.sH3.sH6.sG6.sC5.hE7.sC4.hG5.bF725.hG3.bE8-12.hE2"
    + ".hD9.sG2.hF5.bF313.sD4.hE3.bE4-12.hH2.hF4.bF6-35.hD7.hE9.hE5.hF2.hF8.hF1.hC2"
    + ".sC6.hC3.hH1.sH9.hJ3.hC9.sD6.hB1.hH8.sH4.hI1.bE612.hB3.sC7.sG9.bF9-23.sH5",
  "38c.friend.sC5.sD5.hC4.sG2.hI1.hF7.bE5-12.sC7.hE1.hH1.bF337.hF1.hE4.hD7"
    + ".sC6.bF2-23.hG1.hG4.hE2.hD4.sD6.sG3.sH5.sG5.hE3.bE6-12.hE7.hF5.hF4.bF613.sD8"
    + ".bE8-12.sC9.hF8.hF9.hG7.hD3.sD9.hC1.hG8.hH3.hH6.hC2.hC3.bE90.sH4.hJ6.hH8",
  "49c.friend.sC5.sD5.bE5-12.sH6.sG4.sG3.hC4.hE4.hE1.bF437.sH3.hF8.hC6.hD4"
    + ".hE2.sG6.hG5.hG2.sD6.sD7.hE3.hH4.hF9.hF6.hE8.bE712.hE9.hF3.hG9.bF725.hE6"
    + ".hD1.hD9.bF537.hF1.sH7.hC2.sB7.hC3.sJ9.hH8.hH9.hC8.hC9.hB1.sG1.hH1.bF237",
  "75c.friend.sC5.hC4.sC1.sH6.hH5.hH2.sD5.sC3.bE512.hF7.sG5.bF613.sD1.sD3"
    + ".hD2.sH3.sG2.bF2-23.bE1-12.sC8.hE6.hG3.bF325.hF4.hD4.hE8.hE2.hF1.hG1.hF5.hE4"
    + ".hE9.sD8.hG9.hF8.hF9.bE312.hD9.sD7.hG6.hH4.hH7.hC7.hC9.bE712.hH8.hH9.hI1",
  "77c.friend.sC9.hE1.hC4.hF6.sH5.sG4.sD5.hD8.bE512.hG3.bF525.bF4-47.hC6.hD6"
    + ".hE6.hF9.sH8.sG7.sD9.bE9-12.sD4.hF3.bF837.hH4.hE8.hE2.hE7.hG5.hF1.hF2.hE4"
    + ".hD2.hD1.hG9.hH2.hH6.hC2.sD3.hC3.sH3.sG6.hH7.sC7.hB1.bE30.hH9.hI1.bF7-23",
  "102c.friend.sC2.sC1.sD8.sG2.sH8.sG8.sD1.bE1-12.bE812.bF913.bF2-23.hG3.hC7.hE6"
    + ".hE7.bF325.hF7.hF4.hD9.hD2.hE2.hH3.bF8-47.hG1.hD3.sC3.hE9.hF1.hF5.hF6.hC5"
    + ".sC4.hE3.hG4.hG5.hG6.hC6.sD4.hC9.sH6.hH1.hH5.hB1.hE5.bE412.hH7.hH9.hI1",
  "130c.friend.hD7.hE5.sC5.sH6.sH7.hG8.sC8.hD3.sC4.hG4.sG5.bF5-23.sC6.sC7"
    + ".sD8.hH5.hF7.hH8.sD4.bE40.hE9.sG7.bF825.hG6.hE3.hE1.bE80.hF1.hF4.hF9.hE7"
    + ".hE2.hC1.sI6.hF2.hG1.hC2.sD6.sC3.hG9.sH2.bF637.hC9.hB1.bE6-12.sG2.bF313.sH9",
  "242c.friend.sC5.sD2.hB6.hF2.hI7.sG8.sC6.sD6.hC7.bF8-47.hF1.sH3.bE60.hE5"
    + ".sD1.hH9.hF9.sG3.hE7.bE10.hE4.hF7.bF3-35.hF5.hC1.hE2.hE8.hF4.sH6.hG7.hE9"
    + ".hD4.sD3.hG1.sH2.hH1.hD8.hD9.hC3.hH5.hH7.hI1.hC8.hB3.bE3-12.sG6.hI3.bF6-23",
  "265c.friend.sC3.sD3.sC8.sH6.sG6.hI6.sC7.sD7.hB7.hH5.bF725.hH7.bE70.bE312"
    + ".sC9.bF6-47.sG7.hH8.hE6.hE4.hD4.bF825.hF9.hG8.hD2.hE2.hE8.hF1.hF2.hF5.hE1"
    + ".sC4.sC5.hF3.hF4.sH3.sC6.hD1.sD9.hG1.hG2.hG9.bE9-12.sD5.bE5-12.hH2.hH9.hI1",
  "346c.friend.sD5.sD8.hE3.hH9.sH3.sG3.hC6.hE6.bE50.sG8.bF425.bF913.bE812.hE1"
    + ".hE9.hG2.hG9.hF5.hC7.sD4.bE40.hF7.hF2.bF3-35.sD7.hC4.hE2.hG7.hF1.hH1.hD1"
    + ".hD2.bE7-12.hH2.hH5.bF8-23.hC2.hC9.hB1.sH6.sG5.bF625.hB3.hB4.hB6.sI3.hH7.hI1",
  "400c.friend.hE9.sC2.sD2.sH6.sG2.hG3.sD3.hE2.sD8.hF5.bF313.sG6.bE30.hE6"
    + ".sD7.hG5.bF6-47.hG1.hD4.bE70.bE80.bF725.hF1.hH7.hC3.hC1.hE4.sI7.hF4.hF8.hC4"
    + ".sD1.bE112.hF9.hG9.hH1.sC5.hC7.hC9.sH3.hH5.hH8.sD5.hB1.bE512.bF2-23.hH9.hI1",
  "454c.friend.hB6.sC7.hD7.hG7.sG5.hI4.hC5.sC6.sD6.hH9.sH6.bF625.bE612.hC9"
    + ".sD8.sG8.sH7.hG4.sD9.hA8.hE1.bF913.hF4.bF5-47.bE90.hE5.hE7.hF1.hG9.hF7.hE2"
    + ".hE3.bE8-12.hF2.hF3.hH1.hD2.hD3.hE4.hH2.hH3.hH4.hC1.sB7.hC2.hI1.hI3.bF8-23",
  "482c.friend.sD5.sD6.bE6-12.hF6.hF1.sG4.sD2.hC3.hE8.sG1.bF213.bF525.bE212.hE3"
    + ".hC1.sH9.hF8.hH4.hD3.hE1.hE5.hH1.hG5.sG9.sD7.bE712.hC4.hF3.hG2.hH3.hC6"
    + ".sD4.hC7.sH8.hH6.hH7.hC8.hC9.hB6.sG7.hI1.hI3.hE9.hB3.bE40.bF9-47.bF7-23.bF4-23",
  "532c.friend.hC7.hE3.sC8.hI6.sH6.hG1.sD8.bE8-12.hC9.sG6.bF737.sH2.hE1.sC5"
    + ".hD9.hF1.hH3.sG2.sD5.sD4.hE7.hH7.bF337.bF2-23.bE40.hE2.hE9.hF8.hF6.hF4.hD2"
    + ".hC1.sD7.hF5.hG4.hG8.hC2.hC3.sD6.hG9.sI4.hH5.bE612.hC6.bE512.sI3.hH8.hF9",
  "542c.friend.sD5.bE50.sD8.sH5.sG4.bF513.bE8-12.hE7.hC9.sH6.sG6.bF737.hD7.hE1"
    + ".hE2.hF1.hF6.hF3.hD9.hD1.hC4.bF4-35.hG7.hH4.sD4.sD3.hE6.hF8.hG5.hF2.hE9"
    + ".sC2.hB1.hF9.hG1.hH1.hB3.bE412.hB4.hH2.hH3.hH8.sC6.bE312.sC7.hH9.hI1.hI3",
  "589c.friend.sC2.sD8.hD1.sG4.hF6.hH6.hC1.sD2.bE20.bF4-35.sG7.bF813.bE8-12.hE6"
    + ".sC5.hG9.hG5.hH1.hE9.hD9.sC6.sG8.bF7-23.hF1.hE1.sD3.hE7.sH2.hI7.hF3.hC4"
    + ".hC9.sC7.hH3.hH7.sH4.bE3-12.hE4.hB1.sG2.bF2-23.hH9.sD5.bE512.hB3.hI1.bF913.bF525",
  "616c.friend.sC8.hC7.hE1.hH9.sH8.sG7.sD8.hE6.hC9.hI7.bF825.sH5.bE812.sD7"
    + ".hE9.sG4.hG5.bF4-47.hE5.sC2.hD9.hG8.hF1.sG6.bE70.sD2.bE20.hF3.hF5.hF9.hE3"
    + ".hC1.hC5.hG9.sH2.hH3.sD3.sD4.bE4-12.hH4.sG2.bF6-47.hC6.hB1.sC3.bF713.hH6.bF2-23",
  "648c.friend.hE1.hE4.sD2.sH3.sH9.hI4.hE5.bE2-12.sC8.sG9.hF1.sG4.sD3.hE6"
    + ".sD8.bF525.bF9-35.hF2.bE8-12.sB7.sB6.hG3.bF4-23.sH4.bE3-12.sC1.sC3.hF3.sG5.hF6.hE7"
    + ".hD4.sD9.sJ9.hF7.hG1.bE9-12.hD6.hD7.hH2.hH6.hH8.hC5.hC6.hC7.sG8.bF8-23.hG6",
  "670c.friend.hE6.sC8.sC5.sH5.sH4.sG3.sD2.hC1.hD3.sH8.hG8.bF3-23.bE2-12.hD4"
    + ".sD5.sG7.hF8.sH9.hE3.hE1.hE4.hF2.bF7-23.hF6.bE512.hE8.sC7.hF1.hF4.hG2.sC9"
    + ".hE9.sC3.sH6.sG5.sG9.sC4.hD8.hD9.bF9-23.hH2.hH3.sD7.bE7-12.hB3.hI1.bF5-23.sG6",
  "698c.friend.hE5.sC8.sC1.sH3.hI3.sG3.sD1.hD9.bE10.hG4.bF3-35.sH5.hD2.hE2"
    + ".hE4.hF2.sG5.sG6.hE9.sD8.hD7.bF737.hF4.hH6.bE8-12.hE6.hD4.hG7.hF8.hF6.hE7"
    + ".hD5.hC4.hG1.hF1.hF9.sC7.hC5.sC3.hG8.bF5-47.sH8.hC6.sD3.bE312.hH1.hH2.hH9",
  "721c.friend.sC5.hE6.sC3.hF4.hH7.hI7.sD5.sC4.bE50.sG7.bF7-47.hH9.sD2.hD7"
    + ".sD1.bF837.sH3.hG8.hC1.hE4.hD6.sG3.hF9.bF3-35.sD3.hE2.bE10.hF1.hF6.hF2.hE7"
    + ".bE3-12.hE8.hH1.hH2.sG6.hE9.hC6.hC7.sJ3.sG5.bF5-23.hC8.hB1.hB3.sG4.hH5.sH6",
  "722c.friend.sC8.sC5.hD7.hI7.sH8.sG7.sD8.hE4.sD9.bF837.sH3.sG3.bE9-12.hD6"
    + ".hE1.hG6.hF9.hH7.sC2.hC9.sD5.bF425.hH4.hF7.bE5-12.sD2.sC4.hF5.hF3.hG8.hE6"
    + ".bE80.sD3.hF1.hF2.hF6.hE7.bE2-12.bE312.hG1.hH1.hH2.hC1.hB1.sC3.hH5.hH6.hH9",
  "752c.friend.sC2.sD2.hC7.sH6.sH9.hF7.hD1.hE8.bE212.sG5.hI6.bF5-47.sC8.sD8"
    + ".sD7.sG9.bF9-47.hH2.hE1.hE6.hD3.hG6.hH5.bF613.bE70.hE3.sD9.hF4.hG8.hF8.hC3"
    + ".hC4.hC6.hF1.hF2.hF3.bE9-12.sD5.sD4.sH8.hG3.hH1.bE512.bE4-12.hC9.hH3.hH7.hI1",
  "778c.friend.sD8.sC5.hE4.sH8.sH3.sG7.bE812.hC9.hD6.hH9.sH5.bF813.sD5.sC6"
    + ".hE1.hG8.sG4.hF4.hD1.bE512.hD9.hG1.hF6.bF513.sC7.hE7.hE9.hF9.sG2.hF7.hE6"
    + ".hD2.hD7.hH1.sI6.sH4.sD4.sD3.hC1.sH2.hH6.bF337.hC2.bE312.hE2.hF1.sH7.bF2-23",
  "780c.friend.hC6.sD5.bE50.hH5.hF1.sH6.hC4.hE4.hE6.sG6.bF6-23.hI6.hD9.hE1"
    + ".sC8.sH9.hF5.sG9.hE2.sD8.bE80.bF9-23.hG7.hG5.hD4.hE3.hC1.hF2.hF3.hF8.hE9"
    + ".hC2.hC7.hF4.hG1.hG3.hC9.hB1.hB3.sI3.hH1.hH2.hD1.sD7.bE7-12.hH3.hH4.bF725",
  "805c.friend.hC9.sD8.sC5.sH8.sG7.hG3.hC4.sD5.bE50.bF825.sG4.bF525.bE80.hE6"
    + ".sC6.bF4-47.hG8.hH4.hE3.hE1.sD4.hF3.hF1.hF6.bE4-12.hE2.sB1.hF9.hG5.bF7-23.hE9"
    + ".sD7.hD1.sH2.hF2.sH6.hC1.hC2.hC3.hG1.hH1.hH3.sC7.hB3.bE712.sH9.hI1.sH7",
  "810c.friend.sD2.sC5.sD8.sH3.sG3.sG4.sC6.hE1.hE4.bF4-35.sG5.sI1.sD5.hE6"
    + ".hE7.sH9.bF5-23.hF1.sC7.hE8.bE20.sG8.bF8-47.hF2.bE512.hD1.sD9.sG9.hF3.sH4.hD4"
    + ".sD3.bE312.sJ1.hF6.hF7.hC1.hC3.hC9.hF9.hG1.hG2.hB1.hB3.bE912.hG6.hH1.hH2",
  "812c.friend.hE2.hE3.sC8.sH6.sG2.sG7.sB3.sB4.sD8.hF1.sG8.hF5.hE5.sD9"
    + ".sC2.hF4.hF6.sG6.sC4.sD4.bE4-12.bF337.hF8.bF725.bE8-12.hE6.bE9-12.hG1.hG9.bF913.hD2"
    + ".hD5.sC1.hH1.sG5.hH3.sD7.sD1.bE7-12.hH5.sG4.hH7.bE112.hD6.hC3.hH9.bF2-23.hI1",
  "833c.friend.sC5.hE1.sC4.sG8.sG9.hG7.sD8.hC9.hD5.sH3.bF9-23.hF7.bE80.hE5"
    + ".hD9.hF2.bF8-23.sG3.hE7.sD4.hE3.bF413.hH4.hG2.bE40.hA6.sC2.hF1.hF5.hG4.hE9"
    + ".hE6.sD2.hF6.hH1.hH2.hD1.hC1.bE212.hH5.hH6.hH7.hC3.hC6.hC7.hH9.bF3-35.hI1",
  "883c.friend.hE7.sD5.hE1.hH8.sH6.sH7.hC4.hE8.bE512.sG7.bF7-23.hI6.hC6.hE6"
    + ".sC2.hH3.hF4.sI4.sD2.hD1.bE20.sH4.sG3.bF3-23.sD3.hE9.hE4.hF2.hF6.hG2.bE3-12"
    + ".hD8.sD4.hF1.bF825.sJ4.hC1.hC3.hC7.hF9.hG1.hG9.hC8.hC9.hB1.sG5.bF5-35.hH2",
  "886c.friend.sC5.sD8.hE3.sH3.sG3.sH9.sD5.sD4.bE412.sG9.bF9-23.bF413.bE80.hE7"
    + ".hE9.sH6.sH7.hF8.hD3.hE1.hD9.hG8.sH8.hG2.hD7.hE2.hE5.hF3.sH1.hF5.hD1"
    + ".sC7.hC1.hF1.hF6.sG1.hC2.sD6.bE612.hG5.hF7.sG4.sC6.hA3.hC3.bF213.sH5.hG6",
  "892c.friend.sB7.sC5.hE3.sG8.bF8-35.bF925.sC2.sD5.sD6.sG7.sG1.sH7.hE4.hE7"
    + ".sD2.bF213.hF1.hF4.hB4.bE20.sB6.hF5.sH6.hF6.bE612.hE8.hE9.hG3.hG5.hI1.hD3"
    + ".sD7.hC3.sG2.bF325.hG9.hC4.bE50.hC7.bF7-47.hH1.hH3.hC8.sD1.bE112.sI4.hH5.hH9",
  "913c.friend.sD2.sC8.hC7.sH3.sH8.hG1.hE4.hE6.bE2-12.sG2.sG3.bF3-23.hD1.hD6"
    + ".hE3.sG8.hF1.hG9.hE1.sD8.sD7.bF2-23.hH9.bF8-23.bE712.hE8.sC9.sI9.hF7.hF4.hC1"
    + ".hD3.sD9.sH5.sG5.bF5-35.bE90.sC5.hC3.hH1.sH6.bF913.hC6.sD5.bE512.hH2.hH7.bF625",
  "914c.friend.sC2.sC8.sD8.sH5.hF1.sH9.bE812.hC9.hD7.sG5.sG8.bF913.sD2.hD9"
    + ".hD1.bF5-47.hF4.hH6.bE212.hE3.hD3.hH1.hF8.hF6.hE7.hE1.hE4.sG6.hG9.sH8.hE9"
    + ".hE5.hE6.bF725.hH2.hG2.hD5.hD6.hC1.sH4.sG3.hH3.hC3.sC5.sC7.bF3-23.hF2.hH7",
  "940c.friend.sD5.bE512.hE6.hG8.sG7.hF4.hC6.hC4.hE1.hF9.hH2.bF7-35.sD4.hD3"
    + ".sD2.sH3.hG1.sG2.bE212.bE4-12.hE7.hF5.bF313.bF837.hD6.hE8.hE3.sH6.hF6.hF1.hE9"
    + ".hD1.hD8.sH5.hH1.hH9.hC1.hC3.hC7.hI1.hI3.hJ3.hC8.hC9.hB1.bF2-23.sH7.sH4",
]
