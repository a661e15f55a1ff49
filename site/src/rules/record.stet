// A game as one line of text, such as "1.alone.sC5.sD5.bE50". Reading one plays its moves again, so
// no saved game or link can hold anything that the rules forbid. A game with commissions has a "c"
// after its river, as in "1c.alone".
import ./game { Company, Game }
import ./land { RiverNumber }
import ./moves { Move }

pub fn write(played: Game) -> Text {
  river = "{played.land.number}{if played.has_commissions { "c" } else { "" }}"
  "{river}.{played.company.name}" + played.moves.map(it => ".{it.written()}").join("")
}

pub fn parse(text: Str) -> Game? {
  words = text.split('.').list()
  if words.size < 2 { return none }
  digits = words[0].strip_suffix("c") else words[0]
  number = try RiverNumber.of(try digits.to_int())
  company = try Company.from_name(words[1])
  var made = List<Move>()
  for word in words[2..] { made.push(try moves.parse(word)) }
  replay(number, company, words[0].ends_with("c"), made)
}

// The game as it was after its first `count` moves.
pub fn rewound(played: Game, count: Int) -> Game {
  claim result.moves == played.moves[..count]
  claim result.land.number == played.land.number and result.company == played.company
  claim result.has_commissions == played.has_commissions

  replay(played.land.number, played.company, played.has_commissions, played.moves[..count])
    else panic("these moves were allowed before")
}

fn replay(number: RiverNumber, company: Company, has_commissions: Bool, made: [Move]) -> Game? {
  claim if result is some(replayed) {
    replayed.moves == made
      and replayed.land.number == number
      and replayed.company == company
      and replayed.has_commissions == has_commissions
  }

  var played = Game(number, company, has_commissions: has_commissions)
  for move in made {
    played.play(move) catch _ { return none }
  }

  played
}
