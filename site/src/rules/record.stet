// A game as one line of text, such as "1.alone.sC5.sD5.bE50". Reading one plays its moves again, so
// no saved game or link can hold anything that the rules forbid.
import ./game { Company, Game }
import ./land { RiverNumber }
import ./moves { Move }

pub fn write(played: Game) -> Text {
  "{played.land.number}.{played.company.name}" + played.moves.map(it => ".{it.written()}").join("")
}

pub fn parse(text: Str) -> Game? {
  words = text.split('.').list()
  if words.size < 2 { return none }
  number = try RiverNumber.of(try words[0].to_int())
  company = try Company.from_name(words[1])
  var made = List<Move>()
  for word in words[2..] { made.push(try moves.parse(word)) }
  replay(number, company, made)
}

// The game as it was after its first `count` moves.
pub fn rewound(played: Game, count: Int) -> Game {
  claim result.moves == played.moves[..count]
  claim result.land.number == played.land.number and result.company == played.company

  replay(played.land.number, played.company, played.moves[..count])
    else panic("these moves were allowed before")
}

fn replay(number: RiverNumber, company: Company, made: [Move]) -> Game? {
  claim if result is some(replayed) {
    replayed.moves == made and replayed.land.number == number and replayed.company == company
  }

  var played = Game(number, company)
  for move in made {
    played.play(move) catch _ { return none }
  }

  played
}
