// A move, and how it's written: "hC4" is a house, "sD5" a street, "bE5-12" half a bridge, and "xC4"
// clears a house.
import ./grid { Plot }
import ./joint { Heading }

// A street on a quay has to say which way its half bridge heads.
pub type Work = house | street | half_bridge(Heading) | clear
pub data Move { plot: Plot, work: Work }

pub fn Move.written(self) -> Text {
  match @work {
    :house => "h{@plot.name()}"
    :street => "s{@plot.name()}"
    :half_bridge(heading) => "b{@plot.name()}{heading}"
    :clear => "x{@plot.name()}"
  }
}

pub fn parse(word: Str) -> Move? {
  (letter, start) = (word.first_bytes(1), word.first_bytes(3))
  plot = try grid.plot_named(start[letter.size..])
  work: Work = match letter {
    "h" => :house
    "s" => :street
    "x" => :clear
    else => :half_bridge(try Heading.of(try word[start.size..].to_int()))
  }

  // Writing it out again catches anything extra.
  move = Move { plot, work }
  if move.written() == word { move } else { none }
}

test "a move reads back as it was written" (move: Move) { expect parse(move.written()) == move }

expect parse(each("", "h", "C4", "hC44", "hK1", "bE5", "bE590", "xE50", "hé4")) is none
