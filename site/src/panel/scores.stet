// The score, and each town's share of it.
import ../play
import ../rules/game
import ../rules/grid { Bank }

pub view Scores() {
  <section class="scores" aria-label="Score">
    <Town bank={Bank.west}/>
    <p class="together">
      <strong class="total" key={play.current.score()}>"{play.current.score()}"</strong>
      <small>"points"</small>
    </p>
    <Town bank={Bank.east}/>
    if play.current.turn() is some(bank) {
      <p class="turn {bank.name}" role="status">
        "{bank.town}'s turn: {play.current.moves_left_in_turn().with_noun("move", "moves")}"
      </p>
    }
  </section>
}

view Town(bank: Bank) {
  left = play.current.moves_left(bank)

  <div class="town {bank.name}">
    <h2>{bank.town}</h2>
    <span class="share">{play.current.score_of(bank).with_noun("point", "points")}</span>
    <div class="gauge"><div style.width="{100 * left / game.moves_per_bank}%"></div></div>
    <small class="moves">"{left.with_noun("move", "moves")} left"</small>
  </div>
}
