// The score, and each town's share of it.
import ../rules/game
import ../rules/grid { Bank }
import ../timelapse

pub view Scores() {
  <section class="scores" aria-label="Score">
    <Town bank={Bank.west}/>
    <p class="together">
      <strong class="total" key={timelapse.shown.score()}>"{timelapse.shown.score()}"</strong>
      <small>"points"</small>
    </p>
    <Town bank={Bank.east}/>
    if timelapse.shown.turn() is some(bank) {
      <p class="turn {bank.name}" role="status">
        "{bank.town}'s turn: {timelapse.shown.moves_left_in_turn().with_noun("move", "moves")}"
      </p>
    }
  </section>
}

view Town(bank: Bank) {
  left = timelapse.shown.moves_left(bank)

  <div class="town {bank.name}">
    <h2>{bank.town}</h2>
    <span class="share">{timelapse.shown.score_of(bank).with_noun("point", "points")}</span>
    <div class="gauge"><div style.width="{100 * left / game.moves_per_bank}%"></div></div>
    <small class="moves">"{left.with_noun("move", "moves")} left"</small>
  </div>
}
