// The end of a show: its total, and the player's habits over the five boards.
import icons { Icon }
import ./game
import ./rules/findings { rating }

pub view Finale() {
  live total = game.show.total()

  <div class="verdict">
    <h2 class="score">{@total.with_noun("hop", "hops")}</h2>
    <p class="rating">{rating(@total.ceil_div(game.show.boards.size))}</p>
  </div>
  <p class="summary">"That's your total for all five boards."</p>
  <ul class="habits" aria-label="Your habits">
    for habit in game.show.habits() {
      <li>
        "{habit.label} "
        <span class="pips" aria-hidden="true">
          for chance in 0..habit.chances { <i class.slipped={chance < habit.times}></i> }
        </span>
        <strong>"{habit.times} of {habit.chances}"</strong>
      </li>
    }
  </ul>
  <p class="hint">"Each is out of the boards where it could have happened."</p>
  <div class="actions">
    <button class="primary" autofocus on.click={game.start_new_show()}>
      <Icon name={icons.dices}/>"Five new boards"
    </button>
  </div>
}
