// The end of a show: its total, and the player's habits over the five boards.
import browser
import icons { Icon }
import widgets/toasts
import ./game
import ./memory
import ./rules/board { boards_in_show }
import ./rules/findings { in_hops, rating }

pub view Finale() {
  live total = game.show.total()

  <div class="verdict">
    <h2 class="score">{in_hops(@total)}</h2>
    <p class="rating">{rating(@total.ceil_div(boards_in_show))}</p>
  </div>
  <p class="summary">
    "That's your total for all five boards."
    if memory.best_total is some(best) {
      if @total <= best { " It's your best yet." } else { " Your best is {best}." }
    }
  </p>
  if game.rival_total is some(rival) { <p class="challenge">{rivalry(@total, rival)}</p> }
  <ul class="habits" aria-label="Your habits">
    for habit in game.show.habits() {
      <li>
        "{habit.label} "
        <span class="pips" aria-hidden="true">
          for chance in 0..habit.chances { <i class.slipped={chance < habit.times}></i> }
        </span>
        <strong>"{habit.times} of {habit.chances}"</strong>
      </li>
    }
  </ul>
  <p class="hint">"Each is out of the boards where it could have happened."</p>
  <div class="actions">
    <button class="primary" autofocus on.click={game.start_new_show()}>
      <Icon name={icons.dices}/>"Five new boards"
    </button>
    <button on.click={await copy_challenge(@total)}>
      <Icon name={icons.link}/>"Challenge a friend"
    </button>
    <button on.click={game.set_cover(:record)}>
      <Icon name={icons.chart_column}/>"Your record"
    </button>
  </div>
}

fn rivalry(total: Int, rival: Int) -> Text {
  if total == rival { return "You tied with your friend." }
  if total < rival { "You beat your friend's {rival}." } else { "Your friend wins, with {rival}." }
}

fn copy_challenge(total: Int) {
  link = "{window.origin}{window.location.pathname}?show={game.show.number}&beat={total}"
  if await Clipboard.write(link) {
    toasts.show("Link copied. Your friend will see the very same beads.", kind: :success)
  } else {
    toasts.show("Send your friend this link: {link}", duration: 0s)
  }
}
