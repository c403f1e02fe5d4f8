// What the browser keeps between visits.
import json { Json }
import storage
import ./rules/round { Pace }
import ./rules/show { Show }

data Player is Json { pace: Text = "steady", is_muted: Bool = false, best_total: Int? = none }
data Progress is Json { show: Int? = none, guesses: List<List<u8>> = [] }

live player = storage.slot("player", Player {}, shows_notice: false)

// Each tab has a show of its own, so opening a friend's link doesn't disturb one that's under way.
live progress = storage.slot("progress", Progress {}, area: :session, shows_notice: false)

pub live pace = Pace.from_name(@player.value.pace) else Pace.steady
pub live is_muted = @player.value.is_muted
pub live best_total = @player.value.best_total
pub live own_show = @progress.value.show

pub fn toggle_sound() { @player.change(it => it.is_muted = not it.is_muted) }
pub fn choose_pace(choice: Pace) { @player.change(it => it.pace = choice.name) }

// The show that a link asks for, or else the one that this tab was playing, with its guesses so
// far.
pub fn recall_show(wanted: Int?) -> Show? {
  number = wanted else try @own_show
  Show.resumed(number, guesses_at(number))
}

pub fn guesses_at(number: Int) -> List<List<u8>> { @progress.value.guesses_at(number) }

fn Progress.guesses_at(self, number: Int) -> List<List<u8>> {
  if @show == number { @guesses } else { [] }
}

pub fn keep_show(show: Show) {
  @progress.change(it => it.keep(show))
  if not show.is_complete() { return }
  total = show.total()
  @player.change(it => it.best_total = min(total, it.best_total else total))
}

fn Progress.keep(edit self, show: Show) {
  claim show.is_saved_as(@guesses_at(show.number))

  // Playing one show never costs another its guesses.
  claim every other: Int {
    if other != show.number { @guesses_at(other) == old @guesses_at(other) }
  }

  @show = show.number
  @guesses = show.saved_guesses()
}
