// What the browser keeps between visits.
import json { Json }
import storage
import ./rules/round { Pace }
import ./rules/show { Show }

data Player is Json { pace: Text = "steady", is_muted: Bool = false, best_total: Int? = none }

// `show` is the tab's own, which it opens when no link names another. The guesses at any other show
// are kept by its number.
data Progress is Json {
  show: Int? = none,
  guesses: List<List<u8>> = [],
  others: Map<Int, List<List<u8>>> = Map(),
}

live player = storage.slot("player", Player {})

// Each tab keeps its own guesses, so that two tabs can't disturb each other.
live progress = storage.slot("progress", Progress {}, area: :session)

pub live pace = Pace.from_name(@player.value.pace) else Pace.steady
pub live is_muted = @player.value.is_muted
pub live best_total = @player.value.best_total
pub live own_show = @progress.value.show

pub fn toggle_sound() { @player.change(it => it.is_muted = not it.is_muted) }
pub fn choose_pace(choice: Pace) { @player.change(it => it.pace = choice.name) }

pub fn recall_show(number: Int) -> Show { Show.resumed(number, guesses_at(number)) }
pub fn guesses_at(number: Int) -> List<List<u8>> { @progress.value.guesses_at(number) }

pub fn adopt_show(number: Int) { @progress.change(it => it.adopt(number)) }

pub fn keep_show(show: Show) {
  @progress.change(it => it.keep(show))
  if not show.is_complete() { return }
  total = show.total()
  @player.change(it => it.best_total = min(total, it.best_total else total))
}

fn Progress.guesses_at(self, number: Int) -> List<List<u8>> {
  if @show == number { @guesses } else { @others.get(number) else [] }
}

fn Progress.adopt(edit self, number: Int) {
  claim @show == number
  claim every any_show: Int { @guesses_at(any_show) == old @guesses_at(any_show) }

  if @show is some(former) { @others[former] = @guesses }
  @guesses = @others.swap_remove(number) else []
  @show = number
}

fn Progress.keep(edit self, show: Show) {
  claim show.is_saved_as(@guesses_at(show.number))

  // Playing one show never costs another its guesses, or its place as the tab's own.
  claim @show == old @show
  claim every other: Int {
    if other != show.number { @guesses_at(other) == old @guesses_at(other) }
  }

  saved = show.saved_guesses()
  if @show == show.number { @guesses = saved } else { @others[show.number] = saved }
}
