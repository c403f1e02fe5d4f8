// What the browser keeps between visits.
import json { Json }
import page
import storage
import ./rules/play { Play }
import ./rules/record { Entry, Record }
import ./rules/round { Pace }
import ./rules/show { Show }

data Player is Json { pace: Text = "steady", is_muted: Bool = false, best_total: Int? = none }

// `show` is the tab's own, which it opens when no link names another. The guesses at any other show
// are kept by its number.
data Progress is Json {
  show: Int? = none,
  guesses: List<List<u8>> = [],
  others: Map<Int, List<List<u8>>> = Map(),
}

live player = storage.slot("player", Player {})

// Each tab keeps its own guesses, so that two tabs can't disturb each other.
live progress = storage.slot("progress", Progress {}, area: :session)

// Every entry has a key of its own and is written once, so no tab can save over another's.
live entries = storage.records<Entry>("record")

// An entry isn't in the record until it has been saved, where every tab can see it.
var unsaved_key: Text? = none

pub live pace = Pace.from_name(@player.value.pace) else Pace.steady
pub live is_muted = @player.value.is_muted
pub live best_total = @player.value.best_total
pub live own_show = @progress.value.show
pub live record = Record.from_saved(@entries.all.filter((key, _) => key != @unsaved_key).values())
pub live is_record_loading = @entries.is_loading

pub fn toggle_sound() { @player.change(it => it.is_muted = not it.is_muted) }
pub fn choose_pace(choice: Pace) { @player.change(it => it.pace = choice.name) }

pub fn recall_show(number: Int) -> Show { Show.resumed(number, guesses_at(number)) }
pub fn guesses_at(number: Int) -> List<List<u8>> { @progress.value.guesses_at(number) }

pub fn adopt_show(number: Int) { @progress.change(it => it.adopt(number)) }

pub fn keep_show(show: Show) {
  @progress.change(it => it.keep(show))
  if not show.is_complete() { return }
  total = show.total()
  @player.change(it => it.best_total = min(total, it.best_total else total))
}

pub fn record_board(play: Play) {
  var kept = copy @record
  entry = kept.enter(play, Clock.now().ms()) else return

  // A save that failed would be tried again with this one. By now another tab may have recorded
  // that board, or cleared the record.
  if @unsaved_key is some(failed) { @entries.remove(failed) }
  key = page.uuid()
  @entries.set(key, entry)
  @unsaved_key = key
}

// The oldest entry is only erased once the one that pushes it out has been saved.
task finish_saving {
  run while @unsaved_key is not none and @entries.is_saved

  @unsaved_key = none
  kept = @record
  for key, entry in copy @entries.all {
    if not kept.entries.has(entry) { @entries.remove(key) }
  }
}

pub fn clear_record() {
  for key in @entries.all.keys() + @entries.unreadable { @entries.remove(key) }
}

fn Progress.guesses_at(self, number: Int) -> List<List<u8>> {
  if @show == number { @guesses } else { @others.get(number) else [] }
}

fn Progress.adopt(edit self, number: Int) {
  claim @show == number
  claim every any_show: Int { @guesses_at(any_show) == old @guesses_at(any_show) }

  if @show is some(former) { @others[former] = @guesses }
  @guesses = @others.swap_remove(number) else []
  @show = number
}

fn Progress.keep(edit self, show: Show) {
  claim show.is_saved_as(@guesses_at(show.number))

  // Playing one show never costs another its guesses, or its place as the tab's own.
  claim @show == old @show
  claim every other: Int {
    if other != show.number { @guesses_at(other) == old @guesses_at(other) }
  }

  saved = show.saved_guesses()
  if @show == show.number { @guesses = saved } else { @others[show.number] = saved }
}
