import random
import ./samples { bell, bell_entries, drawn, entry_for, lifted, pile_at }

test "a board enters with its guess, but only once its curtain has lifted" {
  var record = Record {}
  expect record.enter(drawn(7, 3, bell()), 50) is none and record.entries.is_empty()
  expect record.enter(lifted(7, 3, bell()), 50) == entry_for(7, 3, bell(), time: 50)
  expect record.entries == [entry_for(7, 3, bell(), time: 50)]
}

test "a replay changes nothing, until its board has been pushed out" {
  var record = Record.from_saved(bell_entries(100))
  replay = lifted(1, 1, pile_at(6, [100]))
  expect record.enter(replay, 100) is none and record.entries == bell_entries(100)
  _ = record.enter(lifted(21, 1, bell()), 100)
  expect record.entries == bell_entries(101)[1..]
  _ = record.enter(replay, 101)
  expect record.entries == bell_entries(101)[2..] + [entry_for(1, 1, pile_at(6, [100]), time: 101)]
}

test "a board that's played after the clock was put back is still the latest" {
  var record = Record.from_saved(bell_entries(100))
  entry = record.enter(lifted(0, 1, bell()), each(-5, 0, 99))
  expect Record.from_saved(record.entries) == record and record.entries.last() == entry
}

test "the largest time doesn't stop later boards from entering in order" {
  var record = Record.from_saved([entry_for(9, 1, bell(), time: Int.max_value())])
  for show in [3, 2] { _ = record.enter(lifted(show, 1, bell()), 50) }
  expect Record.from_saved(record.entries).entries.map(entry => entry.show) == [3, 2, 9]
}

test "in whatever order they're found, the first guesses at the latest boards count" (seed: u8) {
  var saved = bell_entries(102) + [entry_for(21, 2, pile_at(16, [100]), time: 102)]
  var rng = random.new(seed)
  rng.shuffle(edit saved)
  expect Record.from_saved(saved).entries == bell_entries(102)[2..]
}

test "tabs agree on which of two guesses in one millisecond counts" {
  saved = [entry_for(1, 1, bell()), entry_for(1, 1, pile_at(6, [100]))]
  expect Record.from_saved(saved) == Record.from_saved(saved.reversed())
  expect Record.from_saved(saved).entries.size == 1
}

test "an entry can be read only if it has a whole guess at a board that a show has" {
  position = each(-1, 0, 4, 5)
  guess: List<u8> = each(bell().to_bytes(), [], [100], List.filled(17, u8(6)))
  text = json.fill(`{"time": 0, "show": 1, "position": ?, "guess": ?}`, position, guess)
  expect (json.try_decode<Entry>(text) is not none)
    == (position is 0 | 4 and guess == bell().to_bytes())
}
