import ./pile { Pile }
import ./round { Phase }
import ./samples { pile_at }

type Move = watch | draw(Bin) | let_go | wipe | lift | skip | pick(u8) | whole_turn(Bin)

// A drawing is a single dot, which stands for a pile in one bin.
data Model { guesses: List<Pile> = [], position: Int = 0, phase: Phase = :ready, dot: Bin? = none }

fn take_move(edit play: Play, edit model: Model, move: Move) {
  match move {
    :watch => {
      play.release_beads()
      while play.round.phase == :watching { play.advance(1.0, :quick) }
      if model.phase == :ready { model.phase = :drawing }
    }
    :draw(bin) => {
      play.wipe()
      play.extend_stroke(Mark { across: F64(bin), height: 50.0 })
      if model.phase == :drawing { model.dot = bin }
    }
    :let_go => play.finish_stroke()
    :wipe => {
      play.wipe()
      model.dot = none
    }
    :lift => {
      play.lift_curtain()
      if model.phase == :drawing and model.dot is some(bin) {
        model.guesses.push(pile_at(bin, [100]))
        model.phase = :lifting
      }
    }
    :skip => {
      play.skip_hops()
      if model.phase == :lifting { model.phase = :judged }
    }
    :pick(number) => {
      position = min(Int(number) % 5, model.guesses.size)
      play.bring_on(position)
      phase: Phase = if position < model.guesses.size { :judged } else { :ready }
      model = Model { guesses: model.guesses, position, phase }
    }
    :whole_turn(bin) => for part in [Move.pick(4), :watch, :draw(bin), :lift, :skip] {
      take_move(edit play, edit model, part)
    }
  }
}

test "moves in any order leave the guesses that a plain model has" (moves: List<Move>) {
  var play = Play(Show(1)), model = Model {}
  for move in moves {
    take_move(edit play, edit model, move)
    expect play.show.guesses() == model.guesses and play.round.phase == model.phase
    expect play.round.verdict?.outcome.guess == model.guesses.get(model.position)
  }
}
