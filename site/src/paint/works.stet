// What was behind the doors: the pegs, the ramps, and the way that each bead went.
import browser
import ../rules/board { Board }
import ../rules/pegboard { Fall, Pegboard, Ramp, last_column, row_count }
import ../rules/pile { bead_count }
import ./brush { Glass, Pen }
import ./geometry { Point, bin_width, bin_x, blend, pegs }

// How far a bead's center is above whatever it's touching.
const clearance = 6.5

pub fn paint(pen: Pen, board: Board) {
  paint_trails(pen, board.pegboard, board.falls, "#ffb43c1c")
  for row in 0..row_count {
    for column in 0..=last_column {
      if not board.pegboard.has_peg(row, column) { continue }
      (x, y, lean) = (column_x(column), row_y(row), 2.2 * board.pegboard.lean(row, column))
      brush.line(
        pen,
        Point { x: x - lean, y: y - 1.5 },
        Point { x: x + lean, y: y + 2.0 },
        "#6f8b90",
        3.0,
      )
    }
  }

  for ramp in board.pegboard.ramps {
    brush.line(pen, high_end(ramp), low_end(ramp), brush.night, 8.0)
    brush.line(pen, high_end(ramp), low_end(ramp), "#7fe0c8", 4.5)
  }
}

pub fn paint_trails(pen: Pen, pegboard: Pegboard, falls: [Fall], color: Str) {
  for fall in falls {
    path = contacts(pegboard, fall)
    pen.begin_path()
    pen.move_to(path[0].at.x, path[0].at.y)
    for i in 1..path.size {
      bend = bend_between(path[i - 1], path[i])
      pen.quadratic_curve_to(bend.x, bend.y, path[i].at.x, path[i].at.y)
    }

    brush.stroke(pen, color, 2.0)
  }
}

// The same hundred beads run through again and again, along the ways that they really took.
pub fn paint_replay(pen: Pen, board: Board, seconds: F64) {
  newest = (3.0 * seconds).to_int_clamped(0)
  for number in max(0, newest - 14)..=newest {
    path = contacts(board.pegboard, board.falls[number % bead_count])
    progress = 6.0 * (seconds - F64(number) / 3.0)
    leg = progress.to_int(low: 0, high: path.size - 2) else continue
    at = along(path[leg], path[leg + 1], progress - F64(leg))
    brush.clipped(pen, pegs, () => brush.bead(pen, at, 5.0, Glass.amber))
  }
}

// A place where a bead touches something, and whether it rolled there or bounced.
data Contact { at: Point, is_rolling: Bool = false }

fn contacts(pegboard: Pegboard, fall: Fall) -> List<Contact> {
  var path: List<Contact> = [Contact { at: Point { x: pegs.middle().x, y: pegs.top } }]
  for row, column in fall.columns {
    if pegboard.ramp_at(row, column) is some(ramp) {
      path.append(roll_down(ramp, column_x(column)))
    } else {
      path.push(Contact { at: Point { x: column_x(column), y: row_y(row) - clearance } })
    }
  }

  path.push(Contact { at: Point { x: bin_x(fall.bin), y: pegs.bottom() } })
  path
}

// A long ramp is cut into steps of about a bin, so that a bead takes longer to roll down it.
fn roll_down(ramp: Ramp, start_x: F64) -> List<Contact> {
  (high, low) = (high_end(ramp), low_end(ramp))
  steps = ((low.x - start_x).abs() / bin_width).round().to_int_clamped(1, last_column)
  List.filled_by(steps + 1, step => {
    x = blend(start_x, low.x, F64(step) / F64(steps))
    y = blend(high.y, low.y, (x - high.x) / (low.x - high.x)) - clearance
    Contact { at: Point { x, y }, is_rolling: step > 0 }
  })
}

fn bend_between(from: Contact, to: Contact) -> Point {
  if to.is_rolling { return from.at.toward(to.at, 0.5) }
  Point { x: blend(from.at.x, to.at.x, 0.7), y: from.at.y - 4.0 }
}

fn along(from: Contact, to: Contact, share: F64) -> Point {
  bend = bend_between(from, to)
  from.at.toward(bend, share).toward(bend.toward(to.at, share), share)
}

fn column_x(column: Int) -> F64 { bin_x(0) + bin_width * F64(column) / 2.0 }
fn row_y(row: Int) -> F64 { pegs.top + 20.0 + 16.8 * F64(row) }
fn high_end(ramp: Ramp) -> Point { Point { x: bin_x(ramp.from), y: row_y(ramp.row) - 7.0 } }

// A ramp stops a little short, to leave room for a bead to drop.
fn low_end(ramp: Ramp) -> Point {
  Point {
    x: bin_x(ramp.to) + (if ramp.from < ramp.to { -9.0 } else { 9.0 }),
    y: row_y(ramp.row) + 9.0,
  }
}
