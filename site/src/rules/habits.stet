// The three mistakes that are counted, over a show or over the record.
import ./humps { has_two_humps, is_double_humped }
import ./outcome { Outcome }

// How often the player made a mistake, out of the boards that gave them the chance to.
pub data Habit { key label: Text, times: Int, chances: Int }

pub table Standing | label: Str {
  too_soon         | "Too soon to tell"
  habit            | "A habit"
  no_habit         | "Not a habit"
}

pub fn Habit.standing(self) -> Standing {
  if @chances < 15 { return :too_soon }
  if 5 * @times >= 2 * @chances { :habit } else { :no_habit }
}

// A mistake that there was no chance of isn't mentioned.
pub fn habits_in(outcomes: [Outcome]) -> List<Habit> {
  claim every habit in result { habit.times <= habit.chances }

  // The summary too mentions a missed hump only on account of heaps that have one.
  claim every habit in result {
    if habit.label.contains("hump") {
      1 <= habit.chances and habit.chances == outcomes.count(outcome => has_two_humps(outcome.heap))
    }
  }

  all = outcomes.map(outcome => outcome.feedback)
  habits = [
    Habit {
      label: "Outliers loomed too large",
      times: all.count(feedback => feedback.outliers == :inflated),
      chances: all.count(feedback => feedback.outliers != :absent),
    },
    Habit {
      label: "You leaned with the last ten",
      times: all.count(feedback => feedback.recency is :followed(_)),
      chances: all.count(feedback => feedback.recency != :typical),
    },
    Habit {
      label: "You missed a second hump",
      times: all.count(feedback => feedback.shape.is_missed_hump()),
      chances: outcomes.count(outcome => is_double_humped(outcome.heap)),
    },
  ]
  habits.filter(habit => habit.chances > 0)
}
