// The dialog that shows the player's record.
import widgets/dialog
import ./game
import ./memory
import ./rules/findings { in_hops, rating }
import ./rules/habits { Habit }
import ./rules/report { Kind, Report, report_on }

pub view Ledger() {
  live report = report_on(memory.record)

  <dialog.Dialog aria-label="Your record" on.close={game.set_cover(none)}>
    <div class="ledger">
      // The focus starts here, so that a long record opens at its top.
      <h2 id="record-title" tabindex="-1" autofocus>"Your record"</h2>
      if @report is some(report) {
        <Overview report={report}/>
        <Chart scores={report.scores}/>
        if report.trend is some(trend) {
          <p class="trend">
            "Your latest ten boards averaged {in_hops(trend.latest)}, against {trend.before.with_commas()} for the ten before."
          </p>
        }
        <Kinds kinds={report.kinds}/>
        <Habits habits={report.habits}/>
      } else if not memory.is_record_loading {
        <p>"Play a board to start your record."</p>
      }
      <footer>
        <button class="primary" on.click={game.set_cover(none)}>"Back to the game"</button>
        if @report is not none {
          <button on.click={ask_to_clear()}>"Clear the record"</button>
        }
      </footer>
    </div>
  </dialog.Dialog>
}

action ask_to_clear() {
  skip if running

  is_sure = await dialog.confirm(
    "Clear the record?",
    detail: "This can't be undone. Your settings, your best total and the shows that you're playing will stay.",
    accept: "Clear it",
    decline: "Keep it",
    is_destructive: true,
  )
  if not is_sure { return }
  memory.clear_record()
  Window.focus("record-title")
}

view Overview(report: Report) {
  <div class="overview">
    <p>
      <strong>{report.scores.size.with_noun("board", "boards")}</strong>", with an average of "
      <strong>{in_hops(report.average)}</strong>
    </p>
    <p class="rating">{rating(report.average)}</p>
  </div>
}

view Chart(scores: List<Int>) {
  live highest = scores.max() else panic("no scores")

  <div class="chart">
    <small aria-hidden="true">{in_hops(@highest)}</small>
    <ol aria-label="Your scores, oldest first">
      for i, score in scores key i {
        <li data-tip={in_hops(score)}>
          <i style.height="{if score == 0 { 0 } else { 100 * score / @highest }}%"></i>
          <span class="sr-only">{in_hops(score)}</span>
        </li>
      }
    </ol>
    <small aria-hidden="true">
      <span>"Oldest"</span><span>"Lower is better"</span><span>"Latest"</span>
    </small>
  </div>
}

view Kinds(kinds: List<Kind>) {
  // With large text on a phone this scrolls sideways, so the keys have to be able to reach it.
  <div class="kinds" role="region" aria-label="Kinds of board" tabindex="0">
    <table aria-label="Kinds of board">
      <thead>
        <tr>
          <th scope="col">"Kind of board"</th>
          <th scope="col" class="number">"Boards"</th>
          <th scope="col" class="number">"Average"</th>
        </tr>
      </thead>
      <tbody>
        for kind in kinds key kind.title {
          <tr>
            <td>{kind.title}</td>
            <td class="number">{kind.boards}</td>
            <td class="number">{kind.average}</td>
          </tr>
        }
      </tbody>
    </table>
  </div>
}

view Habits(habits: List<Habit>) {
  <ul class="standings" aria-label="Your habits over the record">
    for habit in habits {
      <li>
        <span>"{habit.label} "<strong>"{habit.times} of {habit.chances}"</strong></span>" "
        <em class.fault={habit.standing() == :habit}>{habit.standing().label}</em>
      </li>
    }
  </ul>
}
