// The dialog that shows the player's record.
import widgets/dialog
import ./game
import ./memory
import ./rules/findings { rating }
import ./rules/report { Report, report_on }

pub view Ledger() {
  live report = report_on(memory.record)

  <dialog.Dialog aria-label="Your record" on.close={game.set_cover(none)}>
    <div class="ledger">
      <h2>"Your record"</h2>
      if @report is some(report) {
        <Overview report={report}/>
      } else if not memory.is_record_loading {
        <p>"Play a board to start your record."</p>
      }
      <button class="primary" on.click={game.set_cover(none)}>"Back to the game"</button>
    </div>
  </dialog.Dialog>
}

view Overview(report: Report) {
  <div class="overview">
    <p>
      <strong>{report.scores.size.with_noun("board", "boards")}</strong>", with an average of "
      <strong>{hops(report.average)}</strong>
    </p>
    <p class="rating">{rating(report.average)}</p>
  </div>
}

fn hops(count: Int) -> Text { count.with_noun("hop", "hops") }
