// The score for a board, what went right and wrong, and what to try next time.
import icons { Icon }
import ./game
import ./rules/findings { findings_for, in_hops, rating }
import ./rules/outcome { Outcome }
import ./rules/rigging { Rigging }
import ./rules/tips { tip_for }
import ./viewport

pub view Review(outcome: Outcome, rigging: Rigging) {
  <div class="verdict">
    <h2 class="score">{in_hops(outcome.score())}</h2>
    <p class="rating">{rating(outcome.score())}</p>
  </div>
  <p>
    "That's the fewest that turn "<span class="yours">"your sketch"</span>" into "
    <span class="real">"the real heap"</span>". {rigging.description}"
  </p>
  <div class="findings" role="group" aria-label="Feedback">
    for finding in findings_for(outcome) {
      <button
        class="finding plain"
        class.fault={finding.is_fault}
        aria-pressed={finding.topic == game.topic}
        on.click={
          game.choose_topic(finding.topic)
          viewport.show_cabinet()
        }
      >
        <Icon name={if finding.is_fault { icons.circle_alert } else { icons.circle_check }}/>
        <strong>{finding.title}</strong>" "
        <span>{finding.detail}</span>
      </button>
    }
    <p class="hint">"Pick one to see it marked on the heap."</p>
  </div>
  if tip_for(outcome, rigging) is some(tip) { <p class="tip"><strong>"Tip:"</strong>" {tip}"</p> }
  <div class="actions">
    <button class="primary" autofocus on.click={game.go_on()}>
      if game.show.is_complete() { "See your total" } else { "Next board" }
      <Icon name={icons.arrow_right}/>
    </button>
  </div>
}
