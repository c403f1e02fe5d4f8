import icons { Icon }
import ./game
import ./memory

pub view Masthead() {
  live sound_label: Text = if memory.is_muted { "Turn sound on" } else { "Turn sound off" }

  <header>
    <h1><small>"Draw the "</small>"Hidden Heap"</h1>
    <button
      class="ghost icon"
      aria-label={@sound_label}
      data-tip={@sound_label}
      on.click={memory.toggle_sound()}
    >
      <Icon name={if memory.is_muted { icons.volume_x } else { icons.volume_2 }}/>
    </button>
    <button
      class="ghost icon"
      aria-label="Your record"
      data-tip="Your record"
      disabled={not game.can_open_record}
      on.click={game.set_cover(:record)}
    >
      <Icon name={icons.chart_column}/>
    </button>
    <button
      class="ghost icon"
      aria-label="How it works"
      data-tip="How it works"
      on.click={game.set_cover(:help)}
    >
      <Icon name={icons.info}/>
    </button>
  </header>
}
