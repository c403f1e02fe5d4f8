import icons { Icon }
import ./game
import ./memory

pub view Masthead() {
  live sound_label: Text = if memory.is_muted { "Turn sound on" } else { "Turn sound off" }

  <header>
    <h1><small>"Draw the "</small>"Hidden Heap"</h1>
    <button
      class="ghost icon"
      aria-label={@sound_label}
      data-tip={@sound_label}
      on.click={memory.toggle_sound()}
    >
      <Icon name={if memory.is_muted { icons.volume_x } else { icons.volume_2 }}/>
    </button>
    <button
      class="ghost icon"
      aria-label="How it works"
      data-tip="How it works"
      on.click={game.set_paused(true)}
    >
      <Icon name={icons.info}/>
    </button>
  </header>
}
