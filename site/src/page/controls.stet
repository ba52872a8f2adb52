// The buttons in the top corner.
import icons { Icon }
import ./game

pub view Controls() {
  <nav class="controls" aria-label="Controls">
    if game.census.job.outcome() is not none and not game.is_bill_open {
      <button class="primary" on.click={game.move_on()}>"Next hill"</button>
    }
    <button
      class="wash"
      aria-label="Bitter wash"
      data-tip="Paint a tree, so that its leaves give a stomachache"
      aria-pressed={game.is_washing}
      disabled={game.census.pots_of_wash == 0}
      on.click={game.toggle_wash()}
    >
      <Icon name={icons.paintbrush}/>
      "Wash × {game.census.pots_of_wash}"
    </button>
    <Toggle
      label="See as the herd does"
      icon={icons.eye}
      is_on={game.is_seeing_as_herd}
      on.click={game.toggle_herd_view()}
    />
    <Toggle
      label="Pause"
      icon={icons.pause}
      is_on={game.pace == :paused}
      on.click={game.toggle_pace(:paused)}
    />
    <Toggle
      label="Fast forward"
      icon={icons.fast_forward}
      is_on={game.pace == :fast}
      on.click={game.toggle_pace(:fast)}
    />
  </nav>
}

view Toggle(label: Str, icon: icons.Drawing, is_on: Bool, ...button) {
  <button class="icon" aria-label={label} data-tip={label} aria-pressed={is_on} ...>
    <Icon name={icon}/>
  </button>
}
