// The buttons in the top corner.
import icons { Icon }
import shading { Vec2, vec2 }
import extra/zoomable/buttons { Buttons }
import widgets/menus { Menu, MenuItem }
import ../art/camera { most_zoom }
import ./game
import ./journey
import ./press
import ./settings

pub view Controls() {
  <nav class="controls" aria-label="Controls">
    if game.census.job.outcome() is not none and settings.switches.dialog != settings.Dialog.bill {
      <button class="primary" on.click={journey.go_to_market()}>"Next hill"</button>
    }
    <button
      class="wash"
      aria-label="Bitter wash"
      data-tip="Paint a tree, so that its leaves give a stomachache"
      aria-pressed={settings.switches.is_washing}
      disabled={game.census.pots_of_wash == 0}
      on.click={press.toggle_brush()}
    >
      <Icon name={icons.paintbrush}/>
      "Wash × {game.census.pots_of_wash}"
    </button>
    <IconButton
      label="See as the herd does"
      icon={icons.eye}
      aria-pressed={settings.outlook.is_seeing_as_herd}
      on.click={settings.toggle_herd_view()}
    />
    <IconButton
      label="Pause"
      icon={icons.pause}
      aria-pressed={settings.switches.pace == :paused}
      on.click={settings.toggle_pace(:paused)}
    />
    <IconButton
      label="Fast forward"
      icon={icons.fast_forward}
      aria-pressed={settings.switches.pace == :fast}
      on.click={settings.toggle_pace(:fast)}
    />
    <IconButton label="Herd book" icon={icons.book_open} on.click={settings.open(:herd_book)}/>
    <IconButton
      label="How to play"
      icon={icons.circle_question_mark}
      on.click={settings.open(:help)}
    />
    <Menu class="icon" aria-label="Menu">
      view label() { <Icon name={icons.menu}/> }
      <MenuItem on.click={settings.open(:ledger)}>
        <Icon name={icons.scroll_text}/>"Ledger"
      </MenuItem>
      if game.census.job.outcome() is none {
        <MenuItem on.click={journey.ask_to_give_up()}>
          <Icon name={icons.flag}/>"Give up this job"
        </MenuItem>
      }
      <MenuItem on.click={journey.ask_to_start_over()}>
        <Icon name={icons.rotate_ccw}/>"Start over"
      </MenuItem>
    </Menu>
  </nav>
}

pub view ZoomButtons() {
  live zoom = settings.camera.zoom
  live least_zoom = settings.camera.least_zoom()

  <Buttons
    can_zoom_in={@zoom < most_zoom}
    can_zoom_out={@zoom > @least_zoom}
    on.zoom={settings.move_view(vec2(0.5, 0.5), Vec2.zero(), F32(value))}
  />
}

pub view IconButton(label: Str, icon: icons.Drawing, ...button) {
  <button class="icon" aria-label={label} data-tip={label} ...>
    <Icon name={icon}/>
  </button>
}
