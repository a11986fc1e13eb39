// The controls on the screen. They also name the keys, and light up with them.
import icons { Icon }
import ./controls
import ./fingers
import ./game
import ./keyboard { Control }

pub view Pad() {
  live meal = game.next_meal.size

  <div class="pad" on.contextmenu={event.prevent_default()}>
    <Stick/>
    <HoldButton control={:wave} label="Wave" key_name="Space"/>
    <HoldButton control={:grip} label="Grip" key_name="Shift"/>
    // This counts as soon as it's pressed. A click with no count is a screen reader's.
    <button
      class="panel"
      aria-label="Eat"
      tabindex="-1"
      disabled={@meal == 0}
      on.pointerdown={if fingers.presses(event) { game.eat() }}
      on.click={if event.click_count == 0 { game.eat() }}
    >
      if @meal == 0 { "Eat" } else { "Eat {@meal}" }
      <kbd class="for-keys">"E"</kbd>
    </button>
  </div>
}

view Stick() {
  <div
    class="panel stick"
    aria-hidden="true"
    on.pointerdown={controls.press(event, controls.on_stick(event))}
    on.pointermove={controls.drag(event, controls.on_stick(event))}
  >
    <span class="up" class.held={controls.is_held(:up)}><Icon name={icons.arrow_up}/></span>
    <span class="left" class.held={controls.is_held(:left)}><Icon name={icons.arrow_left}/></span>
    <span class="right" class.held={controls.is_held(:right)}>
      <Icon name={icons.arrow_right}/>
    </span>
    <span class="down" class.held={controls.is_held(:down)}><Icon name={icons.arrow_down}/></span>
  </div>
}

view HoldButton(control: Control, label: Str, key_name: Str) {
  <button
    class="panel"
    class.held={controls.is_held(control)}
    aria-label={label}
    tabindex="-1"
    on.pointerdown={controls.press(event, :button(control))}
    on.pointermove={controls.drag(event, :button(control))}
  >
    {label} <kbd class="for-keys">{key_name}</kbd>
  </button>
}
