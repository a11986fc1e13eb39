// The controls on the screen. They also name the keys, and light up with them.
import icons { Icon }
import ./controls { Control }
import ./fingers { InstantButton }
import ./game

pub view Pad() {
  live meal = game.next_meal.size

  <div class="pad" on.contextmenu={event.prevent_default()}>
    <Stick/>
    <HoldButton control={:wave} label="Wave" key_name="Space"/>
    <HoldButton control={:grip} label="Grip" key_name="Shift"/>
    <InstantButton class="panel" aria-label="Eat" disabled={@meal == 0} on.press={game.eat()}>
      if @meal == 0 { "Eat" } else { "Eat {@meal}" }
      <kbd class="for-keys">"E"</kbd>
    </InstantButton>
  </div>
}

view Stick() {
  <div
    class="panel stick"
    aria-hidden="true"
    on.pointerdown={controls.hold_pointer(event, controls.on_stick(event))}
    on.pointermove={controls.move_pointer(event, controls.on_stick(event))}
  >
    <span class="up" class.held={controls.is_held(:up)}><Icon name={icons.arrow_up}/></span>
    <span class="left" class.held={controls.is_held(:left)}><Icon name={icons.arrow_left}/></span>
    <span class="right" class.held={controls.is_held(:right)}>
      <Icon name={icons.arrow_right}/>
    </span>
    <span class="down" class.held={controls.is_held(:down)}><Icon name={icons.arrow_down}/></span>
  </div>
}

view HoldButton(control: Control, label: Str, key_name: Str) {
  <button
    class="panel"
    class.held={controls.is_held(control)}
    aria-label={label}
    tabindex="-1"
    on.pointerdown={controls.hold_pointer(event, :button(control))}
    on.pointermove={controls.move_pointer(event, :button(control))}
  >
    {label} <kbd class="for-keys">{key_name}</kbd>
  </button>
}
