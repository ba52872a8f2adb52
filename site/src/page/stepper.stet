// A count of something to buy, between a minus and a plus.
import icons { Icon }

// A button that has reached its limit isn't `disabled`, since it would then lose the focus.
pub view Stepper(noun: Str, count: Int, most: Int, on.fewer, on.more) {
  <span class="stepper">
    <button
      class="icon"
      aria-label="One {noun} fewer"
      aria-disabled={count == 0}
      on.click={on.fewer()}
    >
      <Icon name={icons.minus}/>
    </button>
    <output>"{count}"</output>
    <button
      class="icon"
      aria-label="One more {noun}"
      aria-disabled={count == most}
      on.click={on.more()}
    >
      <Icon name={icons.plus}/>
    </button>
  </span>
}
