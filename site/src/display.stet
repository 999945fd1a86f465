// How large the text is, and its colors. The choice stays on the device, so that it's already
// there on the sign-in form.
import icons { Icon }
import json { Json }
import storage
import ./keys { AidButton, Aids }

pub type TextSize = regular | large | larger | largest
TextSize is Json

pub table Colors | label: Str {
  paper          | "Dark on light"
  night          | "Light on dark"
  yellow         | "Yellow on black"
}

Colors is Json

pub live text_size = storage.slot("text-size", TextSize.large, area: :device)
pub live colors = storage.slot("colors", Colors.paper, area: :device)

fn resize(steps: Int) {
  if TextSize.all.get(Int(@text_size.value) + steps) is some(size) { @text_size.set(size) }
}

pub view DisplayControls() {
  live next_colors = Colors.all[(Int(@colors.value) + 1) % Colors.all.size]

  <Aids class="display-controls" role="group" aria-label="Make this easier to see">
    <AidButton
      aria-label="Smaller text"
      is_at_limit={@text_size.value is :regular}
      on.click={resize(-1)}
    >
      <Icon name={icons.zoom_out}/>
      "Smaller"
    </AidButton>
    <AidButton
      aria-label="Larger text"
      is_at_limit={@text_size.value is :largest}
      on.click={resize(1)}
    >
      <Icon name={icons.zoom_in}/>
      "Larger"
    </AidButton>
    <button
      aria-label="Colors: change to {@next_colors.label}"
      on.click={@colors.set(@next_colors)}
    >
      <Icon name={icons.contrast}/>
      "Colors"
    </button>
  </Aids>
}
