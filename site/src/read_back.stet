// An answer as it's read back, and the second in which nothing confirms it.
import icons { Icon }
import ../../src/question { Wording }
import ./keys { Headline }

// An unsteady hand presses twice, and the second press mustn't save an answer unheard.
const time_to_notice = 1s

// Times each read-back of `chosen`.
pub helper first_second(chosen: Int?) {
  pub var is_over = false
  var began_too_soon = false

  // The sign-in form hides the read-back, so the wait begins again when that goes.
  task count_down {
    restart on chosen, Server.session_ended

    @is_over = false
    if chosen is none or Server.session_ended { return }
    await next_draw()
    await sleep(time_to_notice)
    @is_over = true
  }

  // A button is clicked as a press ends, which may be well after it began.
  pub fn begin_press() { @began_too_soon = not @is_over }

  // Returns whether the press counts.
  pub fn end_press() -> Bool {
    counts = not @began_too_soon
    @began_too_soon = false
    counts
  }
}

// `problem` says why the last try wasn't saved, if there was one.
pub view ReadBack(
  wording: Wording,
  position: Int,
  whose: Text,
  problem: Text,
  is_saving: Bool,
  pause: first_second,
  on.confirm,
  on.back,
) {
  <Headline>
    <span class="whose">{whose}</span>
    " You chose "
    <strong class="chosen">{wording.choices[position]}</strong>
  </Headline>
  <p>"The question was: {wording.title}"</p>
  <h2>"Is that right?"</h2>
  if not problem.is_empty() {
    <p class="note" role="alert"><strong>{problem}</strong></p>
  }
  <div class="choices">
    <button
      class="primary"
      aria-busy={is_saving}
      on.pointerdown={pause.begin_press()}
      on.keydown={if not event.repeat { pause.begin_press() }}
      on.click={if pause.end_press() { on.confirm() }}
    >
      <Icon name={icons.check}/>
      "Yes, that's right"
    </button>
    <button disabled={is_saving} on.click={on.back()}>
      <Icon name={icons.undo_2}/>"No, go back"
    </button>
  </div>
}
