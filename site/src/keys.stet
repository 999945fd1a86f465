// Keeps the keys that the voice names working: a number picks a choice, Enter confirms it, and
// Escape goes back.
//
// A browser gives each key to whatever has the focus, and a button or a link keeps Enter for
// itself. So Enter confirms only while Yes has the focus, or no control does. A reader who can't
// see where the focus is mustn't have it moved by accident, either on to a control or off one.
// These parts see to that, and src/keys.tests tries each.
//
// 1. `BallotKeys` hears the keys, even when a click that missed has left nothing with the focus.
// 2. `Headline` takes the focus at each step, away from the button that led there.
// 3. `Aids` holds the buttons for seeing and hearing, which a click doesn't give the focus to.
// 4. `keep_focus_on_double_click` stops the second half of a double click from giving it to a
//    control that has just appeared.
// 5. `AidButton` keeps the focus at its limit, for someone who has tabbed to it.
import page
import widgets/shortcuts { Command }

// This has to be among a screen's outermost elements, since only those hear a key when nothing has
// the focus. `chosen` is a position in `choices`.
pub view BallotKeys(
  choices: List<Text>,
  edit chosen: Int?,
  children: view(),
  on.confirm: Int,
  on.back,
) {
  var listener = shortcuts.Listener()

  // A key that's held down mustn't both pick a choice and confirm it. So a number only picks, and a
  // repeat of Enter does nothing.
  fn press(key: KeyEvent) {
    if @chosen is none { @chosen = @listener.press(key, number_keys(choices)) }
  }

  fn press_enter(key: KeyEvent) {
    position = @chosen else return
    if not key.repeat and not page.exists("a:focus, button:focus") { on.confirm(position) }
  }

  <div
    class="ask"
    on.keydown={press(event)}
    on.keydown.enter={press_enter(event)}
    on.keydown.escape={on.back()}
  >
    children()
  </div>
}

fn number_keys(choices: [Text]) -> List<Command<Int>> {
  List.filled_by(choices.size, i => Command<Int> { id: i, label: choices[i], keys: "{i + 1}" })
}

// Takes the focus as it appears, so a screen reader or a magnifier also starts each step here.
pub view Headline(children: view()) { <h1 tabindex="-1" autofocus>children()</h1> }

// A click on anything in here leaves the focus where it was.
pub view Aids(children: view(), ...div) {<div on.mousedown.prevent={} ...>children()</div>}

// The control that a double click's second half lands on isn't pressed, and it mustn't get the
// focus either, or it would take the next Enter.
pub fn keep_focus_on_double_click(press: PointerEvent) {
  if press.click_count > 1 and page.exists("a:hover, button:hover") { press.prevent_default() }
}

// At its limit this only says that it's disabled. A button that really was would lose the focus,
// and one more Enter meant for it would confirm a read-back.
pub view AidButton(is_at_limit: Bool, children: view(), ...button) {
  <button aria-disabled={is_at_limit} ...>children()</button>
}
