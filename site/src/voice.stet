// Reads a screen aloud, for someone who has no screen reader of their own.
import browser
import icons { Icon }
import notices
import storage
import ./keys { Aids }

pub port Voice {
  // A browser may refuse to speak until the page has been pressed.
  say(text: Str) within forever -> ended | needs_press
  hush()
}

pub data BrowserVoice {}

pub BrowserVoice is Voice {
  fn say(self, text: Str) -> Voice.say {
    utterance = SpeechSynthesisUtterance(text)
    utterance.lang = "en"
    utterance.rate = 0.9

    // An online voice would be sent the member's choice, so one on the device comes first.
    voices = window.speech_synthesis.get_voices()
    on_device = voices.filter(voice => voice.local_service and voice.lang.starts_with("en"))
    utterance.voice = on_device.first_where(voice => voice.default) else on_device.first()

    // The wait for an error begins first, since a refusal can come before `speak` has returned.
    await race(
      () => if (await utterance.next_error()).error is :not_allowed {
        :needs_press
      } else {
        :ended
      },
      () => {
        window.speech_synthesis.speak(utterance)
        _ = await utterance.next_end()
        :ended
      },
    )
  }

  fn hush(self) { window.speech_synthesis.cancel() }
}

// The voice stops when this is dropped, so it never reads a screen that has gone.
unique type Speech {} cleanup Voice.hush()

// A sign-out turns this off, so the next person's vote isn't read to the room.
live is_reading = storage.slot("read-aloud", false)

// Reads `script` whenever it changes, after anything that has gone wrong. A problem can stay on the
// page for many steps, so it never takes the script's place.
pub view Narrator(script: Text) {
  live problems = notices.all.filter(notice => not notice.is_status).map(notice => notice.text)
  live spoken = sentences(@problems.filter(problem => problem != script) + [script])
  var repeats = 0
  var needs_press = false

  task narrate {
    run while @is_reading.value and not @needs_press
    restart on @spoken, @repeats

    await sleep(300ms)  // The last screen's narrator has to fall silent first.
    _speech = Speech {}
    @needs_press = (await Voice.say(@spoken)) is :needs_press
    await until not @is_reading.value
  }

  // This waits for the end of a press. Any sooner, and a slow press of Stop would be read over, or
  // a button would move from under the finger as the words above it go.
  task wait_for_press {
    run while @needs_press

    Window.scroll_into_view("press-to-hear")
    await Window.wait_for(["click", "keyup"])
    @needs_press = false
  }

  <Aids class="row">
    <button on.click={@is_reading.set(not @is_reading.value)}>
      <Icon name={if @is_reading.value { icons.volume_x } else { icons.volume_2 }}/>
      if @is_reading.value { "Stop reading aloud" } else { "Read aloud to me" }
    </button>
    if @is_reading.value {
      <button on.click={@repeats += 1}><Icon name={icons.rotate_ccw}/>"Read it again"</button>
      if @needs_press {
        <p id="press-to-hear" class="note" role="status">
          <strong>"Tap the screen or press the space bar to hear this"</strong>
        </p>
      }
    }
  </Aids>
}

// Joins the parts of a script, with a period where a part has none, so that the voice pauses.
pub fn sentences(parts: [Text]) -> Text {
  spoken = parts.map(part => Text(part.trim())).filter(part => not part.is_empty())
  spoken
    .map(part => if part[part.size - 1] is '.' | '?' | '!' { part } else { "{part}." })
    .join(" ")
}

expect sentences(["Tea? ", "", "It's free", "Yes."]) == "Tea? It's free. Yes."
