// The typewriter's keys, on the screen and on a real keyboard.
import ./dice
import ./glyph { Glyph }
import ./letters { Choices, Letter }
import ./reading { Answer }

// A letter that isn't one of the choices was just typed. It isn't scored, so the reader is told
// why.
var stray_letter: Text? = none

// There's no way to pass. Giving up presses a key at random, so that it's right as often as any
// other guess.
pub view Keys(prompt: Str, choices: Choices, last_answer: Answer?, on.name: Letter) {
  fn press(letter: Letter) {
    @stray_letter = none
    on.name(letter)
  }

  task drop_hint {
    restart on choices

    @stray_letter = none
  }

  <div class="keys" class.four={choices == :four}>
    <p class="verdict" role="status" class.missed={last_answer?.is_right() == false}>
      if @stray_letter is some(stray) {
        "There’s no {stray}. Pick one of these {choices.name}."
      } else if last_answer is some(answer) {
        {verdict(answer)}
      } else {
        {prompt}
      }
    </p>
    // A click leaves the focus where it is, so that Space doesn't press the last key again.
    <div class="letter-keys" role="group" aria-label="Letters" on.mousedown.prevent={}>
      for letter in choices.letters() {
        <button class="plain key" aria-label={letter.capital} on.click={press(letter)}>
          <Glyph letter={letter}/>
        </button>
      }
    </div>
    <button id="guess" class="plain space-bar" autofocus on.click={press(dice.letter(choices))}>
      "Can’t see it? Guess for me"
    </button>
  </div>
}

fn verdict(answer: Answer) -> Text {
  if answer.is_right() { return "Yes, that was {answer.shown.capital}." }
  "That was {answer.shown.capital}, not {answer.named.capital}."
}

// The letter that a key press names, if any. A key that's held down answers only once.
pub fn hear(event: KeyEvent, choices: Choices) -> Letter? {
  if event.in_text_field or event.ctrl or event.meta or event.alt { return none }
  if event.repeat {
    if event.key is "Enter" | " " { event.prevent_default() }
    return none
  }

  // Space presses whichever button has the focus, and stands for the space bar if none has.
  if event.key == " " and event.target_is_self {
    event.prevent_default()
    @stray_letter = none
    return dice.letter(choices)
  }

  key = event.key.upper_ascii()
  if key.size != 1 or key[0] is not 'A'..='Z' { return none }
  letter = letters.from_key(key, choices)
  @stray_letter = if letter is none { key } else { none }
  letter
}
