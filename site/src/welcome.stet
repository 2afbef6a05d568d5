// The first screen.
import ./carbons
import ./four_letters { FourLettersSwitch }
import ./glyph { Glyph }
import ./letters { Letter }
import ./player
import ./sitting

pub view Welcome() {
  <div class="welcome">
    <h1>"The Last Legible Carbon"</h1>
    <p class="lead">
      "Each sheet in a typist’s stack comes out paler than the last. How far down can you read?"
    </p>
    <Fan/>
    <button class="brass" autofocus on.click={player.sit_down()}>"Roll in the paper"</button>
    <div class="for-a-child">
      <FourLettersSwitch/>
      <p>"For a young child: just H, O, S and V."</p>
    </div>
    <ol>
      <li>
        <h2>"Sit as you usually do"</h2>
        "Keep the same distance throughout, and leave the zoom and the brightness alone."
      </li>
      <li>
        <h2>"Name {sitting.usual_length} letters"</h2>
        "They run from tiny to enormous, and take about three minutes. Luck is allowed for, so guess."
      </li>
      <li>
        <h2>"Get your poster"</h2>
        "It fades out along the edge of your sight. Then hand a friend the same screen."
      </li>
    </ol>
    <p class="small-print">
      "It’s a curiosity about your eyes and this display together, and not an eye test. Your "
      "answers stay in this browser."
    </p>
  </div>
}

// The whole stack spread out, with the same letters in each sheet's real ink.
view Fan() {
  <div
    class="fan"
    role="img"
    aria-label="{carbons.sheet_count} carbon copies of the same letters, each paler than the last"
  >
    for sheet in 1..=carbons.sheet_count {
      ink = carbons.ink(sheet)

      // Stet lets numbers into a style, but not the Text that `ink.css()` gives.
      <div class="copy" style.--place="{sheet}" style.color="rgb({ink.red} {ink.green} {ink.blue})">
        <span>{sheet}</span>
        <Glyph letter={Letter.k}/>
        <Glyph letter={Letter.r}/>
        <Glyph letter={Letter.s}/>
      </div>
    }
  </div>
}
