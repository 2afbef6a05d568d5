// The screen on which the player names letters.
import icons { Icon }
import ./asking
import ./chart { Chart }
import ./drawer
import ./four_letters { FourLettersSwitch }
import ./keys { Keys }
import ./player
import ./sheet { CarbonSheet }

pub view Desk() {
  live answered = player.sitting.answers.size
  live in_view =
    asking.keep_in_view(player.question, on.scroll: Window.scroll_into_view("typewriter"))

  <div class="desk">
    <section id="typewriter" aria-label="Name the letter">
      <div class="progress">
        <span id="count">
          if player.stage == :warming_up {
            "Warm-up {player.warm_ups_done + 1} of {player.warm_up.size}, not scored"
          } else {
            "Letter {@answered + 1} of {player.sitting.length}"

            // The full notice is at the top of the page, which a low window has scrolled away.
            if drawer.is_unsaved { <strong>", not saved"</strong> }
          }
        </span>
        <progress aria-label="Progress" value={@answered} max={player.sitting.length}></progress>
      </div>
      <CarbonSheet question={player.question}/>
      <Keys
        prompt="Type or tap the marked letter."
        choices={asking.choices}
        last_answer={player.last_answer}
        on.name={asking.name_letter(value)}
      />
    </section>
    <div class="beside">
      <div class="row">
        // If the switch kept the focus, Space would turn it back instead of guessing.
        <FourLettersSwitch on.turn={Window.focus("guess")}/>
        <BackToPoster/>
      </div>
      <aside class="note light">
        <h2>
          if @answered == 0 { "A first guess at your edge" } else { "Your edge so far" }
        </h2>
        <Chart known={player.known}/>
        <p>
          "Each letter is picked where your answer will tell the most, so expect to miss a lot of "
          "them. Go with your hunch."
        </p>
      </aside>
    </div>
  </div>
}

pub view BackToPoster() {
  if player.sitting.is_sharpening() {
    <button class="outlined" on.click={player.back_to_poster()}>
      <Icon name={icons.arrow_left}/>
      "Back to the poster"
    </button>
  }
}
