// The screen on which the player names letters.
import ./chart { Chart }
import ./keys { Keys }
import ./player
import ./sheet { CarbonSheet }
import ./sitting

pub view Desk() {
  live answered = player.progress.answers.size

  <div class="desk">
    <section class="typewriter" aria-label="Name the letter">
      <div class="progress">
        <span id="count">"Letter {@answered + 1} of {sitting.usual_length}"</span>
        <progress aria-label="Progress" value={@answered} max={sitting.usual_length}></progress>
      </div>
      <CarbonSheet question={player.question}/>
      <Keys
        prompt="Which letter is between the red marks?"
        last_answer={player.last_answer}
        on.name={player.name_letter(value)}
      />
    </section>
    <aside class="note light">
      <h2>"Your edge so far"</h2>
      <Chart known={player.known} answers={player.progress.answers}/>
      <p>
        "Each letter is picked where your answer will tell the most, so expect to miss a lot of "
        "them. Go with your hunch."
      </p>
    </aside>
  </div>
}
