// The screen that the player gets after the last letter.
import ./dice
import ./findings
import ./player
import ./poster { Poster }
import ./report { Report }
import ./screen
import ./wall { PinnedPoster }

pub view Result() {
  var seed = dice.seed()
  live sheet = Poster(player.known, screen.poster_width, @seed)

  <div class="outcome">
    <h2 tabindex="-1" autofocus>{findings.headline(player.known)}</h2>
    <p id="summary">{findings.summary(player.known)}</p>
    <p>
      "Here’s a page printed along that edge. For you, on this screen, each line should give out "
      "at the red pencil."
    </p>
  </div>
  <PinnedPoster sheet={@sheet} title="Along the edge of my sight"/>
  <Report/>
}
