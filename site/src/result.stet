// The screen that the player gets after the last letter.
import ./dice
import ./player
import ./poster { Poster }
import ./screen
import ./wall { PinnedPoster }

pub view Result() {
  var seed = dice.seed()
  live sheet = Poster(player.known, screen.poster_width, @seed)

  <PinnedPoster sheet={@sheet} title="Along the edge of my sight"/>
}
