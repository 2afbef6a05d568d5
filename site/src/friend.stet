// The state of the poster, and of a friend's try at it.
import ./challenge { Challenge }
import ./dice
import ./drawer
import ./letters { Letter }
import ./player
import ./poster { Poster }
import ./reading { Answer }
import ./rivals { Rival }
import ./screen

var seed = dice.seed()
var turn: Challenge? = none

// A friend's poster keeps its layout when the window changes, since their answers belong to it.
pub live shown_poster = @turn?.poster else Poster(player.known, screen.poster_width, @seed)

pub live asked = @turn?.next_piece()
pub live is_reading = @asked is not none
pub live is_pausing = pause.running
pub live finished_turn: Challenge? = if @is_reading { none } else { @turn }
pub live rival: Rival? = @finished_turn.map(turn => Rival.friend(player.known, turn))
pub live last_answer: Answer? = @turn?.attempts.last()?.answer()

pub live count = if @turn is some(turn) {
  "Letter {turn.attempts.size + 1} of {turn.length()}"
} else {
  ""
}

// Each friend gets new letters, since they may have watched someone else read the old ones.
pub fn begin() {
  @seed = dice.seed()
  @turn = Challenge(Poster(player.known, screen.poster_width, @seed))
}

// Whether there's anything to lose, be it a try that's under way or its result.
pub fn has_answers() -> Bool {
  claim result == (@turn is some(turn) and turn.attempts.size > 0)

  @last_answer is not none
}

pub fn stop() { @turn = none }

pub fn name_letter(named: Letter) {
  if @is_pausing { return }
  if edit @turn is some(turn) { turn.name_letter(named) }
  pause()
}

action pause() {
  restart if running

  await sleep(player.feed_time)
}

// A try is at one curve. It ends if the player or their answers change, even in another tab.
task follow_player {
  restart on drawer.open_tag, player.progress.answers, player.stage

  @turn = none
}
