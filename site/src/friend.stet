// The state of the poster, and of a friend's try at it.
import ./dice
import ./drawer
import ./letters { Letter }
import ./player
import ./poster { Poster }
import ./reading { Answer }
import ./rivals { Rival }
import ./screen
import ./tries { FriendsTry }

var seed = dice.seed()
var current_try: FriendsTry? = none

// A friend's poster keeps its layout when the window changes, since their answers belong to it.
pub live shown_poster = @current_try?.poster else Poster(player.known, screen.poster_width, @seed)

pub live asked = @current_try?.next_piece()
pub live is_reading = @asked is not none
pub live is_pausing = pause.running
pub live finished_try: FriendsTry? = if @is_reading { none } else { @current_try }
pub live rival: Rival? = @finished_try.map(friends_try => Rival.friend(player.known, friends_try))
pub live last_answer: Answer? = @current_try?.attempts.last()?.answer()

pub live count = if @current_try is some(friends_try) {
  "Letter {friends_try.attempts.size + 1} of {friends_try.length()}"
} else {
  ""
}

// Each friend gets new letters, since they may have watched someone else read the old ones.
pub fn begin() {
  @seed = dice.seed()
  @current_try = FriendsTry(Poster(player.known, screen.poster_width, @seed))
}

// Whether there's anything to lose, be it a try that's under way or its result.
pub fn has_answers() -> Bool {
  claim result == (@current_try is some(friends_try) and friends_try.attempts.size > 0)

  @last_answer is not none
}

pub fn stop() { @current_try = none }

pub fn name_letter(named: Letter) {
  if @is_pausing { return }
  if edit @current_try is some(friends_try) { friends_try.name_letter(named) }
  pause()
}

action pause() {
  restart if running

  await sleep(player.feed_time)
}

// A try is at one curve. It ends if the player or their answers change, even in another tab.
task follow_player {
  restart on drawer.open_tag, player.sitting.answers, player.stage

  @current_try = none
}
