// The state of the player's own sitting.
import storage
import ./choosing
import ./dice
import ./estimate { Estimate }
import ./letters { Letter }
import ./reading { Answer, Question }
import ./sitting { Sitting }

// The paper is empty for this long between letters, so that a repeated letter is seen to be a new
// one, and a key that bounces doesn't answer twice.
pub const feed_time = 400ms

live saved = storage.slot("sitting", Sitting(), on.outside_change: @letter = dice.letter())
var letter = dice.letter()
pub var last_answer: Answer? = none

pub live progress = @saved.value
pub live known = Estimate(@progress.answers)
live probe = choosing.next_probe(@known)

// What's on the paper now.
pub live question: Question? = if feed_paper.running or @progress.is_finished() {
  none
} else {
  Question { probe: @probe, letter: @letter }
}

pub fn name_letter(named: Letter) {
  asked = @question else return
  answer = asked.answer(named)
  @saved.change(it => it.record(answer))
  @last_answer = answer
  feed_paper()
}

action feed_paper() {
  restart if running

  @letter = dice.letter()
  await sleep(feed_time)
}
