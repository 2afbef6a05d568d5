// The state of the player's own sitting.
import storage
import ./choosing
import ./dice
import ./estimate { Estimate }
import ./letters { Letter }
import ./reading { Answer, Probe, Question }
import ./sitting { Sitting }

// The paper is empty for this long between letters, so that a repeated letter is seen to be a new
// one, and a key that bounces doesn't answer twice.
pub const feed_time = 400ms

// The most telling letter is one that's barely there, which is no way to learn the keys. So these
// come first, and aren't scored.
pub const warm_up: List<Probe> = [
  Probe { size: :placard, sheet: 1 },
  Probe { size: :billboard, sheet: 8 },
  Probe { size: :pica, sheet: 3 },
]

pub type Stage = welcome | warming_up | naming | finished

live saved = storage.slot("sitting", Sitting(), on.outside_change: @letter = dice.letter())
var is_seated = false
pub var warm_ups_done = 0
var letter = dice.letter()
pub var last_answer: Answer? = none

pub live progress = @saved.value
pub live is_unsaved = @saved.has_failed
pub live known = Estimate(@progress.answers)
pub live stage = find_stage()

// Someone who comes back to their answers goes on from where they were.
fn find_stage() -> Stage {
  if @progress.is_finished() { return :finished }
  if not @progress.answers.is_empty() { return :naming }
  if not @is_seated { return :welcome }
  if @warm_ups_done < warm_up.size { :warming_up } else { :naming }
}

live probe: Probe? = match @stage {
  :warming_up => warm_up[@warm_ups_done]
  :naming => choosing.next_probe(@known)
  :welcome | :finished => none
}

// What's on the paper now.
pub live question: Question? = if @probe is some(probe) and not feed_paper.running {
  Question { probe, letter: @letter }
} else {
  none
}

pub fn sit_down() {
  @is_seated = true
  feed_paper()
}

pub fn name_letter(named: Letter) {
  asked = @question else return
  answer = asked.answer(named)
  if @stage == :warming_up { @warm_ups_done += 1 } else { save_answer(answer) }
  @last_answer = answer
  feed_paper()
}

fn save_answer(answer: Answer) {
  // The warm-up is never scored.
  proved require @stage != :warming_up

  @saved.change(it => it.record(answer))
}

pub fn read_more() {
  @saved.change(it => it.extend())
  @last_answer = none
  feed_paper()
}

pub fn back_to_poster() { @saved.change(it => it.cut_short()) }

pub fn sign(name: Text) { @saved.change(it => it.name = copy name) }

pub fn start_over() {
  @saved.set(Sitting())
  @is_seated = false
  @warm_ups_done = 0
  @last_answer = none
}

action feed_paper() {
  restart if running

  @letter = dice.letter()
  await sleep(feed_time)
}
