// The state of the player's own sitting. The player is whichever reader is open.
import random
import ./choosing
import ./dice
import ./drawer
import ./estimate { Estimate }
import ./letters { Choices, Letter }
import ./readers { Tag }
import ./reading { Answer, Probe, Question }
import ./sitting

// The paper is empty for this long between letters, so that a repeated letter is seen to be a new
// one, and a key that bounces doesn't answer twice.
pub const feed_time = 400ms

// The most telling letter is one that's barely there, which is no way to learn the keys. So these
// come first, and aren't scored.
pub const warm_up: List<Probe> = [
  Probe { size: :placard, sheet: 1 },
  Probe { size: :billboard, sheet: 8 },
  Probe { size: :pica, sheet: 3 },
]

pub type Stage = welcome | warming_up | naming | finished

// Everyone who has sat down in this tab, and how many letters of the warm-up they've named.
var seated = Map<Tag, Int>()

// The letter is drawn by this, so that it's one of the choices the moment that they change.
var seed = dice.seed()
pub var last_answer: Answer? = none

pub live sitting = drawer.open_reader.sitting
pub live choices: Choices = @sitting.choices
pub live warm_ups_done = @seated.get(drawer.open_tag) else 0
pub live known = Estimate(@sitting.answers)
pub live stage = find_stage()

// Someone who comes back to their answers goes on from where they were.
fn find_stage() -> Stage {
  if @sitting.is_finished() { return :finished }
  if not @sitting.answers.is_empty() { return :naming }
  if not @seated.has(drawer.open_tag) { return :welcome }
  if @warm_ups_done < warm_up.size { :warming_up } else { :naming }
}

live probe: Probe? = match @stage {
  :warming_up => warm_up[@warm_ups_done]
  :naming => choosing.next_probe(@known, @choices)
  :welcome | :finished => none
}

// What's on the paper now.
pub live question: Question? = if @probe is some(probe) and not feed_paper.running {
  ask(probe)
} else {
  none
}

fn ask(probe: Probe) -> Question {
  // The letter is one of those that the open reader picks from, and is scored as one of that many.
  claim @sitting.choices.letters().has(result.letter) and result.choices == @sitting.choices
  claim result.probe == probe

  var rng = random.new(@seed)
  Question.draw(probe, @choices, edit rng)
}

pub fn sit_down() {
  @seated[drawer.open_tag] = 0
  feed_paper()
}

pub fn name_letter(named: Letter) {
  asked = @question else return
  answer = asked.answer(named)
  if @stage == :warming_up { @seated[drawer.open_tag] += 1 } else { save_answer(answer) }
  @last_answer = answer
  feed_paper()
}

fn save_answer(answer: Answer) {
  // The warm-up is never scored.
  proved require @stage != :warming_up

  drawer.change_open(it => it.record(answer))
}

pub fn sharpen() {
  drawer.change_open(it => it.sharpen())
  @last_answer = none
  feed_paper()
}

pub fn back_to_poster() { drawer.change_open(it => it.cut_short()) }

pub fn offer(wanted: Choices) {
  // Turning the switch is never an answer.
  claim never uses sitting.Sitting.record

  drawer.change_open(it => it.offer(wanted))
}

pub fn sign(name: Text) { drawer.change_open(it => it.name = copy name) }

pub fn start_over() {
  _ = @seated.swap_remove(drawer.open_tag)
  drawer.change_open(it => it = it.restarted())
  @last_answer = none
}

// Each reader starts on clean paper, so that a key that was meant for the last one isn't theirs. So
// does each change of the choices, in whichever tab it was made.
task follow_reader {
  loop {
    before = (drawer.open_tag, @choices)
    await until (drawer.open_tag, @choices) != before
    @last_answer = none
    feed_paper()
  }
}

// An answer in another tab brings a new letter too.
task follow_answers {
  restart on @sitting.answers

  @seed = dice.seed()
}

action feed_paper() {
  restart if running

  @seed = dice.seed()
  await sleep(feed_time)
}
