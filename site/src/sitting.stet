// One player's answers. This is what the browser keeps between visits.
import json { Json }
import ./letters { Choices }
import ./reading { Answer }

pub const usual_length = 40
pub const extra_length = 10
const longest = 100

pub type Sitting {
  pub readonly answers: List<Answer> = [],
  pub readonly length: Int = usual_length,
  pub name: Text = "",
  // A reader's number is used again once they're removed. This tells them from whoever gets it
  // next.
  pub readonly id: Int = 0,
  // This is what's saved under a number that nobody has.
  pub readonly is_vacant: Bool = false,
  // What the next letter is picked from. Each answer so far has its own.
  pub readonly choices: Choices = :ten,
}
  claim usual_length <= @length <= longest and @answers.size <= @length
  claim every method except [record] { @answers == old @answers }
  claim every method except [offer] { @choices == old @choices }
  claim every method { @id == old @id and @is_vacant == old @is_vacant }

pub Sitting is Json

pub fn Sitting.new() -> Sitting {
  claim result.answers.is_empty() and result.length == 40 and result.choices == :ten

  Sitting {}
}

pub fn Sitting.vacant() -> Sitting {
  claim result.is_vacant and result.answers.is_empty() and result.name == ""

  Sitting { is_vacant: true }
}

// A new reader's sitting. It has answers already if they're a friend who was kept.
pub fn Sitting.begin(id: Int, name: Str, answers: [Answer]) -> Sitting {
  require answers.size < usual_length

  claim result.id == id and result.name == name and not result.is_vacant
  claim result.answers == answers and result.length == 40 and result.choices == :ten

  Sitting { answers, name, id }
}

pub fn Sitting.restarted(self) -> Sitting {
  claim result.id == @id and result.name == @name and result.is_vacant == @is_vacant
  claim result.answers.is_empty() and result.length == 40 and result.choices == @choices

  Sitting { ..self, answers: [], length: usual_length }
}

pub fn Sitting.is_finished(self) -> Bool { @answers.size == @length }

// An answer can come too late, if another tab has just finished the sitting or changed the choices.
pub fn Sitting.record(edit self, answer: Answer) {
  spec is_late = old @answers.size == old @length or answer.choices != old @choices
  claim @answers == if is_late { old @answers } else { old @answers + [answer] }

  claim @length == old @length

  if not @is_finished() and answer.choices == @choices { @answers.push(answer) }
}

pub fn Sitting.offer(edit self, choices: Choices) {
  claim @choices == choices
  claim @answers == old @answers and @length == old @length and @name == old @name

  @choices = choices
}

pub fn Sitting.can_sharpen(self) -> Bool { @is_finished() and @length + extra_length <= longest }

// Asks for a few more letters, to narrow the estimate. Asking twice at once adds them only once.
pub fn Sitting.sharpen(edit self) {
  claim @length
    == if old @answers.size == old @length and old @length <= 90 {
      old @length + 10
    } else {
      old @length
    }

  if @can_sharpen() { @length += extra_length }
}

pub fn Sitting.is_sharpening(self) -> Bool {
  claim result == (40 <= @answers.size < @length)

  @answers.size >= usual_length and not @is_finished()
}

// Drops the extra letters that are still to come. The first forty can't be dropped.
pub fn Sitting.cut_short(edit self) {
  claim @answers == old @answers and @name == old @name
  claim if @answers.size >= 40 { @is_finished() } else { @length == old @length }

  if @is_sharpening() { @length = @answers.size }
}
