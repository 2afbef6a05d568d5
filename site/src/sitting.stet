// One player's answers. This is what the browser keeps between visits.
import json { Json }
import ./reading { Answer }

pub const usual_length = 40

pub type Sitting { pub readonly answers: List<Answer> = [] }
  claim @answers.size <= usual_length

pub Sitting is Json

pub fn Sitting.new() -> Sitting { Sitting {} }

pub fn Sitting.is_finished(self) -> Bool { @answers.size == usual_length }

// An answer can come too late, if another tab has just finished the sitting.
pub fn Sitting.record(edit self, answer: Answer) {
  claim @answers == if old @is_finished() { old @answers } else { old @answers + [answer] }

  if not @is_finished() { @answers.push(answer) }
}
