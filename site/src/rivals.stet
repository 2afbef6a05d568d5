// Whoever's curve is drawn in green beside the player's: a friend who has finished a try, or
// another reader. They're judged as they're made, so the views needn't know how.
import ./estimate { Edge, Estimate }
import ./judging { Winner }
import ./sizes { TypeSize }
import ./tries { Attempt, FriendsTry }

pub type Kind = friend(FriendsTry) | reader

// The lists have an item for each size.
pub type Rival {
  pub readonly kind: Kind,
  pub readonly label: Text,
  pub readonly edges: List<Edge?>,
  pub readonly winners: List<Winner>,
}

pub fn Rival.reader(player: Estimate, label: Str, known: Estimate) -> Rival {
  Rival {
    kind: :reader,
    label,
    edges: TypeSize.all.map(size => some(known.edge(size))),
    winners: TypeSize.all.map(size => judging.against_reader(player, known, size)),
  }
}

pub fn Rival.friend(player: Estimate, friends_try: FriendsTry) -> Rival {
  Rival {
    kind: :friend(friends_try),
    label: "Friend",
    edges: friends_edges(friends_try),
    winners: judging.against_friend(player, friends_try.answers()),
  }
}

// Where a friend named no letter there's no edge, since it would come from the starting guess and
// the other sizes.
fn friends_edges(friends_try: FriendsTry) -> List<Edge?> {
  claim result.size == TypeSize.all.size
  claim every size: TypeSize {
    has_named = any attempt in friends_try.attempts {
      attempt.piece.question.probe.size == size and attempt.named == attempt.piece.question.letter
    }

    result[Int(size)] == if has_named { some(friends_try.known().edge(size)) } else { none }
  }

  known = friends_try.known()
  TypeSize.all.map(size => {
    if has_right(friends_try.attempts, size) { some(known.edge(size)) } else { none }
  })
}

fn has_right(attempts: [Attempt], size: TypeSize) -> Bool {
  attempts.any(attempt => attempt.piece.question.probe.size == size and attempt.answer().is_right())
}

pub fn Rival.has_curve(self) -> Bool { @edges.any(edge => edge is not none) }

// The poster's own letters that they named. A reader was asked none of those.
pub fn Rival.attempts(self) -> List<Attempt> {
  if @kind is :friend(friends_try) { friends_try.attempts } else { [] }
}

pub fn Rival.name_on_poster(self) -> Text {
  if @kind is :friend(_) { "a friend" } else { @label }
}

// What a screen reader is told of them, after the poster's own description.
pub fn Rival.remark_on_poster(self) -> Text {
  if @kind is :friend(_) { "" } else { ", with {@label}’s dashed beside it" }
}
