// Who is in the drawer, and what they're called.
import unicode
import ./sitting { Sitting }

pub const most = 8
pub type Number = Int where 1 <= it <= most

// Says which reader is meant, even if their number has gone to someone else since.
pub data Tag { number: Number, id: Int }

pub data Reader { key number: Number, sitting: Sitting }

pub fn Reader.tag(self) -> Tag { Tag { number: @number, id: @sitting.id } }

pub type Readers { pub readonly all: List<Reader> }
  claim 1 <= @all.size <= 8
  // They're in order of number, and no two share one.
  claim every j, later in @all {
    every i in 0..j { @all[i].number < later.number }
  }

// `kept` has what's saved under each number, from 1 up.
pub fn Readers.new(kept: [Sitting]) -> Readers {
  require kept.size == most

  // Everyone who was saved is there, under their own number.
  claim every i, saved in kept {
    saved.is_vacant
      or any reader in result.all { reader.number == i + 1 and reader.sitting == saved }
  }

  // Nobody else is, except that an empty drawer gets an empty reader 1.
  claim every reader in result.all {
    if kept.all(saved => saved.is_vacant) {
      reader.number == 1 and reader.sitting.answers.is_empty() and reader.sitting.name == ""
    } else {
      kept[reader.number - 1] == reader.sitting and not reader.sitting.is_vacant
    }
  }

  var all = List<Reader>()
  for i, sitting in kept {
    if not sitting.is_vacant { all.push(Reader { number: i + 1, sitting }) }
  }

  if all.is_empty() { all.push(Reader { number: 1, sitting: Sitting() }) }
  Readers { all }
}

// The reader who was last opened, or the one with the lowest number if they've been removed.
pub fn Readers.open(self, last_opened: Number) -> Reader {
  claim @all.has(result)
  claim if @all.any(reader => reader.number == last_opened) {
    result.number == last_opened
  } else {
    every reader in @all { result.number <= reader.number }
  }

  @all.first_where(reader => reader.number == last_opened) else @all[0]
}

pub fn Readers.find(self, tag: Tag) -> Reader? { @all.first_where(reader => reader.tag() == tag) }

pub fn Readers.free_number(self) -> Number? {
  // A new reader never takes someone's place.
  claim every reader in @all { result != reader.number }

  // They get the lowest number that's free, and are only turned away if none is.
  claim every lower in 1..(if result is some(free) { Int(free) } else { 9 }) {
    any reader in @all { reader.number == lower }
  }

  for number in 1..=most {
    if not @all.any(reader => reader.number == number) { return number }
  }

  none
}

// What the page calls a reader, everywhere but in the poster's title.
pub fn Readers.label(self, reader: Reader) -> Text {
  if @needs_number(reader) { reader.numbered_name() } else { reader.plain_name() }
}

// No two readers are shown under the same name.
pub proof fn labels_differ(everyone: Readers, one: Reader, other: Reader) {
  require everyone.all.has(one) and everyone.all.has(other) and one.number != other.number

  claim everyone.label(one) != everyone.label(other)
}

// Whether someone else has this reader's name, or is shown under it. Each step of the recursion
// goes to a shorter name.
fn Readers.needs_number(self, reader: Reader) -> Bool {
  // A proof can't look inside a recursion, so this says what it needs.
  claim result or every other in @all {
    shown = if @needs_number(other) { other.numbered_name() } else { other.plain_name() }
    other.number == reader.number or shown != reader.plain_name()
  }

  name = reader.plain_name()
  @all.any(other => {
    other.number != reader.number
      and (other.plain_name() == name or (other.numbered_name() == name and @needs_number(other)))
  })
}

// Names that differ only in their spaces, or in how an accent is encoded, come out the same.
fn Reader.plain_name(self) -> Text {
  if @sitting.name.is_blank() { return "Reader {@number}" }
  unicode.nfc(unicode.words(@sitting.name).join(" "))
}

fn Reader.numbered_name(self) -> Text { "{@plain_name()} ({@number})" }

// Changes what's saved under a number, but only if it's still this reader's.
pub fn change_own(edit saved: Sitting, tag: Tag, make_change: pure fn(edit Sitting)) {
  claim if old saved.is_vacant or old saved.id != tag.id { saved == old saved }

  if not saved.is_vacant and saved.id == tag.id { make_change(edit saved) }
}

// Saves a new reader under a number, but never in place of another.
pub fn fill(edit saved: Sitting, newcomer: Sitting) {
  claim saved == if old saved.is_vacant { newcomer } else { old saved }

  if saved.is_vacant { saved = newcomer }
}
