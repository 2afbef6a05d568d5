// The questions that are asked before any answers are thrown away, or a reader is added.
import widgets/dialog
import ./comparing
import ./drawer
import ./friend
import ./naming
import ./player
import ./readers { Reader, Tag }

pub fn is_open() -> Bool {
  start_over.running
    or stop_friend.running
    or sharpen.running
    or compare.running
    or open_reader.running
    or add_reader.running
    or keep_friend.running
    or remove_reader.running
}

pub action start_over() {
  skip if running

  detail = "Your answers, and any poster made from them, will be thrown away."
  if await ask("Start over?", detail) { player.start_over() }
}

const friends_loss = "Your friend’s answers will be thrown away."

pub action stop_friend() {
  skip if running

  if not friend.has_answers() or await ask("Stop this try?", friends_loss) { friend.stop() }
}

pub action sharpen() {
  skip if running

  if not friend.has_answers() or await ask("Sharpen it?", friends_loss) { player.sharpen() }
}

pub action compare(other: Tag) {
  skip if running

  if not friend.has_answers() or await ask("Compare them?", friends_loss) { comparing.begin(other) }
}

pub action open_reader(tag: Tag) {
  skip if running

  is_safe = drawer.is_open(tag) or not friend.has_answers()
  if is_safe or await ask("Open another reader?", friends_loss) { drawer.open(tag) }
}

// The try goes on until the reader is really added.
pub action add_reader() {
  skip if running

  if friend.has_answers() and not await ask("Add a reader?", friends_loss) { return }
  if await naming.ask("New reader") is some(name) { drawer.add(name) }
}

// The answers are taken first, since another tab may end the try while the name is typed.
pub action keep_friend() {
  skip if running

  answers = friend.finished_try?.answers() else return
  if await naming.ask("Keep as a reader") is some(name) { drawer.keep_friend(name, answers) }
}

pub action remove_reader(reader: Reader) {
  skip if running

  title = "Remove {drawer.everyone.label(reader)}?"
  own_loss = "Their answers, and any poster made from them, will be thrown away."
  is_being_tried = drawer.is_open(reader.tag()) and friend.has_answers()
  detail = if is_being_tried { "{own_loss} So will your friend’s answers." } else { own_loss }
  if await dialog.confirm(title, detail: detail, accept: "Remove", is_destructive: true) {
    drawer.remove(reader.tag())
  }
}

fn ask(title: Str, detail: Str) -> Bool {
  await dialog.confirm(title, detail: detail, accept: "Throw them away", is_destructive: true)
}

// Another tab can end a friend's try, and then there's nothing left to ask about.
task withdraw {
  run while not friend.has_answers()

  stop_friend.stop()
  sharpen.stop()
  compare.stop()
  open_reader.stop()
  if not naming.is_asking() { add_reader.stop() }
}

// A yes would be taken to be about whoever another tab has just opened.
task follow_reader {
  restart on drawer.open_tag

  start_over.stop()
}
