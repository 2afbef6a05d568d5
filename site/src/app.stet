import icons { Icon }
import notices { Notices }
import widgets/dialog
import widgets/toasts
import ./asking
import ./confirming
import ./desk { Desk }
import ./drawer
import ./friend
import ./keys
import ./naming { NameDialog }
import ./player
import ./reading
import ./result { Result }
import ./roster { Roster }
import ./screen
import ./sitting
import ./slots
import ./tries
import ./unsaved_notice { UnsavedNotice }
import ./waiting { Waiting }
import ./welcome { Welcome }

// A reader's answers are never thrown away without asking.
claim before player.start_over() { dialog.confirm returned true }
claim before drawer.remove(_) { dialog.confirm returned true }

// Nor does stopping, comparing or sharpening throw away a friend's. A comparison stops the try.
claim before friend.stop() {
  dialog.confirm returned true or friend.has_answers() returned false
}

claim before player.sharpen() {
  dialog.confirm returned true or friend.has_answers() returned false
}

// Nor does opening or adding another reader.
claim before drawer.open(tag) {
  dialog.confirm returned true
    or friend.has_answers() returned false
    or drawer.is_open(tag) returned true
}

claim before drawer.add(_) {
  dialog.confirm returned true or friend.has_answers() returned false
}

// No answer is taken, by any tap or key, while the window is too small.
claim before player.name_letter(_) { screen.has_room() returned true }
claim before friend.name_letter(_) { screen.has_room() returned true }

// Nor is one taken while the page is zoomed out too far for its letters.
claim before player.name_letter(_) { screen.is_zoomed_out_too_far() returned false }
claim before friend.name_letter(_) { screen.is_zoomed_out_too_far() returned false }

// Nor while a pinch has magnified it.
claim before player.name_letter(_) { screen.is_pinched() returned false }
claim before friend.name_letter(_) { screen.is_pinched() returned false }

// Nor while a question is open.
claim before player.name_letter(_) { confirming.is_open() returned false }
claim before friend.name_letter(_) { confirming.is_open() returned false }

// Nor while the drawer is out.
claim before player.name_letter(_) { drawer.is_out() returned false }
claim before friend.name_letter(_) { drawer.is_out() returned false }

// A friend's answer has no way in but the one that those claims watch.
claim never uses tries.FriendsTry.name_letter except [friend.name_letter]

// Only naming a letter adds to the saved answers, and nothing else is saved but the readers.
claim never uses sitting.Sitting.record except [player.save_answer]
claim never uses player.save_answer except [player.name_letter]
claim never uses player.name_letter except [asking.name_letter]

claim before player.save_answer(given) {
  any reading.Question.answer returned made { made == given }
}

// A new reader has no answers, unless they're those of a friend's try, just as they were given.
claim before sitting.Sitting.begin(_, _, answers) {
  answers.is_empty() or any tries.FriendsTry.answers returned tried { tried == answers }
}

claim never uses Storage.set except [
  player.save_answer,
  player.sharpen,
  player.back_to_poster,
  player.offer,
  player.sign,
  player.start_over,
  drawer.open,
  drawer.add,
  drawer.keep_friend,
  drawer.remove,
]

// Only the open reader's sitting is changed, and only removing a reader frees their number.
claim before slots.change_own(tag, _) { drawer.is_open(tag) returned true }
claim never uses slots.vacate except [drawer.remove]
claim never uses slots.change except [slots.change_own, slots.vacate, slots.fill]
claim never uses sitting.Sitting.restarted except [player.start_over]

// Nothing but the switch changes a reader's choices.
claim never uses sitting.Sitting.offer except [player.offer]

view Page() {
  <main id="top" class="dark {screen.layout.name}" on.keydown={hear_key(event)}>
    <Masthead/>

    // Left to themselves, these float at the foot of the window, which is where the keys are.
    <Notices class="notices"/>
    <Notices status class="notices"/>
    if not drawer.is_out() { <UnsavedNotice/> }
    if not asking.is_on { <toasts.ToastList/> }
    if asking.request is some(request) {
      <Waiting request={request}/>
    } else {
      match player.stage {
        :welcome => <Welcome key={drawer.open_tag}/>
        :warming_up | :naming => <Desk key={drawer.open_tag}/>
        :finished => <Result key={drawer.open_tag}/>
      }
    }
    if drawer.is_out() { <Roster/> }
    <NameDialog/>
    <dialog.ConfirmDialog/>
  </main>
}

view Masthead() {
  <header class="masthead">
    if player.stage != :welcome { <h1>"The Last Legible Carbon"</h1> }
    // A click leaves the focus on the keys, so that it goes back there afterward.
    <button class="ghost small end" on.mousedown.prevent={} on.click={drawer.pull_out()}>
      <Icon name={icons.archive}/>
      "Readers"
    </button>
    if player.stage != :welcome {
      <button class="ghost small" on.mousedown.prevent={} on.click={confirming.start_over()}>
        <Icon name={icons.rotate_ccw}/>
        "Start over"
      </button>
    }
  </header>
  if drawer.everyone.all.size > 1 {
    <p id="open-reader">"Open: " <strong>{drawer.open_label}</strong></p>
  }
}

fn hear_key(event: KeyEvent) {
  if not asking.is_on { return }
  letter = keys.hear(event, asking.choices) else return
  asking.name_letter(letter)
}
