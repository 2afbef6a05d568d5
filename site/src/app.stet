import ./desk { Desk }
import ./friend
import ./keys
import ./player
import ./result { Result }

view Page() {
  <main id="top" class="dark" on.keydown={hear_key(event)}>
    <header class="masthead"><h1>"The Last Legible Carbon"</h1></header>
    if player.progress.is_finished() { <Result/> } else { <Desk/> }
  </main>
}

fn hear_key(event: KeyEvent) {
  if player.progress.is_finished() and not friend.is_reading { return }
  letter = keys.letter_for(event) else return
  if friend.is_reading { friend.name_letter(letter) } else { player.name_letter(letter) }
}
