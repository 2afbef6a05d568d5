import ./desk { Desk }
import ./keys
import ./player
import ./result { Result }

view Page() {
  <main class="dark" on.keydown={hear_key(event)}>
    <header class="masthead"><h1>"The Last Legible Carbon"</h1></header>
    if player.progress.is_finished() { <Result/> } else { <Desk/> }
  </main>
}

fn hear_key(event: KeyEvent) {
  if player.progress.is_finished() { return }
  if keys.letter_for(event) is some(letter) { player.name_letter(letter) }
}
