// Whoever is being asked for a letter, be it the player or a friend.
import ./confirming
import ./drawer
import ./friend
import ./letters { Choices, Letter }
import ./player
import ./screen

pub live is_on = player.stage is :warming_up | :naming or friend.is_reading
pub live needs_room = @is_on and not screen.has_room()
pub live needs_zooming_out = @is_on and screen.is_magnified()

// The letters that have keys. A friend gets all ten, whatever the player has.
pub live choices: Choices = friend.asked?.question.choices else player.choices

// Whether a question or the drawer is in front of the page.
pub fn is_covered() -> Bool { confirming.is_open() or drawer.is_out() }

pub fn name_letter(named: Letter) {
  if screen.is_zoomed_too_far() or screen.is_magnified() { return }
  if not screen.has_room() or is_covered() { return }
  if friend.is_reading { friend.name_letter(named) } else { player.name_letter(named) }
}
