// Whoever is being asked for a letter, be it the player or a friend.
import ./confirming
import ./drawer
import ./friend
import ./letters { Choices, Letter }
import ./player
import ./screen

pub live is_on = player.stage is :warming_up | :naming or friend.is_reading

// The letters that have keys. A friend gets all ten, whatever the player has.
pub live choices: Choices = friend.asked?.question.choices else player.choices

// What the page asks for, in place of a screen that it can't show truly.
pub type Request = undo_pinch | zoom_in | make_room

pub live request = find_request()

// A pinch comes first, since it could leave any other request out of view. It and a small window
// only matter to a letter that's being asked for. But zooming out too far spoils the poster too,
// so that request covers every screen.
fn find_request() -> Request? {
  if @is_on and screen.is_pinched() { return :undo_pinch }
  if screen.is_zoomed_out_too_far() { return :zoom_in }
  if @is_on and not screen.has_room() { :make_room } else { none }
}

// Whether a question or the drawer is in front of the page.
fn is_covered() -> Bool { confirming.is_open() or drawer.is_out() }

pub fn name_letter(named: Letter) {
  // The claims in app.stet can see this call's checks, but not those of a live value.
  if not @is_on or find_request() is not none or is_covered() { return }
  if friend.is_reading { friend.name_letter(named) } else { player.name_letter(named) }
}

// Runs `on.scroll` for each new letter, and whenever that may have been moved out of view. Reaching
// a question or the drawer can do so too, so it also runs when one closes.
pub helper keep_in_view<T: Copy + Owned + Equal>(letter: T, on.scroll) {
  task follow {
    run while @is_on and not is_covered()
    restart on letter, screen.window_size, screen.pinch.scale

    await next_draw()
    on.scroll()
  }
}
