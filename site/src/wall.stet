// The poster, pinned up at its true size.
import browser
import page
import widgets/toasts
import ./asking
import ./confirming
import ./friend
import ./keys { Keys }
import ./poster { Piece }
import ./press
import ./printing
import ./rivals { Rival }
import ./room
import ./screen

// The poster comes off the typewriter in this many strips.
const strips = 24

pub view PinnedPoster(title: Text, rival: Rival?) {
  var strips_left = strips
  live remark = rival?.remark_on_poster() else ""
  live in_view = asking.keep_in_view((friend.asked, friend.is_pausing), on.scroll: show_pointer())

  // This isn't left to CSS, since a test can't look at the page partway through a CSS animation.
  task roll_out {
    while @strips_left > 0 {
      await sleep(50ms)
      @strips_left -= 1
    }
  }

  task paint {
    restart on friend.shown_poster, friend.is_reading, rival, screen.pixel_ratio

    await next_draw()
    shown = friend.shown_poster
    canvas = document.element("canvas#poster")
    loaded = press.load(canvas, shown.width, poster.height, screen.pixel_ratio)
    printing.type_letters(loaded, shown)

    // A bright line beside the faintest letters would make them harder for the friend to see.
    if not friend.is_reading { printing.pencil_edge(loaded.pen, shown) }
    if rival is some(other) { printing.pencil_rival(loaded.pen, shown, other) }
    printing.write_words(loaded.pen, shown, title)
  }

  // Typing all the letters again would make each keystroke of a name lag.
  task retitle {
    restart on title

    await next_draw()
    pen = press.pen_of(document.element("canvas#poster"))
    printing.write_title(pen, friend.shown_poster, title)
  }

  <div class="wall">
    <div class="poster">
      <canvas
        id="poster"
        role="img"
        aria-label="{title}: a poster of letters that fade out along a curve{@remark}"
        style.width="{press.shown_length(friend.shown_poster.width, screen.pixel_ratio)}px"
        style.height="{press.shown_length(poster.height, screen.pixel_ratio)}px"
      ></canvas>
      // A friend's letter can't wait for the printing.
      if friend.asked is some(piece) {
        <Pointer piece={piece}/>
      } else if @strips_left > 0 {
        <div class="unprinted" style.height="{poster.height * @strips_left / strips}px"></div>
      }
    </div>
  </div>
  if friend.is_reading { <FriendKeys/> }
}

// A PNG keeps every pixel's color, where a JPEG would smear away the palest letters.
pub fn save_picture() {
  if await document.element("canvas#poster").blob("image/png") is some(picture) {
    Files.download(File([picture], "last-legible-carbon.png", type: "image/png"))
    toasts.show("It only holds on this screen, at this size. Anywhere else, it’s a souvenir.")
  } else {
    toasts.show("This browser couldn’t make the picture.", kind: :error)
  }
}

// Scrolls the letter and its arrow into the part of the window that the keys leave free.
fn show_pointer() {
  (some(letter), some(dock)) = (page.rect("#pointer"), page.rect(".dock")) else return
  wall = document.element(".wall")
  keys_height = if screen.layout == :sideways { 0.0 } else { dock.height }
  free_height = F64(screen.window_size.1) - keys_height
  with_arrow = letter.height + F64(room.arrow_height)
  wall.scroll_by(room.scroll_to_show(letter.x, letter.width, F64(wall.client_width)), 0)
  window.scroll_by(0, room.scroll_to_show(letter.y, with_arrow, free_height))
}

view Pointer(piece: Piece) {
  side = piece.question.probe.size.height

  <div
    id="pointer"
    class.waiting={friend.is_pausing}
    role="img"
    aria-label="{piece.question.probe.size.label}, carbon no. {piece.question.probe.sheet}"
    style.left="{piece.x}px"
    style.top="{piece.y}px"
    style.width="{side}px"
    style.height="{side}px"
  ></div>
}

view FriendKeys() {
  <section class="dock" aria-label="Name the letter">
    <span id="count">{friend.count}</span>
    // A click leaves the focus on the keys, so that it goes back there if the answer is no.
    <button class="ghost small" on.mousedown.prevent={} on.click={confirming.stop_friend()}>
      "Stop"
    </button>
    <Keys
      prompt="Which letter is above the red arrow?"
      choices={asking.choices}
      last_answer={friend.last_answer}
      on.name={asking.name_letter(value)}
    />
  </section>
}
