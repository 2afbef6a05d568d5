// The poster, pinned up at its true size.
import browser
import ./poster { Poster }
import ./press
import ./printing
import ./screen

pub view PinnedPoster(sheet: Poster, title: Text) {
  task paint {
    restart on sheet, title, screen.pixel_ratio

    await next_draw()
    canvas = document.element("canvas#poster")
    loaded = press.load(canvas, sheet.width, poster.height, screen.pixel_ratio) else return
    printing.print(loaded, sheet, title)
  }

  <div class="wall">
    <div class="poster">
      <canvas
        id="poster"
        role="img"
        aria-label="{title}: a poster of letters that fade out along a curve"
        style.width="{sheet.width}px"
        style.height="{poster.height}px"
      ></canvas>
    </div>
  </div>
}
