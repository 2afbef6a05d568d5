// The screen that asks for a change of window or zoom, before the page goes on.
import ./asking { Request }
import ./confirming
import ./desk { BackToPoster }
import ./friend
import ./screen

table wording(request: Request) -> Str {
  :undo_pinch => "Zoom back out, to see the letter at its true size."
  :zoom_in    => "Zoom in, to make room for the smallest letters."
  :make_room  => "Turn your phone upright or enlarge the window, to make room for the letters."
}

pub view Waiting(request: Request) {
  if request == :undo_pinch {
    // Any part of the window may be showing, so the request follows it, and keeps its usual size.
    <div
      class="pinched"
      style.left="{screen.pinch.x}px"
      style.top="{screen.pinch.y}px"
      style.scale="{1.0 / screen.pinch.scale}"
    >
      <RequestCard request={request}/>
    </div>
  } else {
    <RequestCard request={request}/>
  }
}

view RequestCard(request: Request) {
  <div class="request-card" class.enlarged={screen.is_zoomed_out_too_far()}>
    <p id="request" role="alert" on.mount={Window.scroll_into_view("request")}>
      {wording(request)}
    </p>
    <p>"You’ll go on from the same place."</p>
    if friend.is_reading {
      <button class="outlined" on.click={confirming.stop_friend()}>"Stop"</button>
    }
    <BackToPoster/>
  </div>
}
