#!/usr/bin/env python3
"""Looks at what Chromium really puts on the screen. A page test can only read the canvas."""
import contextlib, fcntl, functools, http.server, json, os, random, shutil, subprocess, sys
import tempfile, threading, time

CHROMIUM = os.environ.get("CHROME_PATH") or os.environ.get("CHROME") or shutil.which("chromium")
SIZES = "billboard placard headline canon paragon primer pica agate".split()

# Whether the screenshot has this canvas's pixels, one for one, wherever its parent shows it.
SHOWS_CANVAS = """async (selector, screenshot) => {
  const canvas = document.querySelector(selector)
  if (!canvas || document.querySelector(".unprinted")) return false
  const picture = await createImageBitmap(
    new Blob([Uint8Array.from(atob(screenshot), c => c.charCodeAt(0))]))
  const screen = new OffscreenCanvas(picture.width, picture.height).getContext("2d")
  screen.drawImage(picture, 0, 0)

  const box = canvas.getBoundingClientRect(), parent = canvas.parentNode.getBoundingClientRect()
  const scaled = length => Math.round(length * devicePixelRatio)
  const left = scaled(Math.max(box.left, parent.left, 0)) + 2
  const top = scaled(Math.max(box.top, parent.top, 0)) + 2
  const width = scaled(Math.min(box.right, parent.right)) - 2 - left
  const height = scaled(Math.min(box.bottom, parent.bottom, innerHeight)) - 2 - top
  const read = (pen, x, y) => new Uint32Array(pen.getImageData(x, y, width, height).data.buffer)
  const painted = read(canvas.getContext("2d"), left - scaled(box.left), top - scaled(box.top))
  if (painted.every(pixel => pixel == painted[0])) return false

  // The browser may round the canvas's place either way.
  return [-1, 0, 1].some(across => [-1, 0, 1].some(down =>
    read(screen, left + across, top + down).every((pixel, i) => pixel == painted[i])))
}"""

ARROW_COLOR = """() => getComputedStyle(document.querySelector("#pointer"), "::after").backgroundColor"""

# The colors of every part of every picture.
PICTURE_COLORS = """() => [...document.querySelectorAll(`[role=img], [role=img] *, figure, figure *`)]
  .flatMap(part => [null, "::before", "::after"].map(pseudo => getComputedStyle(part, pseudo)))
  .map(style => [style.color, style.backgroundColor, style.borderColor])"""

# Whether there's a match, and all of them are wholly in the part of the page that a pinch leaves showing.
IS_SHOWING = """selector => {
  const {offsetLeft, offsetTop, width, height} = visualViewport
  const boxes = [...document.querySelectorAll(selector)].map(part => part.getBoundingClientRect())
  return boxes.length > 0 && boxes.every(box =>
    box.left >= offsetLeft - 1 && box.right <= offsetLeft + width + 1
      && box.top >= offsetTop - 1 && box.bottom <= offsetTop + height + 1)
}"""

# How high a line of the request is on the glass.
REQUEST_LINE = """() => {
  const words = document.createRange()
  words.selectNodeContents(document.querySelector("#request"))
  return words.getClientRects()[0].height * visualViewport.scale
}"""

# The middle of an element, from the corner of the part of the page that's showing.
MIDDLE = """selector => {
  const box = document.querySelector(selector).getBoundingClientRect()
  return [box.x + box.width / 2 - visualViewport.offsetLeft,
          box.y + box.height / 2 - visualViewport.offsetTop]
}"""

# Whether the page changes nothing for ten frames.
IS_AT_REST = """async () => {
  let changes = 0
  new MutationObserver(() => changes++).observe(document.body, {attributes: true, subtree: true})
  for (let frame = 0; frame < 10; frame++) await new Promise(requestAnimationFrame)
  return changes == 0
}"""


class Tab:
    """Chromium's one tab, which is driven through its debugging pipe."""

    def __init__(self, commands, replies, address):
        self.commands, self.replies, self.address = commands, replies, address
        self.session, self.unread, self.sent = {}, b"", 0
        self.target = self.call("Target.createTarget", url="about:blank")["targetId"]
        self.session = self.call("Target.attachToTarget", targetId=self.target, flatten=True)

    def call(self, method, **params):
        self.sent += 1
        command = {"id": self.sent, "method": method, "params": params, **self.session}
        self.commands.write(json.dumps(command).encode() + b"\0")
        self.commands.flush()
        while True:
            while b"\0" not in self.unread:
                self.unread += self.replies.read1() or sys.exit("Chromium has gone")
            text, self.unread = self.unread.split(b"\0", 1)
            reply = json.loads(text)
            if reply.get("id") == self.sent:
                return reply["result"] if "result" in reply else sys.exit(f"{method}: {reply}")

    def run(self, function, *arguments):
        reply = self.call("Runtime.evaluate", awaitPromise=True, returnByValue=True,
                          expression=f"({function})(...{json.dumps(arguments)})")
        return sys.exit(str(reply)) if "exceptionDetails" in reply else reply["result"].get("value")

    def screenshot(self):
        return self.call("Page.captureScreenshot")["data"]

    def resize(self, width, height):
        window = self.call("Browser.getWindowForTarget", targetId=self.target)["windowId"]
        self.call("Browser.setWindowBounds", windowId=window,
                  bounds={"width": width, "height": height})
        expect("the window changes", lambda: abs(self.run("() => outerHeight") - height) <= 2)

    def set_high_contrast(self, theme):
        """The theme is "light" or "dark", or None to turn it off."""
        features = {"forced-colors": "active", "prefers-color-scheme": theme} if theme else {}
        self.call("Emulation.setEmulatedMedia",
                  features=[{"name": name, "value": value} for name, value in features.items()])

    def become_phone(self, width, height):
        self.call("Emulation.setDeviceMetricsOverride", width=width, height=height,
                  deviceScaleFactor=2, mobile=True)
        self.call("Emulation.setTouchEmulationEnabled", enabled=True)

    def magnify(self, scale):
        self.call("Emulation.setPageScaleFactor", pageScaleFactor=scale)
        self.run("async () => { for (const _ of [1, 2, 3]) await new Promise(requestAnimationFrame) }")

    def touch(self, kind, *points):
        self.call("Input.dispatchTouchEvent", type=kind,
                  touchPoints=[{"id": i, "x": x, "y": y} for i, (x, y) in enumerate(points)])

    def type_c(self):
        for kind in ["keyDown", "keyUp"]:
            self.call("Input.dispatchKeyEvent", type=kind, key="c", code="KeyC")

    def count(self):
        return self.run("() => document.querySelector('#count')?.textContent")

    def wait_for(self, selector):
        expect(f"{selector} appears", lambda: self.run("s => !!document.querySelector(s)", selector))

    def return_with(self, count):
        """Opens the page as someone who has already named this many letters."""
        answers = [
            {"probe": {"size": size, "sheet": sheet}, "shown": "k", "named": named}
            for size in SIZES for sheet, named in [(6, "k")] * 3 + [(7, "r")] * 2
        ]
        self.call("Page.navigate", url=self.address + "/icon.svg")
        self.run("text => localStorage.sitting = text", json.dumps({"answers": answers[:count]}))
        self.call("Page.navigate", url=self.address)
        self.wait_for("main")

    def let_a_friend_try(self):
        self.run("() => document.querySelector('.actions .brass').click()")
        self.wait_for("#pointer")


class QuietHandler(http.server.SimpleHTTPRequestHandler):
    def log_message(self, *_):
        pass


@contextlib.contextmanager
def open_tab(pixel_ratio):
    handler = functools.partial(QuietHandler, directory=os.environ["SITE"])
    server = http.server.ThreadingHTTPServer(("127.0.0.1", 0), handler)
    threading.Thread(target=server.serve_forever, daemon=True).start()
    (its_commands, commands), (replies, its_replies) = os.pipe(), os.pipe()

    def connect():  # Chromium looks for the pipe at 3 and 4.
        ends = [fcntl.fcntl(end, fcntl.F_DUPFD, 10) for end in (its_commands, its_replies)]
        os.dup2(ends[0], 3), os.dup2(ends[1], 4)

    with tempfile.TemporaryDirectory(ignore_cleanup_errors=True) as profile:
        flags = ["--headless", "--remote-debugging-pipe", "--force-color-profile=srgb",
                 f"--user-data-dir={profile}", f"--force-device-scale-factor={pixel_ratio}"]
        if os.environ.get("STET_NO_BROWSER_SANDBOX") == "1":  # As for the page tests.
            flags.append("--no-sandbox")
        browser = subprocess.Popen([CHROMIUM, *flags], preexec_fn=connect, close_fds=False,
                                   stdout=subprocess.DEVNULL, stderr=subprocess.DEVNULL)
        os.close(its_commands), os.close(its_replies)
        try:
            address = f"http://127.0.0.1:{server.server_port}"
            yield Tab(open(commands, "wb"), open(replies, "rb"), address)
        finally:
            browser.terminate()
            browser.wait()
            server.shutdown()


def expect(what, is_so):
    """The page paints in real time, so this keeps looking for a while."""
    deadline = time.monotonic() + 30
    while not is_so():
        if time.monotonic() > deadline:
            sys.exit(f"failed: {what}")
        time.sleep(0.1)


def letters_reach_the_screen_whole(pixel_ratio):
    with open_tab(pixel_ratio) as tab:
        for answered, canvas in [(1, "#sheet"), (40, "#poster")]:
            tab.return_with(answered)
            for width, height in [(1200, 900), (1003, 690), (801, 761)]:
                tab.resize(width, height)
                tab.wait_for(canvas)  # The first window may have been too small for it.
                tab.run("s => document.querySelector(s).scrollIntoView({block: 'center'})", canvas)
                expect(f"{canvas} is shown pixel for pixel, at {pixel_ratio} in {width} by {height}",
                       lambda: tab.run(SHOWS_CANVAS, canvas, tab.screenshot()))


def the_arrow_is_red_in_high_contrast():
    with open_tab(1) as tab:
        tab.set_high_contrast("light")
        tab.return_with(40)
        tab.let_a_friend_try()
        expect("the friend's arrow is red", lambda: tab.run(ARROW_COLOR) == "rgb(194, 59, 42)")


def pictures_keep_their_colors_in_high_contrast():
    def compare(screen):
        tab.set_high_contrast(None)
        usual = tab.run(PICTURE_COLORS)
        for theme in ["light", "dark"]:
            tab.set_high_contrast(theme)
            expect(f"the pictures on {screen} keep their colors in the {theme} theme",
                   lambda: usual and tab.run(PICTURE_COLORS) == usual)

    with open_tab(1) as tab:
        for answered, screen in [(0, "the first screen"), (20, "the desk"), (40, "the result")]:
            tab.return_with(answered)
            compare(screen)
        tab.let_a_friend_try()
        compare("a friend's screen")


def any_pinch_past_a_twentieth_brings_a_request_and_no_answer(width, height, has_friend):
    rng = random.Random(width + has_friend)
    asked = "#pointer, .key, .space-bar" if has_friend else "#crop, .key, .space-bar"
    with open_tab(1) as tab:
        tab.become_phone(width, height)
        tab.return_with(40 if has_friend else 17)
        if has_friend:
            tab.let_a_friend_try()
        for scale in [1.06, 2, rng.uniform(1.1, 2), rng.uniform(2, 5)]:
            where = f"at {scale:.2f} in {width} by {height}"
            before = tab.count()
            tab.magnify(scale)
            for _ in range(3):
                expect(f"the request can be read, {where}", lambda:
                       tab.run(IS_SHOWING, ".request-card > *") and tab.run(REQUEST_LINE) >= 16)
                tab.type_c()
                tab.call("Input.synthesizeScrollGesture", x=width / scale / 2, y=height / scale / 2,
                         xDistance=rng.randint(-200, 200), yDistance=rng.randint(-200, 200),
                         speed=4000, gestureSourceType="mouse")
            tab.magnify(1)
            expect(f"the same letter is back in view, {where}",
                   lambda: tab.count() == before and tab.run(IS_SHOWING, asked))
        tab.magnify(1.05)
        tab.type_c()
        expect("a slighter pinch takes an answer", lambda: tab.count() not in [None, before])


def the_page_comes_to_rest_after_any_pinch():
    rng = random.Random(1)
    with open_tab(1) as tab:
        tab.call("Emulation.setDeviceMetricsOverride", width=844, height=260,
                 deviceScaleFactor=1, mobile=False)
        tab.call("Emulation.setTouchEmulationEnabled", enabled=True)
        tab.return_with(17)
        for _ in range(30):
            stride = rng.uniform(3, 9)
            tab.touch("touchStart", (145, 200), (245, 200))
            for step in range(1, 9):
                tab.touch("touchMove", (145 - stride * step, 200), (245, 200))
            expect(f"the page comes to rest, after strides of {stride:.2f}",
                   lambda: tab.run(IS_AT_REST))
            tab.touch("touchEnd")
            tab.magnify(1)


def the_way_back_to_the_poster_can_be_clicked_during_a_pinch():
    with open_tab(1) as tab:
        tab.become_phone(390, 664)
        tab.return_with(40)
        tab.run("() => document.querySelector('.actions > .outlined').click()")  # Sharpen it.
        tab.wait_for("#count")
        tab.magnify(2)
        tab.wait_for(".pinched button")
        x, y = tab.run(MIDDLE, ".pinched button")
        tab.call("Input.synthesizeTapGesture", x=x, y=y, gestureSourceType="mouse")
        tab.wait_for("#poster")


if not CHROMIUM:
    with open(os.environ["SKIP_FILE"], "w") as reason:
        reason.write("Chromium wasn't found")
    sys.exit()

# A plain screen, one zoomed out to 67%, a laptop at 125% that's zoomed to 90%, and a common phone.
for ratio in [1, 2 / 3, 1.125, 2.625]:
    letters_reach_the_screen_whole(ratio)

for window in [(390, 664), (667, 331)]:
    for has_friend in [False, True]:
        any_pinch_past_a_twentieth_brings_a_request_and_no_answer(*window, has_friend)

the_page_comes_to_rest_after_any_pinch()
the_way_back_to_the_poster_can_be_clicked_during_a_pinch()
pictures_keep_their_colors_in_high_contrast()
the_arrow_is_red_in_high_contrast()
