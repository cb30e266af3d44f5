#!/usr/bin/env python3
"""A pinch lands on the cell that's drawn under the pointer, in a browser that's really zoomed.

A page test's window is always a whole number of pixels wide, and a zoomed one often isn't. So this
drives Chromium itself, over its DevTools pipe. Nor has a page test a middle button, so that's
tried here too.
"""
import contextlib
import functools
import http.server
import json
import math
import os
import random
import shutil
import subprocess
import tempfile
import threading
import time

CHROMIUM = shutil.which("chromium") or shutil.which("google-chrome")
COLUMNS, ROWS, CELL_SIZE = 54, 38, 12
ON_THE_EARS = [(19, 7), (21, 7), (21, 9), (19, 9), (20, 8)]


class Tab:
    def __init__(self, chromium, address, zoom):
        self.chromium, self.session, self.calls, self.unread = chromium, {}, 0, b""
        self.zoom, self.target = zoom, self.call("Target.createTarget", url="about:blank")["targetId"]
        self.session = self.call("Target.attachToTarget", targetId=self.target, flatten=True)
        self.call("Page.navigate", url=address)
        self.wait_until("document.querySelector('#stage[width]') != null")

    def send(self, method, **params):
        self.calls += 1
        message = {"id": self.calls, "method": method, "params": params, **self.session}
        self.chromium.stdin.write(json.dumps(message).encode() + b"\0")

    def call(self, method, **params):
        self.send(method, **params)
        while True:
            while b"\0" not in self.unread:
                more = self.chromium.stdout.read(65536)
                assert more, "Chromium has gone"
                self.unread += more
            text, self.unread = self.unread.split(b"\0", 1)
            reply = json.loads(text)
            if reply.get("id") == self.calls:
                assert "result" in reply, reply
                return reply["result"]

    def ask(self, script):
        reply = self.call("Runtime.evaluate", expression=script, awaitPromise=True, returnByValue=True)
        assert "exceptionDetails" not in reply, reply
        return reply["result"].get("value")

    def wait_until(self, condition):
        deadline = time.monotonic() + 60
        while not self.ask(condition):
            assert time.monotonic() < deadline, f"it never came true that {condition}"
            time.sleep(0.05)

    def wait_for_picture(self):
        self.ask("(async () => { for (let n = 0; n < 3; n++) await new Promise(requestAnimationFrame) })()")

    def resize(self, width, height):
        window = self.call("Browser.getWindowForTarget", targetId=self.target)["windowId"]
        self.call("Browser.setWindowBounds", windowId=window, bounds={"width": width, "height": height})

        # On a scaled display, the window may come out a pixel or two larger.
        self.wait_until(f"Math.abs(innerWidth * {self.zoom} - {width}) < 5")
        self.wait_for_picture()

    # Each reply takes a frame, so these wait for only the last.
    def click(self, x, y, button):
        self.send("Input.dispatchMouseEvent", type="mousePressed", x=x, y=y, button=button, clickCount=1)
        self.call("Input.dispatchMouseEvent", type="mouseReleased", x=x, y=y, button=button, clickCount=1)

    def type(self, keys):
        for key in keys[:-1]:
            self.send("Input.dispatchKeyEvent", type="keyDown", key=key)
        self.call("Input.dispatchKeyEvent", type="keyDown", key=keys[-1])


@contextlib.contextmanager
def open_game(address, display_scale, zoom):
    with tempfile.TemporaryDirectory(ignore_cleanup_errors=True) as profile:
        os.mkdir(f"{profile}/Default")
        with open(f"{profile}/Default/Preferences", "w") as preferences:
            json.dump({"partition": {"default_zoom_level": {"x": math.log(zoom, 1.2)}}}, preferences)

        # Chromium reads its orders from file 3, and answers on file 4.
        command = ["sh", "-c", 'exec "$@" 3<&0 4>&1 </dev/null >/dev/null 2>&1', "sh"]
        command += [CHROMIUM, "--headless", "--disable-gpu", "--remote-debugging-pipe"]
        command += [f"--user-data-dir={profile}", f"--force-device-scale-factor={display_scale}"]
        if os.environ.get("STET_NO_BROWSER_SANDBOX") == "1":
            command.append("--no-sandbox")
        with subprocess.Popen(command, stdin=subprocess.PIPE, stdout=subprocess.PIPE, bufsize=0) as chromium:
            try:
                tab = Tab(chromium, address, zoom)
                assert math.isclose(tab.ask("devicePixelRatio"), display_scale * zoom, rel_tol=1e-5)
                yield tab
            finally:
                chromium.terminate()


def pixel_of(column, row):
    """A script for the canvas's own pixel there. It goes by the pen, and not by the page's sums."""
    place = json.dumps({"x": column * CELL_SIZE, "y": row * CELL_SIZE})
    return f"stage.getContext('2d').getTransform().transformPoint({place})"


def click_at(tab, column, row, button="left"):
    tab.click(*tab.ask(f"""{{
        const pixel = {pixel_of(column, row)}, box = stage.getBoundingClientRect();
        [box.x + pixel.x * box.width / stage.width, box.y + pixel.y * box.height / stage.height]
    }}"""), button)


def is_white(tab, column, row):
    return tab.ask(f"""{{
        const pixel = {pixel_of(column, row)};
        stage.getContext('2d').getImageData(pixel.x, pixel.y, 1, 1).data.every(level => level > 245)
    }}""")


def pinches(tab):
    cells = tab.ask("JSON.parse(localStorage.world ?? 'null')?.dig.pinches ?? []")
    return [(cell % COLUMNS, cell // COLUMNS) for cell in cells]


def expect(seen, wanted, where):
    assert seen == wanted, f"{where}: wanted {wanted}, but saw {seen}"


def five_clicks_wake_the_ears(address, display_scale, zoom, window, scene_width):
    where = f"{window} at {display_scale} by {zoom}"
    with open_game(address, display_scale, zoom) as tab:
        tab.resize(*window)
        expect(round(tab.ask("stage.getBoundingClientRect().width"), 4), scene_width, where)
        for column, row in ON_THE_EARS:
            click_at(tab, column + 0.5, row + 0.5)
        expect(pinches(tab), ON_THE_EARS, where)

        # The white ring is two and a half cells from the last click, on every side.
        tab.wait_for_picture()
        ring = [(18, 8.5), (23, 8.5), (20.5, 6), (20.5, 11)]
        expect([is_white(tab, *place) for place in ring], [True] * 4, where)

        tab.type("cs")
        shown = "document.querySelectorAll('#hour, #part-ears .size, #part-wings :is(.size, small)')"
        expect(tab.ask(f"[...{shown}].map(it => it.textContent)"), ["Evening 2", "160%", "100%", "frozen"], where)


def only_the_left_button_salts(address):
    with open_game(address, 1, 1) as tab:
        tab.resize(1400, 900)
        tab.type("cs")
        for column, row in ON_THE_EARS:
            click_at(tab, column + 0.5, row + 0.5)
        tab.type("cs")
        shown = "document.querySelectorAll('#hour, #salt-left')"
        for button, left in [("middle", "16 pinches"), ("right", "16 pinches"), ("left", "15 pinches")]:
            click_at(tab, 45.5, 20.5, button)
            expect(tab.ask(f"[...{shown}].map(it => it.textContent)"), ["Evening 3", left], f"the {button} button")


def every_click_salts_its_cell(address, display_scale, zoom):
    dice = random.Random(f"{display_scale} {zoom}")

    # The picture changes where the page is 960 wide, and 640 if it's upright, so try both sides of
    # those. Each width is far from the last, so that `resize` can tell when it has come.
    windows = []
    for step in [-1, 0, 1]:
        windows.append((round(960 * zoom) + step, round(740 * zoom) + 90))
        windows.append((round(640 * zoom) + step, round(900 * zoom) + 90))
        width = dice.choice([dice.uniform(660, 940), dice.uniform(980, 1300)])
        windows.append((round(width * zoom), round(dice.uniform(400, 900) * zoom) + 90))

    with open_game(address, display_scale, zoom) as tab:
        for window in windows:
            tab.resize(*window)

            # A click that's just inside a corner of a cell shows up the least drift, either way.
            cells = [(dice.randrange(8, COLUMNS), dice.randrange(8, ROWS)) for _ in range(4)]
            for (column, row), inset in zip(cells, [0.02, 0.98] * 2):
                click_at(tab, column + inset, row + inset)
            expect(pinches(tab), cells, f"{window} at {display_scale} by {zoom}")
            tab.type("u" * len(cells))


class QuietHandler(http.server.SimpleHTTPRequestHandler):
    def log_message(self, *_):
        pass


def main():
    if not CHROMIUM:
        with open(os.environ["SKIP_FILE"], "w") as reason:
            reason.write("Chromium isn't on the PATH")
        return

    handler = functools.partial(QuietHandler, directory=os.environ["SITE"])
    server = http.server.ThreadingHTTPServer(("127.0.0.1", 0), handler)
    threading.Thread(target=server.serve_forever, daemon=True).start()
    address = f"http://127.0.0.1:{server.server_port}/"

    five_clicks_wake_the_ears(address, 1.5, 1.1, (1056, 900), scene_width=639.9999)
    five_clicks_wake_the_ears(address, 1, 2, (1919, 1400), scene_width=639.5)
    only_the_left_button_salts(address)
    for display_scale, zoom in [(1, 1), (1, 0.9), (1, 2), (1.25, 1.25), (1.5, 1.1), (2, 1.33)]:
        every_click_salts_its_cell(address, display_scale, zoom)


if __name__ == "__main__":
    main()
