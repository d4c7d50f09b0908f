"""Drives the built site in Chromium, for what a page test can't set or see, such as forced colors and pixels."""
import contextlib
import functools
import http.server
import json
import os
import shutil
import subprocess
import tempfile
import threading

# The game's clock goes by the frames' times, so it stands still unless `play_for` is called.
STILL_CLOCK = """{
  const next_frame = requestAnimationFrame;
  let now = 0;
  window.requestAnimationFrame = draw => next_frame(() => draw(now));
  window.play_for = async ms => {
    for (const end = now + ms; now < end; now = Math.min(now + 100, end)) await new Promise(next_frame);
    await new Promise(next_frame);
  };
}"""

# For each box of a picture, this gives the red, green, blue and opacity of its pixels, row by row.
READ_PIXELS = """window.read_pixels = async (png, boxes) => {
  const image = await createImageBitmap(new Blob([Uint8Array.from(atob(png), c => c.charCodeAt(0))]));
  const canvas = new OffscreenCanvas(image.width, image.height).getContext("2d", {willReadFrequently: true});
  canvas.drawImage(image, 0, 0);
  return boxes.map(box => canvas.getImageData(box.x, box.y, box.width, box.height).data);
}"""


class Tab:
    def __init__(self, commands, replies):
        self.commands, self.replies, self.session, self.unread = commands, replies, {}, b""
        target = self.send("Target.createTarget", url="about:blank")
        self.session = self.send("Target.attachToTarget", flatten=True, **target)

    def send(self, method, **params):
        self.commands.write(json.dumps({"id": 1, "method": method, "params": params, **self.session}).encode() + b"\0")
        self.commands.flush()
        reply = self.wait_for(lambda message: "id" in message)
        assert "result" in reply, reply
        return reply["result"]

    def wait_for(self, is_wanted):
        while True:
            while b"\0" not in self.unread:
                more = self.replies.read1()
                assert more, "Chromium has gone"
                self.unread += more
            text, _, self.unread = self.unread.partition(b"\0")
            if is_wanted(message := json.loads(text)):
                return message

    def call(self, function, *arguments):
        """Calls a JavaScript function in the page, and returns its result."""
        code = f"({function})(...{json.dumps(arguments)})"
        reply = self.send("Runtime.evaluate", expression=code, awaitPromise=True, returnByValue=True)
        assert "exceptionDetails" not in reply, reply
        return reply["result"].get("value")

    def set_colors(self, forced, theme):
        features = {"forced-colors": forced, "prefers-color-scheme": theme, "prefers-reduced-motion": "reduce"}
        self.send("Emulation.setEmulatedMedia", features=[{"name": k, "value": v} for k, v in features.items()])

    def resize(self, width, height):
        self.send("Emulation.setDeviceMetricsOverride", width=width, height=height, deviceScaleFactor=1, mobile=False)

    def boxes(self, selector):
        return self.call("css => [...document.querySelectorAll(css)].map(it => it.getBoundingClientRect().toJSON())", selector)

    def click(self, *labels):
        for label in labels:
            self.call(
                """label => [...document.querySelectorAll("button, input")]
                  .find(it => (it.ariaLabel ?? it.textContent.trim()) == label).click()""",
                label,
            )
            self.play_for(0)

    def play_for(self, ms):
        self.call("ms => play_for(ms)", ms)

    def picture(self):
        """A PNG of the window in base 64, with every transition at its end."""
        self.call("() => document.getAnimations().forEach(it => it.finish())")
        return self.send("Page.captureScreenshot")["data"]


class Site(http.server.SimpleHTTPRequestHandler):
    def log_message(self, *_):
        pass


@contextlib.contextmanager
def open_site():
    """Gives a tab of 1280 by 800 that shows the site in SITE."""
    server = http.server.ThreadingHTTPServer(("127.0.0.1", 0), functools.partial(Site, directory=os.environ["SITE"]))
    threading.Thread(target=server.serve_forever, daemon=True).start()
    program = os.environ.get("CHROME_PATH") or shutil.which("chromium") or "google-chrome"
    with tempfile.TemporaryDirectory(ignore_cleanup_errors=True) as profile:
        flags = ["--headless", "--no-sandbox", "--mute-audio", "--remote-debugging-pipe", f"--user-data-dir={profile}"]

        # Chromium reads its commands from descriptor 3, and replies on 4.
        shell = ["sh", "-c", 'exec "$@" 3<&0 4>&1 >/dev/null 2>&1', "sh"]
        with subprocess.Popen(shell + [program] + flags, stdin=subprocess.PIPE, stdout=subprocess.PIPE) as browser:
            tab = Tab(browser.stdin, browser.stdout)
            tab.send("Page.enable")
            for script in [STILL_CLOCK, READ_PIXELS]:
                tab.send("Page.addScriptToEvaluateOnNewDocument", source=script)
            tab.resize(1280, 800)
            tab.set_colors("none", "light")
            tab.send("Page.navigate", url=f"http://127.0.0.1:{server.server_port}/")
            tab.wait_for(lambda message: message.get("method") == "Page.loadEventFired")
            tab.call('async () => { while (!document.querySelector("main")) await play_for(0) }')

            # It quits when its pipe is closed.
            yield tab
