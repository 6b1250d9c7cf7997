#!/usr/bin/env python3
"""Times three cuts at the hot spot of a crowded Vast, in a fresh Chromium and after a reload.

    stet build && slow/hot_spot_cuts.py site/tmp/site

A page test can't do this, since its clock is simulated. It takes about a minute and a half.
"""
import fcntl, functools, http.server, json, os, subprocess, sys, tempfile, threading, time

# The middles of the hot spot's links, on a grid of 128 by 80.
LINKS = {"west": (64, 40.5), "north": (64.5, 40), "south": (64.5, 41)}

# This turns drawing off, since the GPU is in software, and notes the longest gap between frames.
PRELUDE = """
GPURenderPassEncoder.prototype.draw = GPURenderPassEncoder.prototype.drawIndexed = () => {};
var longest = 0, last = performance.now();
(function frame() {
  const now = performance.now();
  [longest, last] = [Math.max(longest, now - last), now];
  requestAnimationFrame(frame);
})();
"""


class Files(http.server.SimpleHTTPRequestHandler):
    def log_message(self, *_):
        pass


class Chromium:
    """Talks to one tab by the DevTools protocol, which Chromium has on descriptors 3 and 4."""

    def __init__(self, profile):
        (its_input, to_it), (from_it, its_output) = os.pipe(), os.pipe()
        ends = [fcntl.fcntl(end, fcntl.F_DUPFD, 10) for end in (its_input, its_output)]
        self.process = subprocess.Popen(
            [os.environ.get("CHROME_PATH", "chromium"), "--headless=new", "--no-sandbox",
             "--remote-debugging-pipe", "--disable-background-networking", "--enable-unsafe-webgpu",
             "--enable-features=Vulkan", "--use-webgpu-adapter=swiftshader",
             "--use-vulkan=swiftshader", "--use-angle=swiftshader", f"--user-data-dir={profile}"],
            preexec_fn=lambda: (os.dup2(ends[0], 3), os.dup2(ends[1], 4)),
            close_fds=False, stderr=subprocess.DEVNULL)
        for end in [its_input, its_output, *ends]:
            os.close(end)
        self.to_it, self.from_it, self.unread, self.session = to_it, from_it, b"", {}
        tab = self.call("Target.createTarget", url="about:blank")
        self.session = self.call("Target.attachToTarget", **tab, flatten=True)

    def call(self, method, **params):
        request = {"id": 1, "method": method, "params": params, **self.session}
        os.write(self.to_it, json.dumps(request).encode() + b"\0")
        while True:
            while b"\0" not in self.unread:
                self.unread += os.read(self.from_it, 1 << 20) or sys.exit("Chromium has gone.")
            text, self.unread = self.unread.split(b"\0", 1)
            if "id" in (reply := json.loads(text)):
                return reply["result"]

    def run(self, script):
        reply = self.call("Runtime.evaluate", expression=script, returnByValue=True)
        assert "exceptionDetails" not in reply, reply
        return reply["result"].get("value")

    def click(self, label):
        self.run(f"""[...document.querySelectorAll("button")]
            .find(it => (it.ariaLabel ?? it.textContent.trim()) == "{label}").click()""")
        time.sleep(0.2)

    def slide(self, label, value):
        self.run(f"""Object.assign([...document.querySelectorAll("label")]
            .find(it => it.textContent.trim().startsWith("{label}")).control, {{value: {value}}})
            .dispatchEvent(new Event("input", {{bubbles: true}}))""")

    def tap(self, x, y):
        box = self.run("document.querySelector('canvas').getBoundingClientRect().toJSON()")
        scale = min(box["width"] / 128, box["height"] / 80) * 0.88
        for kind, buttons in ("mousePressed", 1), ("mouseReleased", 0):
            self.call("Input.dispatchMouseEvent", type=kind, button="left", buttons=buttons,
                      x=box["x"] + box["width"] / 2 + (x - 64) * scale,
                      y=box["y"] + box["height"] / 2 + (y - 40) * scale)

    def worms(self):
        return int(self.run("document.querySelector('.gauges dd').textContent").replace(",", ""))

    def seconds_held_by(self, step):
        self.run("longest = 0")
        step()
        for _ in range(2):
            time.sleep(1)
            longest = self.run("longest")
        return round(longest / 1000, 2)


def is_quick(page, title):
    time.sleep(3)
    page.click("Traffic")
    for label, value in ("Crowding", 80), ("Length", 2), ("Speed", 30):
        page.slide(label, value)
    for label in "Hot spot", "Vast", "Layout", "West first":
        page.click(label)
    time.sleep(25)
    page.click("Pause")
    crowd = page.worms()
    cuts = {name: page.seconds_held_by(lambda: page.tap(*at)) for name, at in LINKS.items()}
    left = page.worms()
    scheme = page.seconds_held_by(lambda: page.click("Across first"))
    print(f"{title}: {crowd} worms, cuts {cuts}, {left} left, Across first {scheme}")
    assert crowd > 16_000 and left < crowd - 1000, "The steps didn't do what they should."

    # The limit is half a second, on a machine where Across first takes a fifth of one.
    return max(cuts.values()) <= max(0.5, 2.5 * scheme)


def main():
    files = functools.partial(Files, directory=sys.argv[1])
    server = http.server.ThreadingHTTPServer(("127.0.0.1", 0), files)
    threading.Thread(target=server.serve_forever, daemon=True).start()
    with tempfile.TemporaryDirectory(ignore_cleanup_errors=True) as profile:
        page = Chromium(profile)
        try:
            page.call("Page.enable")
            page.call("Page.addScriptToEvaluateOnNewDocument", source=PRELUDE)
            page.call("Emulation.setDeviceMetricsOverride", width=1366, height=768,
                      deviceScaleFactor=1, mobile=False)
            page.call("Page.navigate", url=f"http://127.0.0.1:{server.server_port}/")
            fresh = is_quick(page, "Fresh")
            page.call("Page.reload")
            reloaded = is_quick(page, "Reloaded")
        finally:
            page.process.terminate()
            page.process.wait()
    if not (fresh and reloaded):
        sys.exit("A cut held the picture for too long.")


main()
