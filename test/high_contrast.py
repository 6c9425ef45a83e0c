#!/usr/bin/env python3
"""Looks at the built site with forced colors on, in the light theme and the dark one.

A page test can't turn them on, so this drives Chromium itself, and reads its pictures.
"""
import functools
import http.server
import json
import os
import shutil
import signal
import subprocess
import sys
import tempfile
import threading
import time

# For each match that's on top: its name, and the colors in its box, from the commonest.
READ_PICTURE = """async (png, selector) => {
  const bytes = Uint8Array.from(atob(png), letter => letter.charCodeAt(0));
  const picture = await createImageBitmap(new Blob([bytes]));
  const canvas = new OffscreenCanvas(picture.width, picture.height).getContext("2d");
  canvas.drawImage(picture, 0, 0);
  return [...document.querySelectorAll(selector)].flatMap(element => {
    const {x, y, width, height} = element.getBoundingClientRect();
    const on_top = document.elementFromPoint(x + width / 2, y + height / 2);
    if (width < 2 || height < 2 || !element.contains(on_top)) return [];

    const {data} = canvas.getImageData(...[x, y, width, height].map(n => n * devicePixelRatio));
    const counts = new Map();
    for (let at = 0; at < data.length; at += 4) {
      const color = data[at] << 16 | data[at + 1] << 8 | data[at + 2];
      counts.set(color, (counts.get(color) ?? 0) + 1);
    }

    const colors = [...counts.keys()].sort((a, b) => counts.get(b) - counts.get(a));
    return [[element.ariaLabel || element.textContent || element.classList[0], colors]];
  });
}"""

# The color of a style's property, as a number.
READ_STYLE = """(selector, property) => {
  const canvas = new OffscreenCanvas(1, 1).getContext("2d");
  canvas.fillStyle = getComputedStyle(document.querySelector(selector))[property];
  canvas.fillRect(0, 0, 1, 1);
  const [red, green, blue] = canvas.getImageData(0, 0, 1, 1).data;
  return red << 16 | green << 8 | blue;
}"""

# The classes that give a part of the page, outside the drawings, a color that means something.
# Each gets a hidden probe that has its color.
ADD_PROBES = """() => {
  const classes = [...document.querySelectorAll("body :not(svg *)")].flatMap(it => [...it.classList]);
  const names = [...new Set(classes)].filter(name => /^(group|shade|task)-/.test(name));
  for (const className of names) {
    const probe = Object.assign(document.createElement("i"), {className, hidden: true});
    probe.style.cssText = "forced-color-adjust: none; color: var(--task, var(--seat))";
    document.body.append(probe);
  }

  return names;
}"""

# Moves the replay to the first tick at which there's a match.
SEEK = """async selector => {
  const time = document.querySelector("[aria-label=Time]");
  for (let tick = 0; tick <= time.max; tick++) {
    time.value = tick;
    time.dispatchEvent(new Event("input", {bubbles: true}));
    await null;
    if (document.querySelector(selector)) return;
  }

  throw new Error(`the replay never draws ${selector}`);
}"""

SETTLE = """async () => {
  for (const _ of [1, 2]) await new Promise(requestAnimationFrame);
  await Promise.allSettled(document.getAnimations().map(animation => animation.finished));
}"""


class Tab:
    """A tab in Chromium, which takes DevTools commands through a pair of pipes."""

    def __init__(self, chromium):
        self.chromium, self.session, self.unread = chromium, {}, b""
        target = self.call("Target.createTarget", url="about:blank")
        self.session = self.call("Target.attachToTarget", flatten=True, **target)
        self.call(
            "Emulation.setDeviceMetricsOverride",
            width=1400, height=1400, deviceScaleFactor=2, mobile=False,
        )

    def call(self, method, **params):
        command = {"id": 1, "method": method, "params": params, **self.session}
        self.chromium.stdin.write(json.dumps(command).encode() + b"\0")
        self.chromium.stdin.flush()
        while True:
            while b"\0" not in self.unread:
                self.unread += self.chromium.stdout.read1() or sys.exit("Chromium has stopped")
            message, self.unread = self.unread.split(b"\0", 1)
            reply = json.loads(message)
            if "id" in reply:
                assert "result" in reply and "exceptionDetails" not in reply["result"], reply
                return reply["result"]

    def run(self, function, *arguments):
        code = f"({function})(...{json.dumps(arguments)})"
        reply = self.call("Runtime.evaluate", expression=code, awaitPromise=True, returnByValue=True)
        return reply["result"].get("value")

    def wait_for(self, selector):
        while not self.run("selector => !!document.querySelector(selector)", selector):
            time.sleep(0.1)

    def click(self, selector):
        self.wait_for(selector)
        self.run("selector => document.querySelector(selector).click()", selector)

    def force_colors(self, theme):
        self.call("Emulation.setEmulatedMedia", features=[
            {"name": "prefers-color-scheme", "value": theme},
            {"name": "forced-colors", "value": "active"},
        ])

    def look_at(self, *selectors):
        self.run(SETTLE)
        png = self.call("Page.captureScreenshot", optimizeForSpeed=True)["data"]
        return [self.run(READ_PICTURE, png, selector) for selector in selectors]


def brightness(color):
    parts = [(color >> shift & 255) / 255 for shift in (16, 8, 0)]
    linear = [part / 12.92 if part <= 0.04045 else ((part + 0.055) / 1.055) ** 2.4 for part in parts]
    return 0.2126 * linear[0] + 0.7152 * linear[1] + 0.0722 * linear[2]


def contrast(one, other):
    """WCAG's ratio, which should be 4.5 for text and 3 for a shape."""
    darker, lighter = sorted([brightness(one), brightness(other)])
    return (lighter + 0.05) / (darker + 0.05)


def is_readable(colors):
    return any(contrast(colors[0], color) >= 4.5 for color in colors)


def faults_in_plans(tab):
    names, plans = tab.look_at(".plan-name", ".plan")
    assert len(names) == 4
    yield from (f"“{name}” can't be read" for name, colors in names if not is_readable(colors))

    opened, *others = [colors[0] for _, colors in plans]
    if any(contrast(opened, other) < 3 for other in others):
        yield "the open plan looks like the others"


def faults_in_bar(tab):
    parts, key = tab.look_at(".bar span", ".causes li")
    assert len(parts) == len(key) == 4
    if len({colors[0] for _, colors in parts + key}) != 5:
        yield "the bar's four parts don't stand out from each other and the page"
    for (_, part), (label, mark) in zip(parts, key):
        if part[0] not in mark[1:]:
            yield f"the mark for “{label}” doesn't match the bar"


def faults_in_replay_key(tab):
    drawn = [
        (".halo.task-stowing", "stroke"),
        (".halo.task-hunting", "stroke"),
        (".halo.task-sitting", "stroke"),
        (".halo.task-shuffling", "stroke"),
        (".halo.task-waiting", "fill"),
        (".full .bag", "fill"),
        (".person.group-1 .body", "fill"),
    ]
    [key] = tab.look_at(".key li")
    assert len(key) == len(drawn)
    for (label, mark), (shape, paint) in zip(key, drawn):
        tab.run(SEEK, shape)
        if tab.run(READ_STYLE, shape, paint) not in mark[1:]:
            yield f"the mark for “{label}” doesn't match the replay"


def faults_anywhere(tab):
    """All text can be read, nothing is left blank, and whatever has a color code keeps it."""
    leaves = "body :not(svg, svg *, :has(*), :disabled, :disabled *)"
    coded = tab.run(ADD_PROBES)
    texts, shapes, *marks = tab.look_at(
        f"{leaves}:not(:empty)", f"{leaves}:empty", *(f".{name}:not(svg *)" for name in coded)
    )
    assert texts and coded

    yield from (f"“{name}” can't be read" for name, colors in texts if not is_readable(colors))
    page = tab.run(READ_STYLE, "html", "backgroundColor")
    yield from (f"“{name}” is blank" for name, colors in shapes if colors == [page])
    for code, marked in zip(coded, marks):
        own = tab.run(READ_STYLE, f"body > i.{code}", "color")
        yield from (f"“{name}” has lost its color" for name, colors in marked if own not in colors)


def faults_in_page(tab, address, theme):
    tab.force_colors(theme)
    tab.call("Page.navigate", url=address)
    tab.wait_for(".bar")
    yield from faults_in_plans(tab)
    yield from faults_in_bar(tab)
    yield from faults_anywhere(tab)

    tab.click("[role=tab]:last-child")
    tab.wait_for(".lane")
    tab.run(SEEK, ".full")
    yield from faults_anywhere(tab)
    yield from faults_in_replay_key(tab)

    # A damaged link brings up a message, and then the menu and the help are opened.
    tab.call("Page.navigate", url=f"{address}?groups=1")
    tab.wait_for(".bar")
    for button in (".plans header button", ".help-button"):
        tab.click(button)
        yield from faults_anywhere(tab)


class QuietHandler(http.server.SimpleHTTPRequestHandler):
    def log_message(self, *_):
        pass


def main():
    names = [os.environ.get("CHROME"), os.environ.get("CHROME_PATH"), "chromium", "google-chrome"]
    program = next(filter(None, (shutil.which(name) for name in names if name)), None)
    if not program:
        sys.exit("Chromium wasn't found. Put it on PATH, or set CHROME_PATH.")

    signal.signal(signal.SIGALRM, lambda *_: sys.exit("It took more than five minutes."))
    signal.alarm(300)
    handler = functools.partial(QuietHandler, directory=os.environ["SITE"])
    server = http.server.ThreadingHTTPServer(("127.0.0.1", 0), handler)
    threading.Thread(target=server.serve_forever, daemon=True).start()

    with tempfile.TemporaryDirectory(ignore_cleanup_errors=True) as profile:
        # Chromium reads commands from file 3, and answers on 4. It opens only our own site, and
        # its sandbox won't start in a container.
        chromium = subprocess.Popen(
            ["sh", "-c", 'exec "$0" "$@" 3<&0 4>&1 </dev/null >/dev/null 2>&1', program,
             "--headless", "--no-sandbox", "--disable-background-networking",
             "--remote-debugging-pipe", f"--user-data-dir={profile}"],
            stdin=subprocess.PIPE, stdout=subprocess.PIPE,
        )
        try:
            faults = [
                f"{theme}: {fault}"
                for theme in ("light", "dark")
                for fault in faults_in_page(
                    Tab(chromium), f"http://127.0.0.1:{server.server_port}/", theme
                )
            ]
        finally:
            chromium.terminate()
            chromium.wait()

    sys.exit("\n".join(dict.fromkeys(faults)) or None)


main()
