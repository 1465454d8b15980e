"""Drives Chromium for the scripts that need to know where each character is drawn."""
import json
import os
import shutil
import subprocess
import tempfile
import time
from contextlib import contextmanager

from .server import URL, cookies


class Tab:
    def __init__(self, chromium):
        self.chromium, self.session, self.count, self.following = chromium, {}, 0, set()
        target = self.send("Target.createTarget", url="about:blank")
        self.session = self.send("Target.attachToTarget", **target, flatten=True)
        self.send("Network.enable")
        for cookie in cookies:
            self.send("Network.setCookie", name=cookie.name, value=cookie.value, url=URL)

    def send(self, method, **params):
        self.count += 1
        request = {"id": self.count, "method": method, "params": params, **self.session}
        self.chromium.stdin.write(json.dumps(request).encode() + b"\0")
        self.chromium.stdin.flush()
        while (reply := self.receive()).get("id") != self.count:
            pass
        assert "error" not in reply, reply
        return reply["result"]

    def receive(self):
        message = json.loads(b"".join(iter(self.next_byte, b"\0")))
        if message.get("method") == "Network.requestWillBeSent":
            if "/_calls/live" in message["params"]["request"]["url"]:
                self.following.add(message["params"]["loaderId"])
        return message

    def next_byte(self):
        byte = self.chromium.stdout.read(1)
        assert byte, "Chromium has stopped"
        return byte

    def run(self, function, *arguments):
        """Calls a JavaScript function in the page."""
        code = f"({function})(...{json.dumps(arguments)})"
        reply = self.send("Runtime.evaluate", expression=code, returnByValue=True)
        assert "exceptionDetails" not in reply, reply
        return reply["result"].get("value")

    def wait_until(self, function, *arguments):
        for _ in range(600):
            if self.run(function, *arguments):
                return
            time.sleep(0.05)
        raise SystemExit(f"no {arguments} in:\n{self.run('() => document.body.innerText')}")

    def wait_for(self, text):
        self.wait_until("text => document.body?.innerText.includes(text)", text)

    def visit(self, path, text):
        """Opens a screen, and waits until it shows this text."""
        loader = self.send("Page.navigate", url=URL + path)["loaderId"]

        # The server draws the screen first. A click could be lost until the page's script has taken
        # over, which is when it starts to follow changes.
        while loader not in self.following:
            self.receive()
        self.wait_for(text)

    def click(self, selector, text=""):
        """Clicks the first match that has this text in it."""
        self.wait_until(
            """(selector, text) => {
              const found = [...document.querySelectorAll(selector)]
                .find(it => it.textContent.includes(text))
              found?.click()
              return !!found
            }""",
            selector,
            text,
        )

    def type(self, selector, text):
        self.click(selector)
        self.run("selector => document.querySelector(selector).focus()", selector)
        self.send("Input.insertText", text=text)

    def lines(self, selector="body"):
        """Each line of text that's drawn, as its characters and how far each is from the left.

        They come in the order that they're written in, without those that can't be seen.
        """
        return self.run(
            r"""selector => {
              const lines = [], newest = new Map(), range = new Range()
              const texts = document.createTreeWalker(document.body, NodeFilter.SHOW_TEXT)
              for (let text; text = texts.nextNode();) {
                let block = text.parentElement
                if (!block.closest(selector)) continue
                while (getComputedStyle(block).display == "inline") block = block.parentElement
                for (const { 0: character, index } of text.data.matchAll(/[^\p{C}\p{Z}]/gu)) {
                  range.setStart(text, index)
                  range.setEnd(text, index + character.length)
                  const { left, top, width, height } = range.getBoundingClientRect()
                  if (width == 0) continue
                  if (!(Math.abs(newest.get(block)?.top - top) < height / 2)) {
                    newest.set(block, { top, characters: [] })
                    lines.push(newest.get(block).characters)
                  }
                  newest.get(block).characters.push([character, left + width / 2])
                }
              }
              return lines
            }""",
            selector,
        )

    def as_drawn(self, selector):
        """Each line's characters from left to right, without its spaces."""
        in_order = [sorted(line, key=lambda it: it[1]) for line in self.lines(selector)]
        return ["".join(character for character, _ in line) for line in in_order]


@contextmanager
def new_tab():
    """Starts a browser for whoever `call` is signed in as."""
    program = shutil.which("chromium") or shutil.which("chromium-browser") or "google-chrome"
    with tempfile.TemporaryDirectory(ignore_cleanup_errors=True) as profile:
        flags = ["--headless", "--remote-debugging-pipe", "--no-proxy-server"]
        flags += ["--window-size=1600,1000", f"--user-data-dir={profile}"]
        if os.geteuid() == 0:
            flags.append("--no-sandbox")  # It won't start as root otherwise.

        # Chromium reads its commands from descriptor 3, and answers on 4.
        command = ["sh", "-c", 'exec "$@" 3<&0 4>&1 >/dev/null 2>&1', "sh", program, *flags]
        with subprocess.Popen(command, stdin=subprocess.PIPE, stdout=subprocess.PIPE) as chromium:
            try:
                yield Tab(chromium)
            finally:
                chromium.terminate()
