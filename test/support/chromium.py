"""Plays the built site in a real Chromium, for what a page test can't do: kill it, or listen."""
import contextlib
import fcntl
import functools
import http.server
import json
import os
import shutil
import signal
import subprocess
import sys
import tempfile
import threading
import time

# What a player does, for the scripts to call in a tab.
PLAYER = """
const named = name => [...document.querySelectorAll('button, input')]
  .find(it => (it.ariaLabel ?? it.textContent.trim()) == name)
const drawn = () => new Promise(done => setTimeout(done, 50))
const shows = text => document.body?.innerText.toLowerCase().includes(text)
async function press(name) { named(name).click(); await drawn() }
async function slide(name, value) {
  named(name).value = value
  named(name).dispatchEvent(new Event('input', { bubbles: true }))
  await drawn()
}
async function aim(stone, spot, tilt) {
  await press(stone); await slide('Entry', spot); await slide('Angle', tilt)
}
async function flash() { await press('Flash'); await press('Skip to the end') }
async function ask_to_forget(stone) {
  await press(stone); await press('See its picture'); await press('Forget')
}
const pause = seconds => new Promise(done => setTimeout(done, seconds * 1000))
const warnings = (within = 'body') =>
  [...document.querySelectorAll(`${within} [role=alert]`)].map(it => it.textContent).join(' ')

// Whether any warning has been drawn, even for a moment.
let has_warned = false
new MutationObserver(() => has_warned ||= warnings() != '')
  .observe(document, { childList: true, subtree: true })

// Keeps a transaction open, so that every tab's reads and saves have to wait for `release`.
let is_holding = false
async function hold() {
  is_holding = true
  for (const { name } of await indexedDB.databases()) {
    const base = await new Promise(done => indexedDB.open(name).onsuccess = it => done(it.target.result))
    const stores = [...base.objectStoreNames]
    const store = base.transaction(stores, 'readwrite').objectStore(stores[0])
    const busy = () => { if (is_holding) store.count().onsuccess = busy }
    busy()
  }
}
function release() { is_holding = false }
"""

# A page asks before it's closed for as long as it has a save on the way to the disk.
HAS_SAVED = "dispatchEvent(new Event('beforeunload', { cancelable: true }))"

REFUSES = "indexedDB.open = () => { throw new DOMException('refused', 'SecurityError') }"
NEVER_ANSWERS = "indexedDB.open = () => new EventTarget()"


def old_collection(**aims):
    """A script that leaves aims, as in `kite=(10, -35)`, just as an earlier version saved them."""
    saved = {"aims": {stone: {"spot": spot, "tilt": tilt} for stone, (spot, tilt) in aims.items()}}
    return f"localStorage['one-flash'] = '{json.dumps(saved, separators=(',', ':'))}';"


class QuietHandler(http.server.SimpleHTTPRequestHandler):
    def log_message(self, *_):
        pass


def serve_site():
    """Serves the site until the script ends, and returns its address."""
    signal.signal(signal.SIGALRM, lambda *_: sys.exit("the script took too long"))
    signal.alarm(240)
    handler = functools.partial(QuietHandler, directory=os.environ["SITE"])
    server = http.server.ThreadingHTTPServer(("127.0.0.1", 0), handler)
    threading.Thread(target=server.serve_forever, daemon=True).start()
    return f"http://127.0.0.1:{server.server_port}/"


class Browser:
    """Leaving its `with` block kills it, so that it has no chance to save anything."""

    def __init__(self, profile):
        program = os.environ.get("CHROME_PATH") or shutil.which("chromium")
        if not program:
            sys.exit("this needs chromium on PATH, or CHROME_PATH")
        (commands_in, commands), (replies, replies_out) = os.pipe(), os.pipe()

        # Chromium reads its commands from descriptor 3, and replies on 4.
        def connect():
            ends = [fcntl.fcntl(end, fcntl.F_DUPFD, 10) for end in (commands_in, replies_out)]
            os.dup2(ends[0], 3)
            os.dup2(ends[1], 4)

        self.process = subprocess.Popen(
            [program, "--headless", "--no-sandbox", "--remote-debugging-pipe",
             "--disable-background-networking", "--disable-background-timer-throttling",
             "--force-prefers-reduced-motion", f"--user-data-dir={profile}"],
            stdout=subprocess.DEVNULL, stderr=subprocess.DEVNULL,
            close_fds=False, preexec_fn=connect, start_new_session=True,
        )
        os.close(commands_in)
        os.close(replies_out)
        self.commands, self.replies = open(commands, "wb", 0), open(replies, "rb")
        self.count = 0

    def __enter__(self):
        return self

    def __exit__(self, *_):
        os.killpg(self.process.pid, signal.SIGKILL)
        self.process.wait()

    def call(self, method, session=None, **params):
        self.count += 1
        command = {"id": self.count, "method": method, "params": params}
        if session:
            command["sessionId"] = session
        self.commands.write(json.dumps(command).encode() + b"\0")
        while True:
            text = b""
            while (byte := self.replies.read(1)) != b"\0":
                assert byte, "Chromium has gone"
                text += byte
            reply = json.loads(text)
            if reply.get("id") == self.count:
                assert "error" not in reply, reply
                return reply["result"]


def new_profile():
    """A folder for what a browser keeps, so that a second can open what the first left."""
    return tempfile.TemporaryDirectory(ignore_cleanup_errors=True)


@contextlib.contextmanager
def new_browser():
    with new_profile() as profile, Browser(profile) as browser:
        yield browser


class Tab:
    def __init__(self, browser, address, first_script=""):
        self.browser = browser
        target = browser.call("Target.createTarget", url="about:blank", newWindow=True)
        self.session = browser.call("Target.attachToTarget", flatten=True, **target)["sessionId"]
        self.call("Page.enable")
        self.call("Page.addScriptToEvaluateOnNewDocument", source=PLAYER + first_script)
        self.call("Page.navigate", url=address)
        self.expect_text("stones solved")

    def call(self, method, **params):
        return self.browser.call(method, self.session, **params)

    def run(self, script):
        answer = self.call("Runtime.evaluate", expression=f"(async () => {{ {script} }})()",
                           awaitPromise=True, returnByValue=True, userGesture=True)
        assert "exceptionDetails" not in answer, answer
        return answer["result"].get("value")

    def expect(self, condition, complaint):
        deadline = time.monotonic() + 30
        while not self.run(f"return {condition}"):
            if time.monotonic() > deadline:
                raise AssertionError((complaint, self.run("return document.body.innerText")))
            time.sleep(0.05)

    def expect_text(self, text):
        self.expect(f"shows({text!r})", f"the page doesn't say {text!r}")
