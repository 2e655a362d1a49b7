# Drives the built site in Chromium, for what a page test can't do: make a PDF, or kill the browser.
import contextlib, fcntl, functools, http.server, json, os, shutil, signal, subprocess, sys, tempfile, threading, time

# A thousand chairs in the largest room, with as many parties as there can be.
arena = dict(
    width=5000, depth=5000, lectern=dict(x=2300, y=200), interpreter=dict(x=2420, y=170), has_riser=True, riser_height=80,
    blocks=[dict(at=dict(x=2500, y=600), rows=25, per_row=40, is_staggered=True)],
    parties=[dict(deaf=2, companions=1)] * 8, requested=5,
)


class QuietHandler(http.server.SimpleHTTPRequestHandler):
    def log_message(self, *_):
        pass


@functools.cache
def site_address():
    """Serves the site from the first call until the script ends, and returns its address."""
    handler = functools.partial(QuietHandler, directory=os.environ["SITE"])
    server = http.server.ThreadingHTTPServer(("127.0.0.1", 0), handler)
    threading.Thread(target=server.serve_forever, daemon=True).start()
    return f"http://127.0.0.1:{server.server_port}/"


def find_chromium():
    found = os.environ.get("CHROME_PATH") or shutil.which("chromium")
    if not found:
        with open(os.environ["SKIP_FILE"], "w") as reason:
            reason.write("Chromium isn't on PATH, and CHROME_PATH isn't set.")
        sys.exit(0)
    return found


def new_profile():
    """A folder for a browser's storage, which lasts as long as its `with` block."""
    return tempfile.TemporaryDirectory(ignore_cleanup_errors=True)


@contextlib.contextmanager
def first_visit():
    """The page, in a browser that has nothing saved."""
    with new_profile() as profile, Browser(profile) as browser:
        yield browser


class Browser:
    """One tab, open at the page. Leaving its `with` block kills the browser, as a crash would."""

    def __init__(self, profile):
        self.address, self.profile, self.session, self.calls = site_address(), profile, None, 0

    def __enter__(self):
        (commands, self.commands), (self.replies, replies) = os.pipe(), os.pipe()

        # Chromium takes commands on file 3, and replies on file 4.
        def connect():
            for number, end in enumerate([fcntl.fcntl(it, fcntl.F_DUPFD, 5) for it in (commands, replies)]):
                os.dup2(end, 3 + number)

        flags = ["--headless", "--no-sandbox", "--disable-background-networking", "--remote-debugging-pipe"]
        self.process = subprocess.Popen(
            [find_chromium(), *flags, f"--user-data-dir={self.profile}"],
            preexec_fn=connect, close_fds=False, start_new_session=True,
            stdout=subprocess.DEVNULL, stderr=subprocess.DEVNULL,
        )
        os.close(commands), os.close(replies)
        self.unread = b""
        tab = self.call("Target.createTarget", url=self.address)["targetId"]
        self.session = self.call("Target.attachToTarget", targetId=tab, flatten=True)["sessionId"]
        assert self.becomes_true("!!document.querySelector('#plan')"), "the page didn't open"
        return self

    def __exit__(self, *_):
        os.killpg(self.process.pid, signal.SIGKILL)
        self.process.wait()

    def call(self, method, **params):
        self.calls += 1
        command = {"id": self.calls, "method": method, "params": params}
        if self.session:
            command["sessionId"] = self.session
        os.write(self.commands, json.dumps(command).encode() + b"\0")
        while True:
            while b"\0" not in self.unread:
                more = os.read(self.replies, 1 << 20)
                assert more, "Chromium has gone"
                self.unread += more
            reply, self.unread = self.unread.split(b"\0", 1)
            reply = json.loads(reply)
            if reply.get("id") == self.calls:
                return reply.get("result", {})

    def evaluate(self, code):
        return self.call("Runtime.evaluate", expression=code, awaitPromise=True, returnByValue=True).get("result", {}).get("value")

    def becomes_true(self, code, seconds=30):
        deadline = time.monotonic() + seconds
        while not self.evaluate(code):
            if time.monotonic() > deadline:
                return False
            time.sleep(0.05)
        return True

    def click(self, label):
        button = f"""[...document.querySelectorAll('button')]
            .find(it => (it.ariaLabel ?? it.textContent.trim()) == {json.dumps(label)})"""
        assert self.becomes_true(f"!!{button}"), f"there's no button called {label}"
        self.evaluate(f"{button}.click()")

    def open_room(self, room):
        """Opens a room as a file, in place of an example."""
        self.evaluate(f"""{{
            const files = new DataTransfer(), field = document.querySelector('input[type=file]')
            files.items.add(new File([{json.dumps(json.dumps(room))}], 'room.json', {{type: 'application/json'}}))
            field.files = files.files
            field.dispatchEvent(new Event('change', {{bubbles: true}}))
        }}""")
        assert self.becomes_true(f"document.querySelector('#plan .floor').width.baseVal.value == {room['width']}")
