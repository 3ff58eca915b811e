#!/usr/bin/env python3
"""Asks the ranger over a connection that goes bad once the page has loaded.

A page test has no real worker, so this serves the built site to Chromium itself.
"""
import fcntl
import http.server
import json
import os
import shutil
import subprocess
import sys
import tempfile
import threading
import time

THINKING = "The ranger is thinking…"
USUAL_ANSWER = (
    "Keep Old Thunder’s channel, and dig Pip a new one. "
    "Pip’s would hold 100 barrels and pass 7 embers."
)


class Request(http.server.SimpleHTTPRequestHandler):
    def __init__(self, *args):
        super().__init__(*args, directory=os.environ["SITE"])

    def do_GET(self):
        try:
            self.server.connection(self)
        except ConnectionError:
            pass  # The browser has given up on it.

    def end_headers(self):
        self.send_header("Cache-Control", "no-store")
        super().end_headers()

    def log_message(self, *_):
        pass


# Each of these is a thing that the connection can do with a request.
def reply(request):
    http.server.SimpleHTTPRequestHandler.do_GET(request)


def stall(request):
    request.server.is_back.wait()
    reply(request)


def stall_halfway(request):
    with request.send_head() as file:
        request.wfile.write(file.read(100))
        request.server.is_back.wait()
        request.wfile.write(file.read())


def trickle(request):
    with request.send_head() as file:
        while not request.server.is_back.wait(0.2):
            request.wfile.write(file.read(1))
        request.wfile.write(file.read())


def reply_late(request):
    time.sleep(2)
    reply(request)


def reply_once(request):
    request.server.connection = stall
    reply(request)


def hang_up(request):
    request.close_connection = True


def refuse(request):
    request.send_error(503)


def ask_to_sign_in(request):
    request.path = "/index.html"
    reply(request)


class Chromium:
    """Talks to a browser by the DevTools protocol, which it has on descriptors 3 and 4."""

    def __init__(self, program, profile):
        (its_input, self.commands), (replies, its_output) = os.pipe(), os.pipe()

        def connect():
            ends = [fcntl.fcntl(end, fcntl.F_DUPFD, 10) for end in (its_input, its_output)]
            os.dup2(ends[0], 3)
            os.dup2(ends[1], 4)

        flags = ["--headless", "--no-sandbox", "--remote-debugging-pipe"]
        self.process = subprocess.Popen(
            [program, *flags, f"--user-data-dir={profile}"],
            preexec_fn=connect,
            close_fds=False,
            stderr=subprocess.DEVNULL,
        )
        os.close(its_input)
        os.close(its_output)
        self.replies = os.fdopen(replies, "rb")
        self.sent = 0

    def call(self, method, session=None, **params):
        self.sent += 1
        command = {"id": self.sent, "method": method, "params": params}
        if session:
            command["sessionId"] = session
        os.write(self.commands, json.dumps(command).encode() + b"\0")
        while True:
            message = json.loads(b"".join(iter(self.next_byte, b"\0")))
            if message.get("id") == self.sent:
                return message["result"]

    def next_byte(self):
        return self.replies.read(1) or sys.exit("Chromium has quit.")

    def quit(self):
        os.close(self.commands)
        self.process.wait()


class Game:
    """Opening Day in a new tab, with a server of its own."""

    def __init__(self, browser, connection):
        self.browser, self.name = browser, connection.__name__
        self.server = http.server.ThreadingHTTPServer(("127.0.0.1", 0), Request)
        self.server.connection, self.server.is_back = reply, threading.Event()
        threading.Thread(target=self.server.serve_forever, daemon=True).start()
        url = f"http://127.0.0.1:{self.server.server_port}/"
        self.tab = browser.call("Target.createTarget", url=url)["targetId"]
        attached = browser.call("Target.attachToTarget", targetId=self.tab, flatten=True)
        self.session = attached["sessionId"]
        assert becomes_true(60, lambda: self.answer() == ""), "The page didn't load."
        self.server.connection = connection

    def __enter__(self):
        return self

    def __exit__(self, *_):
        self.browser.call("Target.closeTarget", targetId=self.tab)

    def evaluate(self, script):
        result = self.browser.call("Runtime.evaluate", self.session, expression=script)
        return result["result"].get("value")

    def answer(self):
        return self.evaluate("document.querySelector('.answer')?.textContent")

    def ask(self):
        self.evaluate("document.querySelector('[aria-keyshortcuts=H]').click()")

    def dismiss(self):
        self.evaluate("document.querySelector('[aria-label=\"Dismiss the answer\"]').click()")

    def consult(self):
        self.ask()
        becomes_true(10, lambda: self.answer() != THINKING)
        answer = self.answer()
        assert answer == USUAL_ANSWER, f"{self.name}: it says {answer!r}"

    def expect_no_change_once_connected(self):
        before = self.answer()
        self.server.is_back.set()
        assert not becomes_true(1, lambda: self.answer() != before), "The answer changed."


def becomes_true(seconds, condition):
    deadline = time.monotonic() + seconds
    while time.monotonic() < deadline:
        if condition():
            return True
        time.sleep(0.05)
    return False


def a_stalled_connection_still_gets_an_answer(browser):
    with Game(browser, stall) as game:
        game.consult()
        game.consult()
        game.dismiss()
        assert game.answer() == ""
        game.expect_no_change_once_connected()


def every_connection_gets_the_usual_answer(browser):
    working = [reply, reply_late, reply_once]
    broken = [hang_up, refuse, ask_to_sign_in, stall_halfway, trickle, stall]
    for connection in working + broken:
        with Game(browser, connection) as game:
            game.consult()

            # Asking twice over stops the first question, which ends any worker that it had.
            game.ask()
            game.consult()
            game.expect_no_change_once_connected()


def a_dropped_question_is_never_answered(browser):
    with Game(browser, stall) as game:
        game.ask()
        game.dismiss()
        assert not becomes_true(3, lambda: game.answer() != ""), "It was answered."
        game.expect_no_change_once_connected()


def main():
    names = [os.environ.get("CHROME"), os.environ.get("CHROME_PATH"), "chromium", "google-chrome"]
    program = next(filter(None, (name and shutil.which(name) for name in names)), None)
    if not program:
        with open(os.environ["SKIP_FILE"], "w") as skip:
            skip.write("It needs Chromium.")
        return

    with tempfile.TemporaryDirectory(ignore_cleanup_errors=True) as profile:
        browser = Chromium(program, profile)
        try:
            every_connection_gets_the_usual_answer(browser)
            a_stalled_connection_still_gets_an_answer(browser)
            a_dropped_question_is_never_answered(browser)
        finally:
            browser.quit()


main()
