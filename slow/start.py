#!/usr/bin/env python3
"""Follows README.md's "Starting it" on a clean checkout of the last commit, and opens each kind
of link that's printed. It uses the ports that README.md does, so stop the app first."""
import contextlib
import json
import os
import re
import signal
import subprocess
import tempfile
import time
import urllib.request
from pathlib import Path
from subprocess import PIPE

PASSWORD = "a-long-password"
CHOSEN = "a-chosen-password"


def wait_for(what, find, seconds):
    deadline = time.monotonic() + seconds
    while not (found := find()):
        assert time.monotonic() < deadline, f"gave up waiting for {what}"
        time.sleep(0.5)
    return found


@contextlib.contextmanager
def running(command, folder, log):
    with log.open("w") as output:
        app = subprocess.Popen(
            command, shell=True, cwd=folder, stdout=output, stderr=output, start_new_session=True
        )
    try:
        yield
    except Exception:
        print(log.read_text())
        raise
    finally:
        os.killpg(app.pid, signal.SIGTERM)
        app.wait()


def signed_in(site, email, password):
    """Returns a function that calls an export as this person."""
    opener = urllib.request.build_opener(urllib.request.HTTPCookieProcessor())

    def call(export, **arguments):
        return post(site, export, arguments, opener)

    call("account/sign_in", email=email, password=password)
    return call


def post(site, export, arguments, opener=urllib.request.build_opener()):
    headers = {"Content-Type": "application/json", "Origin": site}
    request = urllib.request.Request(f"{site}/_calls/{export}", json.dumps(arguments).encode(), headers)
    return json.load(opener.open(request, timeout=30))


def heading_at(address, profile):
    """Asks by the DevTools protocol, since a watched page never goes idle, as --dump-dom needs."""
    flags = ["--headless", "--remote-debugging-pipe", f"--user-data-dir={profile}"]
    if os.environ.get("STET_NO_BROWSER_SANDBOX"):
        flags.append("--no-sandbox")
    launch = ["sh", "-c", 'exec timeout 60 "${CHROME_PATH:-chromium}" "$@" 3<&0 4>&1 >/dev/null 2>&1']
    with subprocess.Popen([*launch, "sh", *flags], stdin=PIPE, stdout=PIPE) as browser:

        def ask(method, session={}, **params):
            message = {"id": 1, "method": method, "params": params, **session}
            browser.stdin.write(json.dumps(message).encode() + b"\0")
            browser.stdin.flush()
            while True:
                reply = json.loads(b"".join(iter(lambda: browser.stdout.read(1) or b"\0", b"\0")))
                if "id" in reply:
                    return reply["result"]

        tab = ask("Target.createTarget", url=address)
        session = ask("Target.attachToTarget", flatten=True, **tab)
        heading = "document.querySelector('h1')?.textContent"
        read = lambda: ask("Runtime.evaluate", session, expression=heading)["result"].get("value")
        return wait_for("the page to show a heading", read, 20)


with tempfile.TemporaryDirectory() as scratch:
    checkout, log = Path(scratch, "checkout"), Path(scratch, "log")
    subprocess.run(["git", "clone", "--quiet", Path(__file__).parent.parent, checkout], check=True)
    steps = (checkout / "README.md").read_text().split("## Starting it")[1].split("\n## ")[0]
    command = re.search(r"^    (.+)$", steps, re.MULTILINE)[1].replace("…", PASSWORD)
    site = re.search(r"Open (http://\S+)", steps)[1]

    with running(command, checkout, log):
        wait_for("the server", lambda: re.search(r"^ready \d+", log.read_text(), re.MULTILINE), 600)
        admin_email = re.search(r"ADMIN_EMAIL=(\S+)", command)[1]
        supervisor = signed_in(site, admin_email, PASSWORD)
        supervisor("people/invite", name="Di", email="di@example.com", role="worker")
        post(site, "reset/send_link", {"email": admin_email})

        for email, name in [("di@example.com", "Di"), (admin_email, "Supervisor")]:
            mail = rf'to "{re.escape(email)}".*?(http://[^"\s]+)'
            link = wait_for("a link", lambda: re.search(mail, log.read_text(), re.DOTALL), 30)[1]
            assert link.startswith(f"{site}/"), f"{name}'s link doesn't lead to {site}"
            shown = heading_at(link, Path(scratch, "profile"))
            assert shown == "Choose a password", f"{name}'s link shows {shown}"
            post(site, "reset/set_password", {"code": link.split("#")[1], "password": CHOSEN})
            assert signed_in(site, email, CHOSEN)("account/me")["name"] == name

print("The printed links work.")
