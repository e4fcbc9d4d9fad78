#!/usr/bin/env python3
"""Follows README.md's "Starting it" and its example on a clean checkout of the last commit, and
opens each kind of link that's printed. It makes the calls that the example's buttons do, which
src/readme.tests presses. It uses the ports that README.md does, so stop the app first."""
import contextlib
import json
import os
import re
import signal
import subprocess
import tempfile
import time
import urllib.request
from pathlib import Path
from subprocess import PIPE

CHOSEN = "a-chosen-password"


def wait_for(what, find, seconds):
    deadline = time.monotonic() + seconds
    while not (found := find()):
        assert time.monotonic() < deadline, f"gave up waiting for {what}"
        time.sleep(0.5)
    return found


@contextlib.contextmanager
def running(command, folder, log):
    with log.open("w") as output:
        app = subprocess.Popen(
            command, shell=True, cwd=folder, stdout=output, stderr=output, start_new_session=True
        )
    try:
        yield
    except Exception:
        print(log.read_text())
        raise
    finally:
        os.killpg(app.pid, signal.SIGTERM)
        app.wait()


def signed_in(site, email, password):
    """Returns a function that calls an export as this person, and their cookies."""
    cookies = urllib.request.HTTPCookieProcessor()
    opener = urllib.request.build_opener(cookies)

    def call(export, **arguments):
        return post(site, export, arguments, opener)

    call("account/sign_in", email=email, password=password)
    return call, cookies.cookiejar


def post(site, export, arguments, opener=urllib.request.build_opener()):
    headers = {"Content-Type": "application/json", "Origin": site}
    request = urllib.request.Request(f"{site}/_calls/{export}", json.dumps(arguments).encode(), headers)
    return json.load(opener.open(request, timeout=30))


def text_at(address, selector, profile, cookies=()):
    """Asks by the DevTools protocol, since a watched page never goes idle, as --dump-dom needs."""
    flags = ["--headless", "--remote-debugging-pipe", f"--user-data-dir={profile}"]
    if os.environ.get("STET_NO_BROWSER_SANDBOX"):
        flags.append("--no-sandbox")
    launch = ["sh", "-c", 'exec timeout 60 "${CHROME_PATH:-chromium}" "$@" 3<&0 4>&1 >/dev/null 2>&1']
    with subprocess.Popen([*launch, "sh", *flags], stdin=PIPE, stdout=PIPE) as browser:

        def ask(method, session={}, **params):
            message = {"id": 1, "method": method, "params": params, **session}
            browser.stdin.write(json.dumps(message).encode() + b"\0")
            browser.stdin.flush()
            while True:
                reply = json.loads(b"".join(iter(lambda: browser.stdout.read(1) or b"\0", b"\0")))
                if "id" in reply:
                    return reply["result"]

        for cookie in cookies:
            ask("Storage.setCookies", cookies=[{"name": cookie.name, "value": cookie.value, "url": address}])
        tab = ask("Target.createTarget", url=address)
        session = ask("Target.attachToTarget", flatten=True, **tab)
        text = f"document.querySelector('{selector}')?.textContent"
        read = lambda: ask("Runtime.evaluate", session, expression=text)["result"].get("value")
        return wait_for(f"the page to show {selector}", read, 20)


def issue_two_shirts_to_ann(supervisor):
    allowance = {"shirts": 3, "trousers": 2, "boots": 1}
    job_id = supervisor("jobs/add", job={"name": "Fitter", "allowance": allowance})
    supervisor("shelf/add_sizes", garment="shirts", added=["S", "M", "L", "XL", "XXL"])
    supervisor("shelf/receive", garment="shirts", lines=[{"size": "M", "quantity": 10}], note="")
    supervisor("people/invite", name="Ann", email="ann@example.com", role="worker", job_id=job_id)
    ann_id = next(row["id"] for row in supervisor("workers/list") if row["name"] == "Ann")
    supervisor("counter/issue", worker_id=ann_id, garment="shirts", size="M", quantity=2)


with tempfile.TemporaryDirectory() as scratch:
    checkout, log = Path(scratch, "checkout"), Path(scratch, "log")
    subprocess.run(["git", "clone", "--quiet", Path(__file__).parent.parent, checkout], check=True)
    steps = (checkout / "README.md").read_text().split("## Starting it")[1].split("## Limits")[0]
    command = re.search(r"^    (.+)$", steps, re.MULTILINE)[1]
    first_step = r"Open (http://\S+) and sign in as (\S+), with the password (\S+)\."
    site, admin_email, password = re.search(first_step, steps).groups()
    promised = re.search(r"^> (.+)$", steps, re.MULTILINE)[1]

    with running(command, checkout, log):
        wait_for("the server", lambda: re.search(r"^ready \d+", log.read_text(), re.MULTILINE), 600)
        supervisor, _ = signed_in(site, admin_email, password)
        issue_two_shirts_to_ann(supervisor)
        post(site, "reset/send_link", {"email": admin_email})

        for email, name in [("ann@example.com", "Ann"), (admin_email, "Supervisor")]:
            mail = rf'to "{re.escape(email)}".*?(http://[^"\s]+)'
            link = wait_for("a link", lambda: re.search(mail, log.read_text(), re.DOTALL), 30)[1]
            assert link.startswith(f"{site}/"), f"{name}'s link doesn't lead to {site}"
            shown = text_at(link, "h1", Path(scratch, "profile"))
            assert shown == "Choose a password", f"{name}'s link shows {shown}"
            post(site, "reset/set_password", {"code": link.split("#")[1], "password": CHOSEN})
            person, _ = signed_in(site, email, CHOSEN)
            assert person("account/me")["name"] == name

        _, cookies = signed_in(site, "ann@example.com", CHOSEN)
        shown = text_at(site, "hgroup p", Path(scratch, "ann"), cookies)
        assert shown == promised, f"Ann's screen says {shown}"

print("The example and the printed links work.")
