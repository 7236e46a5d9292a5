#!/usr/bin/env python3
"""Prints slips to PDF in Chromium, in schools of several sizes, and counts the sheets. A scene can
have the print styles, but isn't split into sheets."""
import base64
import itertools
import json
import os
import re
import shutil
import subprocess
import sys
import time
import urllib.error
import urllib.request

URL = f"http://127.0.0.1:{os.environ['PORT']}"
TEACHER = {"username": "ustadh", "password": "a-long-password"}
PAPERS = {"A4": (8.27, 11.69), "Letter": (8.5, 11)}  # in inches


class Tab:
    """Drives Chromium through its DevTools protocol, which it reads from 3 and writes to 4."""

    def __init__(self, chromium):
        flags = ["--headless", "--remote-debugging-pipe", f"--user-data-dir={os.path.abspath('profile')}"]
        if os.environ.get("STET_NO_BROWSER_SANDBOX"):
            flags.append("--no-sandbox")
        command = ["sh", "-c", 'exec "$@" 3<&0 4>&1 </dev/null >chromium.log 2>&1', "sh", chromium, *flags]
        self.browser = subprocess.Popen(command, stdin=subprocess.PIPE, stdout=subprocess.PIPE)
        self.ids, self.session = itertools.count(1), {}
        target = self.send("Target.createTarget", url="about:blank")
        self.session = self.send("Target.attachToTarget", flatten=True, **target)

    def send(self, method, **params):
        request = {"id": next(self.ids), "method": method, "params": params} | self.session
        self.browser.stdin.write(json.dumps(request).encode() + b"\0")
        self.browser.stdin.flush()
        while True:
            reply = json.loads(b"".join(iter(self.next_byte, b"\0")))
            if reply.get("id") == request["id"]:
                assert "result" in reply, (method, reply)
                return reply["result"]

    def next_byte(self):
        return self.browser.stdout.read(1) or sys.exit("Chromium has stopped")

    def wait_for(self, script):
        for _ in range(600):
            if value := self.send("Runtime.evaluate", expression=script)["result"].get("value"):
                return value
            time.sleep(0.1)
        raise TimeoutError(script)

    def click(self, label):
        self.wait_for(f"""{{
          const control = [...document.querySelectorAll("button, [role=menuitem]")].find(it =>
            it.checkVisibility() && (it.ariaLabel ?? it.innerText.trim()) == "{label}");
          control?.click();
          !!control
        }}""")

    def type(self, name, text):
        self.wait_for(f'document.querySelector("[name={name}]").focus(); true')
        self.send("Input.insertText", text=text)

    def close(self):
        self.browser.stdin.close()
        self.browser.wait()


def check_slip(tab, name, username, people):
    code = tab.wait_for('document.querySelector(".slip .code")?.innerText')
    for paper, (width, height) in PAPERS.items():
        pdf = base64.b64decode(tab.send("Page.printToPDF", paperWidth=width, paperHeight=height)["data"])
        sheets = len(re.findall(rb"/Type /Page\b", pdf))
        assert sheets == 1, f"{name}'s slip took {sheets} sheets of {paper} in a school of {people}"

    tab.send("Emulation.setEmulatedMedia", media="print")
    printed = tab.wait_for("document.body.innerText")
    tab.send("Emulation.setEmulatedMedia", media="")
    assert [line for line in printed.splitlines() if line] == [
        f"For {name}",
        f"Open {URL}/welcome within a week, and choose a password with this code.",
        code,
        f"Then sign in with the username {username}.",
    ], printed
    tab.click("Done")


def check_slips(tab):
    client = urllib.request.build_opener(urllib.request.ProxyHandler({}), urllib.request.HTTPCookieProcessor())

    def call(export, **arguments):
        headers = {"content-type": "application/json", "origin": URL}
        request = urllib.request.Request(f"{URL}/_calls/{export}", json.dumps(arguments).encode(), headers)
        return json.load(client.open(request, timeout=60))

    for _ in range(300):
        try:
            call("account/sign_in", **TEACHER)
            break
        except urllib.error.URLError:
            time.sleep(0.1)

    call("people/add", name="Zayd", username="zayd", role="student")
    tab.send("Page.navigate", url=URL)
    for name, text in TEACHER.items():
        tab.type(name, text)
    tab.click("Sign in")
    tab.wait_for('!!document.querySelector("nav")')

    for people in [6, 25, 300]:
        # These sort after Zayd, who is then on the table's first page.
        for number in range(len(call("people/list")), people - 1):
            call("people/add", name=f"Zubayr {number}", username=f"zubayr{number}", role="student")
        tab.send("Page.navigate", url=f"{URL}/people")
        tab.click("Add a person")
        tab.type("name", f"Musa {people}")
        tab.type("username", f"musa{people}")
        tab.click("Add")
        check_slip(tab, f"Musa {people}", f"musa{people}", people)
        for label in ["Manage Zayd", "Give a new code", "Make a code"]:
            tab.click(label)
        check_slip(tab, "Zayd", "zayd", people)


chromium = next(filter(None, map(shutil.which, ["chromium", "chromium-browser", "google-chrome"])), None)
if not chromium:
    with open(os.environ["SKIP_FILE"], "w") as reason:
        reason.write("Chromium isn't on the PATH.")
    sys.exit()

settings = {"DATA": "data", "TEACHER_USERNAME": TEACHER["username"], "TEACHER_PASSWORD": TEACHER["password"]}
with open("server.log", "w") as log:
    tab = Tab(chromium)
    server = subprocess.Popen([os.environ["PROGRAM"]], env=os.environ | settings, stdout=log, stderr=log)
    try:
        check_slips(tab)
    finally:
        server.terminate()
        server.wait()
        tab.close()
