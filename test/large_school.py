#!/usr/bin/env python3
"""Has each student recite the whole Quran to the built server, ten verses at a time, and checks
the listeners' list. To try a larger school, set STUDENTS."""
import http.client
import json
import os
import subprocess
import time
from concurrent.futures import ThreadPoolExecutor

PORT = int(os.environ["PORT"])
STUDENTS = int(os.environ.get("STUDENTS", 20))
TEACHER = {"username": "teacher", "password": "a-long-password"}


class Client:
    def __init__(self, cookie=""):
        self.connection = http.client.HTTPConnection("127.0.0.1", PORT, timeout=60)
        self.cookie = cookie

    def call(self, export, **arguments):
        headers = {
            "content-type": "application/json",
            "origin": f"http://127.0.0.1:{PORT}",
            "cookie": self.cookie,
        }
        self.connection.request("POST", f"/_calls/{export}", json.dumps(arguments), headers)
        reply = self.connection.getresponse()
        body = reply.read()
        assert reply.status == 200, (export, reply.status, body)
        self.cookie = self.cookie or reply.getheader("set-cookie").split(";")[0]
        return json.loads(body)


def sign_in_once_started():
    for _ in range(300):
        try:
            teacher = Client()
            teacher.call("account/sign_in", **TEACHER)
            return teacher
        except ConnectionRefusedError:
            time.sleep(0.1)
    raise TimeoutError("the server didn't start")


def check_school(teacher):
    teacher.call("chapters/add_portion", portion="whole")
    for number in range(STUDENTS):
        teacher.call("people/add", name=f"Student {number}", username=f"s{number}", role="student")

    passages = [
        {"chapter_id": row["id"], "first": first, "last": min(first + 9, row["chapter"]["verse_count"])}
        for row in teacher.call("chapters/list")
        for first in range(1, row["chapter"]["verse_count"] + 1, 10)
    ]

    def hear_everything(student_id):
        listener = Client(teacher.cookie)
        for passage in passages:
            listener.call("entries/record", student_id=student_id, **passage)

    ids = teacher.call("roster/student_ids")
    with ThreadPoolExecutor(20) as pool:
        list(pool.map(hear_everything, ids))

    started = time.monotonic()
    summaries = Client(teacher.cookie).call("roster/summaries", ids=ids)
    print(f"{STUDENTS * len(passages)} entries were summed up in {time.monotonic() - started:.3f} s")

    # Every verse has been heard, and no join. Nineteen chapters have ten verses or fewer.
    figures = [(row["verses_heard"], row["open_joins"], row["whole_chapters"]) for row in summaries]
    assert figures == [(6236, len(passages) - 114, 19)] * STUDENTS, figures


settings = {
    "DATA": "data",
    "TEACHER_USERNAME": TEACHER["username"],
    "TEACHER_PASSWORD": TEACHER["password"],
}
with open("server.log", "w") as log:
    server = subprocess.Popen([os.environ["PROGRAM"]], env=os.environ | settings, stdout=log, stderr=log)
    try:
        check_school(sign_in_once_started())
    finally:
        server.terminate()
        server.wait()
