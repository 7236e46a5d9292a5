#!/usr/bin/env python3
"""Has each student recite the whole Quran to the built server, ten verses at a time, and checks
the listeners' list. It then corrects the busiest chapter, has each recite it all in one go, moves
those entries to one student, passes one of them round the whole school, and closes
the account of the teacher who gave every code. To try a larger school, set STUDENTS."""
import http.client
import json
import os
import subprocess
import time
from concurrent.futures import ThreadPoolExecutor

PORT = int(os.environ["PORT"])
STUDENTS = int(os.environ.get("STUDENTS", 20))
TEACHER = {"username": "teacher", "password": "a-long-password"}


class Client:
    def __init__(self, cookie=""):
        self.connection = http.client.HTTPConnection("127.0.0.1", PORT, timeout=60)
        self.cookie = cookie

    def call(self, export, status=200, **arguments):
        headers = {
            "content-type": "application/json",
            "origin": f"http://127.0.0.1:{PORT}",
            "cookie": self.cookie,
        }
        self.connection.request("POST", f"/_calls/{export}", json.dumps(arguments), headers)
        reply = self.connection.getresponse()
        body = reply.read()
        assert reply.status == status, (export, reply.status, body)
        self.cookie = self.cookie or reply.getheader("set-cookie").split(";")[0]
        return json.loads(body)


def sign_in_once_started():
    for _ in range(300):
        try:
            teacher = Client()
            teacher.call("account/sign_in", **TEACHER)
            return teacher
        except ConnectionRefusedError:
            time.sleep(0.1)
    raise TimeoutError("the server didn't start")


def check_school(teacher):
    teacher.call("chapters/add_portion", portion="whole")
    code = teacher.call("people/add", name="Hamid", username="hamid", role="teacher")
    teacher.call("account/choose_password", code=code, password=TEACHER["password"])
    hamid = Client()
    hamid.call("account/sign_in", username="hamid", password=TEACHER["password"])
    hamid_id = hamid.call("account/me")["id"]
    for number in range(STUDENTS):
        hamid.call("people/add", name=f"Student {number}", username=f"s{number}", role="student")

    passages = [
        {"chapter_id": row["id"], "first": first, "last": min(first + 9, row["chapter"]["verse_count"])}
        for row in teacher.call("chapters/list")
        for first in range(1, row["chapter"]["verse_count"] + 1, 10)
    ]

    def hear_everything(student_id):
        listener = Client(teacher.cookie)
        for passage in passages:
            listener.call("entries/record", student_id=student_id, **passage)

    ids = teacher.call("roster/student_ids")
    with ThreadPoolExecutor(20) as pool:
        list(pool.map(hear_everything, ids))

    started = time.monotonic()
    summaries = Client(teacher.cookie).call("roster/summaries", ids=ids)
    print(f"{STUDENTS * len(passages)} entries were summed up in {time.monotonic() - started:.3f} s")

    # Every verse has been heard, and no join. Nineteen chapters have ten verses or fewer.
    figures = [(row["verses_heard"], row["open_joins"], row["whole_chapters"]) for row in summaries]
    assert figures == [(6236, len(passages) - 1, 19)] * STUDENTS, figures

    teacher = Client(teacher.cookie)
    baqarah = teacher.call("chapters/list")[1]
    entry_count = teacher.call("chapters/entry_count", id=baqarah["id"])
    assert entry_count == 29 * STUDENTS, entry_count
    change = {"was": baqarah["chapter"], "now": baqarah["chapter"] | {"name": "Al-Baqara"}}
    teacher.call("chapters/update", id=baqarah["id"], change=change, confirmed_entries=entry_count)

    chapters = teacher.call("chapters/list")
    whole = {"chapter_id": chapters[0]["id"], "first": 1, "last_chapter_id": chapters[-1]["id"], "last": 6}
    started = time.monotonic()
    whole_ids = [teacher.call("entries/record", student_id=student_id, **whole) for student_id in ids]
    print(f"{STUDENTS} entries of 114 chapters were recorded in {time.monotonic() - started:.3f} s")
    summaries = teacher.call("roster/summaries", ids=ids)
    figures = [(row["verses_heard"], row["open_joins"], row["whole_chapters"]) for row in summaries]
    assert figures == [(6236, 0, 114)] * STUDENTS, figures

    assert len(teacher.call("roster/names")) == STUDENTS
    started = time.monotonic()
    for entry_id in reversed(whole_ids[1:]):
        teacher.call("entries/move", id=entry_id, student_id=ids[0])
    print(f"{STUDENTS - 1} entries of 114 chapters were moved in {time.monotonic() - started:.3f} s")
    summaries = teacher.call("roster/summaries", ids=ids)
    assert [row["open_joins"] for row in summaries] == [0] + [len(passages) - 1] * (STUDENTS - 1)
    page = teacher.call("register/of_student", student_id=ids[0], chapter_id=baqarah["id"], cursor="")
    assert [entry["id"] for entry in page["listings"]] == whole_ids[1:11], page

    def first_listed(student_id):
        return teacher.call("register/of_student", student_id=student_id, chapter_id=baqarah["id"], cursor="")["listings"][0]

    route, seen = ids + ids[:1], None
    for student_id in route[1:]:
        started = time.monotonic()
        teacher.call("entries/move", id=whole_ids[0], student_id=student_id, seen_move_id=seen)
        seen = first_listed(student_id)["moves"][-1]["id"]
    print(f"an entry of 114 chapters was moved past {STUDENTS - 1} lines in {time.monotonic() - started:.3f} s")
    for number, student_id in enumerate(ids[1:], 1):
        line = first_listed(student_id)
        routes = [move["route"] for move in line["moves"]]
        assert [(it["from"]["id"], it["to"]["id"]) for it in routes] == list(zip(route, route[1:]))
        assert line["kind"]["line"]["id"] == line["moves"][number]["id"], line

    started = time.monotonic()
    change = {"was": change["now"], "now": change["now"] | {"verse_count": 287}}
    refusal = teacher.call("chapters/update", status=400, id=baqarah["id"], change=change)
    print(f"a correction was refused in {time.monotonic() - started:.3f} s")
    assert f"{STUDENTS} entries are in the way" in json.dumps(refusal), refusal

    started = time.monotonic()
    assert len(teacher.call("people/losing_codes", id=hamid_id)) == STUDENTS
    teacher.call("people/set_closed", id=hamid_id, is_closed=True)
    print(f"{STUDENTS} codes were ended in {time.monotonic() - started:.3f} s")
    standings = [person["standing"] for person in teacher.call("people/list")]
    assert standings == ["active", "closed"] + ["needs_a_new_code"] * STUDENTS, standings


settings = {
    "DATA": "data",
    "TEACHER_USERNAME": TEACHER["username"],
    "TEACHER_PASSWORD": TEACHER["password"],
}
with open("server.log", "w") as log:
    server = subprocess.Popen([os.environ["PROGRAM"]], env=os.environ | settings, stdout=log, stderr=log)
    try:
        check_school(sign_in_once_started())
    finally:
        server.terminate()
        server.wait()
