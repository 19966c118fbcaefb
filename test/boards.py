#!/usr/bin/env python3
"""Runs six copies of the built program, $PROGRAM, on pseudo-terminals, in a very large lab.

It does so with no plan, then with one, and then with zones too.
"""
import fcntl
import json
import os
import pty
import struct
import subprocess
import termios
import threading
import time
from datetime import datetime, timedelta, timezone

STUDENTS, SUBMISSIONS, TESTS = 1000, 50, 30
ASSISTANTS, VISITS_EACH = 6, 10
ABSENT = 100


def wait_until(condition, what):
    deadline = time.monotonic() + 45
    while not condition():
        assert time.monotonic() < deadline, f"gave up waiting for {what}"
        time.sleep(0.02)


class Board:
    def __init__(self, lab, assistant, zone):
        self.keyboard, terminal = pty.openpty()
        fcntl.ioctl(terminal, termios.TIOCSWINSZ, struct.pack("4H", 24, 100, 0, 0))
        command = [os.environ["PROGRAM"], lab, "--as", assistant] + (["--zone", zone] if zone else [])
        self.process = subprocess.Popen(command, stdin=terminal, stdout=terminal)
        os.close(terminal)
        self.output = b""
        threading.Thread(target=self.read_output, daemon=True).start()

    def read_output(self):
        try:
            while piece := os.read(self.keyboard, 65536):
                self.output += piece
        except OSError:
            pass  # On Linux, this is how a read says that the program has closed the terminal.

    def wait_for(self, text):
        wait_until(lambda: text.encode() in self.output, text)


def result(student, passed, minutes_ago):
    names = [f"test_{number}" for number in range(TESTS)]
    at = datetime.now(timezone.utc) - timedelta(minutes=minutes_ago)
    fields = {"at": at.isoformat(), "student": student, "passed": names[:passed], "failed": names[passed:]}
    return json.dumps(fields) + "\n"


def write_plan(lab):
    plan = {
        "exercises": [{"name": f"part_{number}", "tests": [f"test_{number}"]} for number in range(TESTS)],
        "starts": (datetime.now(timezone.utc) - timedelta(hours=2)).isoformat(),
        "students": [{"name": f"s{number}", "seat": f"r{number}"} for number in range(STUDENTS + ABSENT)],
    }
    with open(f"{lab}/plan.json", "w") as file:
        json.dump(plan, file)


def run_lab(lab, has_plan, zones=[None] * ASSISTANTS):
    os.mkdir(lab)
    if has_plan:
        write_plan(lab)
    with open(f"{lab}/results.jsonl", "w") as results:
        # Each tenth student's first line has the wrong year, which mustn't hide their later ones.
        results.writelines(result(f"s{number}", TESTS, -10**6) for number in range(0, STUDENTS, 10))
        # The newest come first, so every line is dated before its student's one above.
        for age in range(1, SUBMISSIONS + 1):
            results.writelines(result(f"s{number}", number % TESTS, age) for number in range(STUDENTS))

    boards = [Board(lab, f"assistant{number}", zone) for number, zone in enumerate(zones)]
    try:
        for board in boards:
            board.wait_for(f"{STUDENTS} stuck")
            board.wait_for(f"Holding back {STUDENTS // 10} reports")
            if has_plan:
                board.wait_for(f"{STUDENTS + ABSENT:,} students")

        with open(f"{lab}/results.jsonl", "a") as results:
            results.write(result("latecomer", 0, 120))
        for board in boards:
            board.wait_for("latecomer")

        if has_plan:
            os.write(boards[0].keyboard, b"o")
            boards[0].wait_for("part_10")
            os.write(boards[0].keyboard, b"\x1b[27u")  # Escape, in a form that can't be read as Alt

        # Everyone takes the next student and finishes with them, as fast as the boards can go.
        for board in boards:
            os.write(board.keyboard, b"nd" * VISITS_EACH + b"q")
        for board in boards:
            assert board.process.wait(45) == 0
    finally:
        for board in boards:
            board.process.kill()

    with open(f"{lab}/visits.jsonl") as log:
        entries = [json.loads(line) for line in log]
    actions = [entry["action"] for entry in entries]
    visited = [student for action in actions for student in action.get("start", [])]
    assert len(visited) == len(set(visited)) == ASSISTANTS * VISITS_EACH, visited
    assert len(actions) == 2 * len(visited) and visited[0] == "latecomer", actions
    return entries


run_lab("lab", has_plan=False)
run_lab("planned", has_plan=True)

# The student s12 sits at r12. Nobody sits in the last zone, so that board looks through the whole queue.
ZONES = ["R1", "R1", "R2", "R3", "R4", "Z"]
for entry in run_lab("zoned", has_plan=True, zones=ZONES):
    zone = ZONES[int(entry["assistant"].removeprefix("assistant"))]
    for student in entry["action"].get("start", []):
        assert zone == "Z" or student == "latecomer" or student[1] == zone[1], entry
