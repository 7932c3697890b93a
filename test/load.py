#!/usr/bin/env python3
# Runs the built server on real sockets with the largest survey that it allows: 20 questions, 20,000
# combinations and 1,000 quotas. It's killed and restarted in the middle. CALLERS says how many
# interviews are active at once, and slow/full-line.sh raises that to the limit. A second run, with
# WIDE_CALLERS, has quotas whose groups list 200,000 answers in all.
import json
import os
import resource
import socket
import subprocess
import time
from concurrent.futures import ThreadPoolExecutor

PORT = int(os.environ["PORT"])
INTERVIEWER_TOKEN, COORDINATOR_TOKEN = "i" * 32, "c" * 32
MAX_ACTIVE = 1000
CALLERS = int(os.environ.get("CALLERS", 150))
WIDE_CALLERS = int(os.environ.get("WIDE_CALLERS", 5))
INTERVIEWERS = 50


def name(prefix, number):
    return f"{prefix}{number}".ljust(32, "_")


SIZES = [200, 10, 10] + [1] * 17
QUESTIONS = [
    {
        "name": name("q", q),
        "answers": [name("a", a) for a in range(size)],
        "prompts": {"en": "?" * 2000},
    }
    for q, size in enumerate(SIZES)
]

# Each of the 200 districts has five overlapping quotas, and the tightest has room for six.
QUOTAS = [
    {
        "name": name(f"d{district}-", i),
        "target": 6 + i,
        "group": {
            name("q", 1): QUESTIONS[1]["answers"],
            name("q", 0): [name("a", district)],
        },
    }
    for district in range(200)
    for i in range(5)
]

# Each of these lists 200 answers: 163 districts, and every answer to the other questions.
WIDE_QUOTAS = [
    {
        "name": name("w", i),
        "target": MAX_ACTIVE,
        "group": {question["name"]: question["answers"][:163] for question in QUESTIONS},
    }
    for i in range(1000)
]


class Client:
    def __init__(self, *lines):
        self.socket = socket.create_connection(("127.0.0.1", PORT), timeout=60)
        self.reader = self.socket.makefile(encoding="utf-8")
        assert self.read() == "HELLO en"
        self.send(*lines)

    def send(self, *lines):
        self.socket.sendall("".join(line + "\n" for line in lines).encode())

    def read(self):
        return self.reader.readline().rstrip("\n")

    def expect(self, *lines):
        for line in lines:
            actual = self.read()
            assert actual == line, (actual, line)

    def close(self):
        self.reader.close()
        self.socket.close()


def start(quotas, data):
    with open("survey.json", "w") as file:
        json.dump({"languages": ["en"], "questions": QUESTIONS, "quotas": quotas}, file)
    server = subprocess.Popen(
        [os.environ["PROGRAM"], "--listen", f"127.0.0.1:{PORT}"]
        + ["--survey", "survey.json", "--data", data],
        env={
            **os.environ,
            "INTERVIEWERS": f"ivy:{INTERVIEWER_TOKEN}",
            "COORDINATORS": f"cora:{COORDINATOR_TOKEN}",
        },
        stdout=subprocess.PIPE,
    )
    assert server.stdout.readline().startswith(b"listening on")
    return server


def screen(district):
    answers = [district] + [0] * (len(SIZES) - 1)
    caller = Client("CALL en", *(f"ANSWER {name('a', answer)}" for answer in answers))
    for _ in answers:
        assert caller.read().startswith("ASK ")
    return caller, caller.read()


def listing(request):
    coordinator = Client(f"COORDINATOR {COORDINATOR_TOKEN}", request)
    coordinator.expect("OK")
    lines = [coordinator.read() for _ in range(int(coordinator.read().removeprefix("OK ")))]
    coordinator.close()
    return lines


def counts():
    rows = [dict(word.split("=") for word in line.split()[1:]) for line in listing("QUOTAS")]
    return [(int(row["completed"]), int(row["active"])) for row in rows]


# The longest correction, which names every question.
def correction(district):
    answers = [district] + [question["answers"][-1] for question in QUESTIONS[1:]]
    return "CORRECT " + " ".join(f"{name('q', q)}={answer}" for q, answer in enumerate(answers))


# A correction that moves a caller to `closed_district` has to get `refusal`.
def interview(count, closed_district=0, refusal="ERR full"):
    interviewer = Client(f"INTERVIEWER {INTERVIEWER_TOKEN} en")
    interviewer.expect("OK")
    for _ in range(count):
        interviewer.send("READY")
        interviewer.expect("OK")
        notice = interviewer.read()
        assert notice.startswith("INTERVIEW ")
        district, closed = notice.split()[3].split("=")[1], name("a", closed_district)
        interviewer.send(correction(closed), correction(district))
        interviewer.expect("OK" if district == closed else refusal, "OK")
        interviewer.send("NOTE " + "n" * 200, "SAY " + "s" * 2000, "DONE")
        interviewer.expect("OK", "OK", "OK", "ENDED completed")
    interviewer.close()


last_lap = time.monotonic()


def lap(what):
    global last_lap
    now = time.monotonic()
    print(f"{now - last_lap:6.2f} s  {what}", flush=True)
    last_lap = now


_, most_files = resource.getrlimit(resource.RLIMIT_NOFILE)
resource.setrlimit(resource.RLIMIT_NOFILE, (min(most_files, 8192), most_files))

server = start(QUOTAS, "data")
try:
    with ThreadPoolExecutor(INTERVIEWERS) as pool:
        # Twenty callers race for the six places of one district, and then the rest call.
        screened = list(pool.map(screen, [0] * 20))
        assert sum(reply == "BYE unneeded" for _, reply in screened) == 14
        screened += pool.map(screen, [1 + i % 199 for i in range(CALLERS - 6)])
        codes = [reply[5:] for _, reply in screened if reply.startswith("HELD ")]
        assert len(set(codes)) == CALLERS
        if CALLERS == MAX_ACTIVE:
            assert screen(199)[1] == "BYE busy"
        lap(f"admitted {CALLERS} callers")

        assert len(listing("NEEDED")) == 199 * 100
        lap("listed the needed combinations")

        before = counts()
        server.kill()
        server.wait()
        for caller, _ in screened:
            caller.close()
        server = start(QUOTAS, "data")
        assert counts() == before
        lap("restarted")

        callers = [Client(f"RESUME {code}") for code in codes]
        for caller, code in zip(callers, codes):
            caller.expect(f"HELD {code}", "WAITING")
        lap("resumed every interview")

        list(pool.map(interview, [CALLERS // INTERVIEWERS] * INTERVIEWERS))
        for caller in callers:
            caller.expect("CONNECTED", "SAID " + "s" * 2000, "BYE completed")
            caller.close()
        assert counts() == [(active, 0) for _, active in before]
        assert listing(f"COUNT {name('q', 2)}") == [f"{CALLERS} {name('q', 2)}={name('a', 9)}"]
        lap("corrected and completed every interview")

    server.terminate()
    assert server.wait(10) == 0

    server = start(WIDE_QUOTAS, "wide-data")
    screened = [screen(i % 163) for i in range(WIDE_CALLERS)]
    assert all(reply.startswith("HELD ") for _, reply in screened)
    interview(2, closed_district=199, refusal="ERR unneeded")
    screened[-1][0].send("QUIT")
    screened[-1][0].expect("WAITING", "OK", "BYE withdrawn")
    assert counts() == [(2, WIDE_CALLERS - 3)] * 1000
    lap(f"served {WIDE_CALLERS} callers with the widest groups")

    server.terminate()
    assert server.wait(10) == 0

    for quota in WIDE_QUOTAS:
        for answers in quota["group"].values():
            answers.reverse()
    server = start(WIDE_QUOTAS, "wide-data")
    assert counts() == [(2, WIDE_CALLERS - 3)] * 1000
    lap("restarted with those groups reordered")

    server.terminate()
    assert server.wait(10) == 0
finally:
    server.kill()
