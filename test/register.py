#!/usr/bin/env python3
# Fills the built server's register with RECORDS interviews on the example's questions, and checks
# that changes stay quick and that listings hold nobody up. A second run fills a small memory.
# slow/full-register.sh raises RECORDS to 100,000.
import itertools
import json
import os
import socket
import statistics
import subprocess
import time
from collections import Counter
from concurrent.futures import ThreadPoolExecutor

PORT = int(os.environ["PORT"])
RECORDS = int(os.environ.get("RECORDS", 30_000))
INTERVIEWER_TOKEN, COORDINATOR_TOKEN = "i" * 32, "c" * 32
INTERVIEWERS = 50
QUESTIONS = {
    "age": ["18-29", "30-49", "50+"],
    "sex": ["female", "male"],
    "district": ["gulu", "mbale", "wakiso"],
    "area": ["rural", "urban"],
}
COMBINATIONS = itertools.cycle(itertools.product(*QUESTIONS.values()))

# The answers of each completed interview, as its interviewer saw them, by number.
completed = {}


class Client:
    def __init__(self, *lines):
        self.socket = socket.create_connection(("127.0.0.1", PORT), timeout=60)
        self.reader = self.socket.makefile(encoding="utf-8")
        assert self.read() == "HELLO en"
        self.send(*lines)

    def send(self, *lines):
        self.socket.sendall("".join(line + "\n" for line in lines).encode())

    def read(self):
        return self.reader.readline().rstrip("\n")

    def do(self, line):
        self.send(line)
        assert self.read() == "OK"

    def read_list(self):
        return [self.read() for _ in range(int(self.read().removeprefix("OK ")))]


def start(data="data", **settings):
    questions = [
        {"name": name, "answers": answers, "prompts": {"en": "?"}}
        for name, answers in QUESTIONS.items()
    ]
    quotas = [
        {"name": answer, "target": 1_000_000, "group": {name: [answer]}}
        for name, answers in QUESTIONS.items()
        for answer in answers
    ]
    with open("survey.json", "w") as file:
        json.dump({"languages": ["en"], "questions": questions, "quotas": quotas}, file)
    server = subprocess.Popen(
        [os.environ["PROGRAM"], "--listen", f"127.0.0.1:{PORT}"]
        + ["--survey", "survey.json", "--data", data],
        env={
            **os.environ,
            **settings,
            "INTERVIEWERS": f"ivy:{INTERVIEWER_TOKEN}",
            "COORDINATORS": f"cora:{COORDINATOR_TOKEN}",
        },
        stdout=subprocess.PIPE,
    )
    assert server.stdout.readline().startswith(b"listening on")
    return server


def sign_in(line):
    client = Client(line)
    assert client.read() == "OK"
    return client


def new_coordinator():
    return sign_in(f"COORDINATOR {COORDINATOR_TOKEN}")


def screen(count):
    callers = [
        Client("CALL en", *(f"ANSWER {answer}" for answer in next(COMBINATIONS)))
        for _ in range(count)
    ]
    for caller in callers:
        assert all(caller.read().startswith("ASK ") for _ in QUESTIONS)
    return callers, [caller.read() for caller in callers]


def admit(count):
    callers, replies = screen(count)
    for caller, reply in zip(callers, replies):
        assert reply.startswith("HELD ") and caller.read() == "WAITING"
    return callers


def take_call(interviewer):
    interviewer.do("READY")
    _, number, _, answers = interviewer.read().split(" ", 3)
    completed[int(number)] = answers
    return number


def finish(interviewers):
    for interviewer in interviewers:
        interviewer.send("DONE")
    for interviewer in interviewers:
        assert [interviewer.read(), interviewer.read()] == ["OK", "ENDED completed"]


def timed(action):
    began = time.monotonic()
    action()
    return time.monotonic() - began


# The median seconds that each kind of change takes.
def time_changes(interviewer):
    coordinator, callers, rounds = new_coordinator(), [], []
    for _ in range(50):
        times = {"admission": timed(lambda: callers.extend(admit(1)))}
        number = take_call(interviewer)
        times["DONE"] = timed(lambda: finish([interviewer]))
        times["STRIKE"] = timed(lambda: coordinator.do(f"STRIKE {number} duplicate"))
        times["RESTORE"] = timed(lambda: coordinator.do(f"RESTORE {number}"))
        rounds.append(times)
    return {kind: statistics.median(times[kind] for times in rounds) for kind in rounds[0]}


def expected_records():
    return [f"{number} counted ivy en {completed[number]}" for number in sorted(completed)]


def without_dates(lines):
    return [" ".join(words[:2] + words[3:]) for words in map(str.split, lines)]


def check_calls_go_on(interviewer, request):
    [caller] = admit(1)
    take_call(interviewer)
    assert caller.read() == "CONNECTED"

    def speak():
        caller.do("SAY hello")
        assert interviewer.read() == "SAID hello"

    # The requests are sent at once, and the unknown command after them ends the connection.
    coordinator, delays, began = new_coordinator(), [], time.monotonic()
    repeats = 20
    coordinator.send(*[request] * repeats, "BYE")
    with ThreadPoolExecutor(1) as pool:
        reading = pool.submit(lambda: all(iter(lambda: coordinator.socket.recv(1 << 20), b"")))
        while not reading.done():
            delays.append(timed(speak))
        reading.result()

    each = (time.monotonic() - began) / repeats
    print(f"{request}: {each:.3f} s each, speech waited at most {max(delays):.3f} s")
    # Speech passes in the middle of a request. Work gives way only every few milliseconds.
    assert statistics.median(delays) < max(each / 2, 0.01)
    finish([interviewer])


server = start()
try:
    interviewers = [sign_in(f"INTERVIEWER {INTERVIEWER_TOKEN} en") for _ in range(INTERVIEWERS)]
    ivy = interviewers[0]
    with_few = time_changes(ivy)
    while len(completed) < RECORDS:
        callers = admit(INTERVIEWERS)
        for interviewer in interviewers:
            take_call(interviewer)
        finish(interviewers)

    # This coordinator stops reading, and later gets the register as it was when they asked.
    stalled, as_asked = new_coordinator(), expected_records()
    stalled.send("SAMPLE")
    assert stalled.read() == f"OK {len(as_asked)}"
    for kind, seconds in time_changes(ivy).items():
        print(f"{kind}: {with_few[kind]:.4f} s with a few records, {seconds:.4f} s with {RECORDS}")
        assert seconds < 5 * with_few[kind] + 0.02
    new_coordinator().do(f"STRIKE {len(as_asked)} duplicate")
    assert without_dates([stalled.read() for _ in as_asked]) == as_asked
    stalled.do(f"RESTORE {len(as_asked)}")

    check_calls_go_on(ivy, "SAMPLE")
    check_calls_go_on(ivy, "COUNT age sex district area BY LANG DAY")

    server.kill()
    server.wait()
    began = time.monotonic()
    server = start()
    print(f"restarted in {time.monotonic() - began:.2f} s")
    cora = new_coordinator()
    cora.send("SAMPLE", "COUNT age sex district area", "QUOTAS")
    assert without_dates(cora.read_list()) == expected_records()
    kinds = Counter(completed.values())
    assert cora.read_list() == [f"{kinds[answers]} {answers}" for answers in sorted(kinds)]
    given = Counter(word.split("=")[1] for line in completed.values() for word in line.split())
    assert [line.split()[2] for line in cora.read_list()] == [
        f"completed={given[answer]}" for answers in QUESTIONS.values() for answer in answers
    ]

    server.terminate()
    assert server.wait(10) == 0

    server = start("small-data", STET_MEMORY="32M")
    ivy = sign_in(f"INTERVIEWER {INTERVIEWER_TOKEN} en")
    early = admit(1)
    take_call(ivy)
    interviewers = [sign_in(f"INTERVIEWER {INTERVIEWER_TOKEN} en") for _ in range(INTERVIEWERS)]
    replies, total = [], 1
    while "BYE down" not in replies:
        assert total < RECORDS
        callers, replies = screen(INTERVIEWERS)
        held = sum(reply.startswith("HELD ") for reply in replies)
        assert held + replies.count("BYE down") == INTERVIEWERS
        for interviewer in interviewers[:held]:
            take_call(interviewer)
        finish(interviewers[:held])
        total += held

    print(f"32 MB was full at {total} records")
    finish([ivy])
    cora = new_coordinator()
    for line in ["STRIKE 1 duplicate", "STRIKE 2 duplicate", "RESTORE 2"]:
        cora.do(line)
    cora.send("COUNT", "SAMPLE")
    assert cora.read_list() == [str(total - 1)] and len(cora.read_list()) == total

    server.terminate()
    assert server.wait(10) == 0
finally:
    server.kill()
