#!/usr/bin/env python3
# Fills the built server's register with RECORDS interviews on the example's questions, and checks
# that changes stay quick and that listings hold nobody up. A second run fills a small memory.
# slow/full-register.sh raises RECORDS to 100,000.
import itertools
import os
import statistics
import sys
import time
from collections import Counter
from concurrent.futures import ThreadPoolExecutor

sys.dont_write_bytecode = True
from harness import PROMPT, Server, complete, fill_register, name, run_checks, take_calls, timed

RECORDS = int(os.environ.get("RECORDS", 30_000))
INTERVIEWERS = 50
QUESTIONS = {
    "age": ["18-29", "30-49", "50+"],
    "sex": ["female", "male"],
    "district": ["gulu", "mbale", "wakiso"],
    "area": ["rural", "urban"],
}
COMBINATIONS = itertools.cycle(itertools.product(*QUESTIONS.values()))
SURVEY = {
    "languages": ["en"],
    "questions": [
        {"name": question, "answers": answers, "prompts": {"en": "?"}}
        for question, answers in QUESTIONS.items()
    ],
    "quotas": [
        {"name": answer, "target": 1_000_000, "group": {question: [answer]}}
        for question, answers in QUESTIONS.items()
        for answer in answers
    ],
}

# The answers of each completed interview, as its interviewer saw them, by number.
completed = {}


def next_call():
    return "en", next(COMBINATIONS)


def admit(server, count):
    callers = [caller for caller, _ in server.call([next_call() for _ in range(count)])]
    assert len(callers) == count
    for caller in callers:
        caller.expect("WAITING")
    return callers


# The median seconds that each kind of change takes.
def time_changes(server, interviewer):
    coordinator, callers, rounds = server.coordinator(), [], []
    for _ in range(50):
        times = {"admission": timed(lambda: callers.extend(admit(server, 1)))}
        [(number, answers)] = take_calls([interviewer]).items()
        completed[number] = answers
        times["DONE"] = timed(lambda: complete([interviewer]))
        times["STRIKE"] = timed(lambda: coordinator.do(f"STRIKE {number} duplicate"))
        times["RESTORE"] = timed(lambda: coordinator.do(f"RESTORE {number}"))
        rounds.append(times)
    return {kind: statistics.median(times[kind] for times in rounds) for kind in rounds[0]}


def expected_records():
    by = name("i", 0)
    return [f"{number} counted {by} en {completed[number]}" for number in sorted(completed)]


def without_dates(lines):
    return [" ".join(words[:2] + words[3:]) for words in map(str.split, lines)]


# A coordinator stops reading meanwhile, and later gets the register as it was when they asked.
def check_changes_stay_quick(server, interviewer, with_few):
    stalled, as_asked = server.coordinator(), expected_records()
    stalled.send("SAMPLE")
    stalled.expect(f"OK {len(as_asked)}")
    for kind, seconds in time_changes(server, interviewer).items():
        print(f"{kind}: {with_few[kind]:.4f} s with a few records, {seconds:.4f} s with {RECORDS}")
        assert seconds < 5 * with_few[kind] + 0.02
    server.coordinator().do(f"STRIKE {len(as_asked)} duplicate")
    assert without_dates([stalled.read() for _ in as_asked]) == as_asked
    stalled.do(f"RESTORE {len(as_asked)}")


def check_calls_go_on(server, interviewer, request):
    [caller] = admit(server, 1)
    completed.update(take_calls([interviewer]))
    caller.expect("CONNECTED")

    def speak():
        caller.do("SAY hello")
        interviewer.expect("SAID hello")

    # The requests are sent at once, and the unknown command after them ends the connection.
    coordinator, delays, began = server.coordinator(), [], time.monotonic()
    repeats = 20
    coordinator.send(*[request] * repeats, "BYE")
    with ThreadPoolExecutor(1) as pool:
        reading = pool.submit(lambda: all(iter(lambda: coordinator.socket.recv(1 << 20), b"")))
        while not reading.done():
            delays.append(timed(speak))
        reading.result()

    each = (time.monotonic() - began) / repeats
    print(f"{request}: {each:.3f} s each, speech waited at most {max(delays):.3f} s")
    # Speech passes in the middle of a request. Work gives way only every few milliseconds.
    assert statistics.median(delays) < max(each / 2, 0.01)
    complete([interviewer])


def check_records_outlast_a_kill(server):
    print(f"restarted in {timed(server.kill_and_restart):.2f} s")
    cora = server.coordinator()
    cora.send("SAMPLE", "COUNT age sex district area", "QUOTAS")
    assert without_dates(cora.read_list()) == expected_records()
    kinds = Counter(completed.values())
    assert cora.read_list() == [f"{kinds[answers]} {answers}" for answers in sorted(kinds)]
    given = Counter(word.split("=")[1] for line in completed.values() for word in line.split())
    assert [line.split()[2] for line in cora.read_list()] == [
        f"completed={given[answer]}" for answers in QUESTIONS.values() for answer in answers
    ]


def check_large_register():
    with Server(SURVEY, limits=PROMPT) as server:
        interviewers = [server.interviewer() for _ in range(INTERVIEWERS)]
        ivy = interviewers[0]
        with_few = time_changes(server, ivy)
        while len(completed) < RECORDS:
            callers = admit(server, INTERVIEWERS)
            completed.update(take_calls(interviewers))
            complete(interviewers)
            for caller in callers:
                caller.close()

        check_changes_stay_quick(server, ivy, with_few)
        check_calls_go_on(server, ivy, "SAMPLE")
        check_calls_go_on(server, ivy, "COUNT age sex district area BY LANG DAY")
        check_records_outlast_a_kill(server)


def check_changes_with_memory_full():
    with Server(SURVEY, 32, limits=PROMPT) as server:
        ivy, [early] = server.interviewer(), admit(server, 1)
        take_calls([ivy])
        total = 1 + fill_register(server, next_call, at_once=INTERVIEWERS)
        print(f"32 MB was full at {total} records")
        assert total < RECORDS

        complete([ivy])
        early.expect("CONNECTED", "BYE completed")
        cora = server.coordinator()
        for line in ["STRIKE 1 duplicate", "STRIKE 2 duplicate", "RESTORE 2"]:
            cora.do(line)
        cora.send("COUNT", "SAMPLE")
        assert cora.read_list() == [str(total - 1)] and len(cora.read_list()) == total


run_checks(check_large_register, check_changes_with_memory_full)
