#!/usr/bin/env python3
# Runs the built server on real sockets with the largest survey that it allows: 20 questions, 20,000
# combinations and 1,000 quotas. It's killed and restarted in the middle. CALLERS says how many
# interviews are active at once, and slow/full-line.sh raises that to the limit. A second run, with
# WIDE_CALLERS, has quotas whose groups list 200,000 answers in all.
import os
import sys
import time
from concurrent.futures import ThreadPoolExecutor

sys.dont_write_bytecode = True
from harness import (
    LARGEST_SIZES, PROMPT, Server, long_survey, name, run_checks, take_calls, widest_survey,
)

MAX_ACTIVE = 1000
CALLERS = int(os.environ.get("CALLERS", 150))
WIDE_CALLERS = int(os.environ.get("WIDE_CALLERS", 5))
INTERVIEWERS = 50

BY_DISTRICT = long_survey(LARGEST_SIZES, 0, 0)
QUESTIONS = BY_DISTRICT["questions"]

# Each of the 200 districts has five overlapping quotas, and the tightest has room for six.
BY_DISTRICT["quotas"] = [
    {
        "name": name(f"d{district}-", i),
        "target": 6 + i,
        "group": {
            name("q", 1): QUESTIONS[1]["answers"],
            name("q", 0): [name("a", district)],
        },
    }
    for district in range(200)
    for i in range(5)
]


# Returns the caller, and the line that ended their screening.
def call_from(server, district):
    answers = [name("a", district)] + [name("a", 0)] * (len(QUESTIONS) - 1)
    return server.screen([("en", answers)])[0]


# Each quota's completed and active interviews.
def counts(server):
    lines = server.coordinator().ask("QUOTAS")
    rows = [dict(word.split("=") for word in line.split()[1:]) for line in lines]
    return [(int(row["completed"]), int(row["active"])) for row in rows]


# The longest correction, which names every question.
def correction(district):
    answers = [district] + [question["answers"][-1] for question in QUESTIONS[1:]]
    return "CORRECT " + " ".join(f"{name('q', q)}={answer}" for q, answer in enumerate(answers))


# A correction that moves a caller to `closed_district` has to get `refusal`.
def interview(server, count, closed_district=0, refusal="ERR full"):
    interviewer = server.interviewer()
    for _ in range(count):
        [answers] = take_calls([interviewer]).values()
        district, closed = answers.split()[0].split("=")[1], name("a", closed_district)
        interviewer.send(correction(closed), correction(district))
        interviewer.expect("OK" if district == closed else refusal, "OK")
        interviewer.send("NOTE " + "n" * 200, "SAY " + "s" * 2000, "DONE")
        interviewer.expect("OK", "OK", "OK", "ENDED completed")
    interviewer.close()


last_lap = time.monotonic()


def lap(what):
    global last_lap
    now = time.monotonic()
    print(f"{now - last_lap:6.2f} s  {what}", flush=True)
    last_lap = now


# Twenty callers race for the six places of one district, and then the rest call. Returns the
# callers and their codes.
def check_admitting(server, pool):
    screened = list(pool.map(lambda _: call_from(server, 0), range(20)))
    assert sum(reply == "BYE unneeded" for _, reply in screened) == 14
    screened += pool.map(lambda i: call_from(server, 1 + i % 199), range(CALLERS - 6))
    codes = [reply.removeprefix("HELD ") for _, reply in screened if reply.startswith("HELD ")]
    assert len(set(codes)) == CALLERS
    if CALLERS == MAX_ACTIVE:
        assert call_from(server, 199)[1] == "BYE busy"
    lap(f"admitted {CALLERS} callers")

    assert len(server.coordinator().ask("NEEDED")) == 199 * 100
    lap("listed the needed combinations")
    return [caller for caller, _ in screened], codes


# Returns the callers on their new connections.
def check_resuming_after_a_kill(server, callers, codes):
    before = counts(server)
    server.kill_and_restart()
    for caller in callers:
        caller.close()
    assert counts(server) == before
    lap("restarted")

    resumed = server.resume(codes)
    assert counts(server) == before
    lap("resumed every interview")
    return resumed


def check_correcting_and_completing(server, pool, callers):
    before = counts(server)
    list(pool.map(lambda _: interview(server, CALLERS // INTERVIEWERS), range(INTERVIEWERS)))
    for caller in callers:
        caller.expect("CONNECTED", "SAID " + "s" * 2000, "BYE completed")
        caller.close()
    assert counts(server) == [(active, 0) for _, active in before]
    question, answer = name("q", 2), name("a", 9)
    assert server.coordinator().ask(f"COUNT {question}") == [f"{CALLERS} {question}={answer}"]
    lap("corrected and completed every interview")


def check_most_quotas():
    with Server(BY_DISTRICT, limits=PROMPT) as server, ThreadPoolExecutor(INTERVIEWERS) as pool:
        callers, codes = check_admitting(server, pool)
        resumed = check_resuming_after_a_kill(server, callers, codes)
        check_correcting_and_completing(server, pool, resumed)


def check_widest_groups():
    survey, expected = widest_survey(), [(2, WIDE_CALLERS - 3)] * 1000
    with Server(survey, limits=PROMPT) as server:
        screened = [call_from(server, i % 163) for i in range(WIDE_CALLERS)]
        assert all(reply.startswith("HELD ") for _, reply in screened)
        interview(server, 2, closed_district=199, refusal="ERR unneeded")
        screened[-1][0].send("QUIT")
        screened[-1][0].expect("WAITING", "OK", "BYE withdrawn")
        assert counts(server) == expected
        lap(f"served {WIDE_CALLERS} callers with the widest groups")

    for answers in survey["quotas"][0]["group"].values():  # All the quotas share this group.
        answers.reverse()
    with Server(survey, keeps_data=True, limits=PROMPT) as server:
        assert counts(server) == expected
        lap("restarted with those groups reordered")


run_checks(check_most_quotas, check_widest_groups)
