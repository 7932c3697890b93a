#!/usr/bin/env python3
# Checks that however little memory the built server has, a caller who is held can be completed.
# ROUNDS says how many surveys are drawn, and slow/any-memory.sh raises that.
import os
import random
import sys
import time

sys.dont_write_bytecode = True
from harness import (
    EXAMPLE, LARGEST_SIZES, Server, all_send, complete, long_survey, run_checks, take_calls,
    widest_survey,
)

WIDEST = widest_survey()
LONGEST = long_survey([1] * 20, 1, 0)


def first_answers(survey):
    return "en", [question["answers"][0] for question in survey["questions"]]


# Returns how many of 20 callers were completed, one after another.
def complete_in_turn(survey, megabytes, who):
    with Server(survey, megabytes) as server:
        if server.refusal is not None:
            assert "the survey needs more memory" in server.refusal, server.refusal
            return 0

        time.sleep(2)
        ivy, completed = server.interviewer(), 0
        for _ in range(20):
            for caller, _ in server.call([who]):
                take_calls([ivy])
                complete([ivy])
                caller.close()
                completed += 1
        return completed


def check_one_call_at_a_time():
    for megabytes in [128, 160, 168]:
        complete_in_turn(WIDEST, megabytes, first_answers(WIDEST))
    assert complete_in_turn(WIDEST, 256, first_answers(WIDEST)) == 20
    assert complete_in_turn(EXAMPLE, 32, ("en", ["18-29", "female", "gulu", "rural"])) == 20


# Crowds of callers come until some are turned away, and more wait in the screening. Then everybody
# who is held has an interviewer, and they all save each kind of change at once.
def complete_a_crowd(survey, megabytes, crowd, screening):
    with Server(survey, megabytes) as server:
        if server.refusal is not None:
            assert "the survey needs more memory" in server.refusal, server.refusal
            return "refused"

        # Two connections each have to stay under the listener's limit, of 25 to a megabyte.
        most = min(10 * megabytes, 1000)
        held = server.call([first_answers(survey)])
        assert held, "a server that starts has room for a caller"
        while len(held) < most:
            size = min(crowd, most - len(held))
            admitted = server.call([first_answers(survey)] * size)
            held += admitted
            if len(admitted) < size:
                break

        waiting = [server.connect("CALL en") for _ in range(screening)]
        interviewers = [server.interviewer(number) for number in range(len(held))]
        take_calls(interviewers)
        all_send(interviewers, "NOTE " + "n" * 200, "OK")
        pairs = (f"{each['name']}={each['answers'][0]}" for each in survey["questions"])
        all_send(interviewers, "CORRECT " + " ".join(pairs), "OK")
        complete(interviewers)
        for client in waiting + interviewers + [caller for caller, _ in held]:
            client.close()

    with Server(survey, megabytes, keeps_data=True) as server:
        assert server.refusal is None, server.refusal
        all_send([server.coordinator()], "COUNT", "OK 1", str(len(held)))
    return f"completed {len(held)}"


def check_crowds_on_drawn_surveys():
    for seed in range(int(os.environ.get("ROUNDS", 6))):
        draw = random.Random(seed)
        sizes = LARGEST_SIZES[: draw.choice([1, 4, 20, 20])]
        shape = draw.choice([(1, 0), (1, 0), (1000, 0), (300, 1), (30, 200), (100, 200)])
        megabytes = draw.randint(16, int(os.environ.get("MOST_MEGABYTES", 36)))
        megabytes += shape[0] * shape[1] // 1000
        crowd, screening = draw.choice([1, 50, 300]), draw.choice([0, 50])
        drawn = f"{len(sizes)} questions, quotas {shape}, {megabytes} MB, {crowd} at once:"
        print(drawn, flush=True)
        print("  " + complete_a_crowd(long_survey(sizes, *shape), megabytes, crowd, screening))


# Interviews that were admitted with plenty of memory are restarted with the least that's accepted.
def check_restart_with_least_memory():
    with Server(LONGEST, 256) as server:
        admitted = server.call([first_answers(LONGEST)] * 400)
        for caller, _ in admitted:
            caller.close()

    for megabytes in range(16, 65):
        with Server(LONGEST, megabytes, keeps_data=True) as server:
            if server.refusal is not None:
                assert "the survey needs more memory" in server.refusal and megabytes < 64
                continue
            interviewers = [server.interviewer(number) for number in range(400)]
            callers = server.resume([code for _, code in admitted])
            take_calls(interviewers)
            complete(interviewers)
            for client in callers + interviewers:
                client.close()
            break


# More connections come than README.md promises room for. A change may then fail, but it's answered,
# and it works once they've gone.
def check_too_many_connections():
    with Server(LONGEST, 32) as server:
        ivy, held = server.interviewer(), server.call([first_answers(LONGEST)] * 200)
        take_calls([ivy])
        idle = [server.connect() for _ in range(300)]
        held += server.call([first_answers(LONGEST)] * 300)
        idle += [server.connect() for _ in range(800 - len(held) - len(idle))]
        ivy.send("NOTE in a crowd")
        assert ivy.read() in ["OK", "ERR down"]
        for client in idle:
            client.close()
        time.sleep(1)
        complete([ivy])


run_checks(
    check_one_call_at_a_time,
    check_crowds_on_drawn_surveys,
    check_restart_with_least_memory,
    check_too_many_connections,
)
