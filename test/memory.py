#!/usr/bin/env python3
# Checks that however little memory the built server has, a caller who is held can be completed.
import sys
import time

sys.dont_write_bytecode = True
from harness import EXAMPLE, Server, all_send, call, long_survey, take_calls

WIDEST = long_survey([200, 10, 10] + [1] * 17, 1000, 163, target=1000)


def first_answers(survey):
    return "en", [question["answers"][0] for question in survey["questions"]]


# Returns how many of 20 callers were completed, one after another.
def complete_in_turn(survey, megabytes, who):
    with Server(survey, megabytes) as server:
        if server.refusal is not None:
            assert "the survey needs more memory" in server.refusal, server.refusal
            return 0

        time.sleep(2)
        ivy, completed = server.interviewer(), 0
        for _ in range(20):
            for caller, _ in call([who]):
                take_calls([ivy])
                all_send([ivy], "DONE", "OK", "ENDED completed")
                caller.close()
                completed += 1
        return completed


for megabytes in [128, 160, 168]:
    complete_in_turn(WIDEST, megabytes, first_answers(WIDEST))
assert complete_in_turn(WIDEST, 256, first_answers(WIDEST)) == 20
assert complete_in_turn(EXAMPLE, 32, ("en", ["18-29", "female", "gulu", "rural"])) == 20
