#!/usr/bin/env python3
# Fills the built server's memory with records, and checks that every list is still answered.
# slow/full-lists.sh raises MEGABYTES to 64, which holds about 58,000.
import copy
import os
import random
import sys

sys.dont_write_bytecode = True
from harness import (
    EXAMPLE, LARGEST_SIZES, Server, complete, fill_register, long_survey, name, run_checks,
    take_calls,
)

MEGABYTES = int(os.environ.get("MEGABYTES", 32))
random.seed(1)


def total_of(lines):
    return sum(int(line.split()[0]) for line in lines)


DISTRICTS = copy.deepcopy(EXAMPLE)
DISTRICTS["questions"][2]["answers"] = [name("d", number) for number in range(146)]
DISTRICTS["quotas"] = [{**quota, "target": 1_000_000} for quota in EXAMPLE["quotas"][1:6]]


def draw_adult():
    age, *others = (question["answers"] for question in DISTRICTS["questions"])
    return random.choice(["en", "lg"]), [random.choice(answers) for answers in [age[1:], *others]]


def check_fine_count(server, total):
    cora = server.coordinator()
    lines = cora.ask("COUNT district age sex area BY LANG DAY", may_lack_memory=True)
    print(f"{total} records:", "no memory" if lines is None else f"{len(lines)} lines")
    assert lines is None or total_of(lines) == total
    assert len(cora.ask("QUOTAS")) == 5
    assert cora.ask("COUNT") == [str(total)]
    assert total_of(cora.ask("COUNT district age sex area")) == total
    assert len(cora.ask("SAMPLE")) == total


def check_short_records():
    with Server(DISTRICTS, MEGABYTES) as server:
        total = fill_register(server, draw_adult)
        check_fine_count(server, total)
    with Server(DISTRICTS, MEGABYTES, keeps_data=True) as server:
        check_fine_count(server, total)


# The longest lines, and the most combinations.
LONGEST = long_survey(LARGEST_SIZES, 1, 0)
FIELDS = [question["name"] for question in LONGEST["questions"]] + ["BY", "LANG", "DAY"]


def draw_anybody():
    return "en", [random.choice(question["answers"]) for question in LONGEST["questions"]]


def draw_request():
    fields = random.sample(FIELDS, random.choice([0, 2, 5, 12, len(FIELDS)]))
    return random.choice(["QUOTAS", "NEEDED", "SAMPLE", *[" ".join(["COUNT", *fields])] * 3])


# Coordinators keep asking for any list, and read nothing until the last interview is completed.
# Returns the clients, who stay connected for as long as they're kept.
def check_lists_beside_calls(server):
    held = server.call([draw_anybody() for _ in range(60)])
    interviewers = [server.interviewer(number) for number in range(60)]
    take_calls(interviewers)
    total = fill_register(server, draw_anybody)

    asked = []
    for first in range(0, 60, 5):
        for _ in range(4):
            asked.append((server.coordinator(), draw_request()))
            asked[-1][0].send(asked[-1][1])
        complete(interviewers[first : first + 5])

    refused = 0
    for cora, request in asked:
        lines = cora.read_list(may_lack_memory=True)
        if lines is None:
            refused += 1
        elif request.startswith("COUNT"):
            assert total <= total_of(lines) <= total + 60
        elif request == "SAMPLE":
            assert total <= len(lines) <= total + 60
        else:
            assert len(lines) == {"QUOTAS": 1, "NEEDED": 20_000}[request]
        assert len(cora.ask("QUOTAS")) == 1
    print(f"{total} long records: {refused} of {len(asked)} lists at once had no memory")

    # What they held is free again.
    assert len(cora.ask("SAMPLE")) == total + 60 and len(cora.ask("NEEDED")) == 20_000
    return held, interviewers, asked


def check_refused_lists(server):
    # These can't all fit. Those who are refused stay connected.
    fill_register(server, draw_anybody)
    crowd = [server.coordinator() for _ in range(16)]
    for cora in crowd:
        cora.send(" ".join(["COUNT", *FIELDS]))
    assert None in [cora.read_list(may_lack_memory=True) for cora in crowd]
    assert all(len(cora.ask("QUOTAS")) == 1 for cora in crowd)

    # A refusal doesn't spoil the request that's right behind it.
    cora.send(" ".join(["COUNT", *FIELDS]), "COUNT", "SAMPLE")
    cora.read_list(may_lack_memory=True)
    assert total_of(cora.read_list()) == len(cora.read_list())


def check_long_records():
    with Server(LONGEST, 32) as server:
        _still_connected = check_lists_beside_calls(server)
        check_refused_lists(server)


run_checks(check_short_records, check_long_records)
