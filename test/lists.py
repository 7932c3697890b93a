#!/usr/bin/env python3
# Fills the built server's memory with records, and checks that every list is still answered.
# slow/full-lists.sh raises MEGABYTES to 64, which holds about 58,000.
import copy
import os
import random
import sys

sys.dont_write_bytecode = True
from harness import EXAMPLE, Server, fill_register, name

MEGABYTES = int(os.environ.get("MEGABYTES", 32))
random.seed(1)


# Returns none for a list that's refused.
def read_list(coordinator):
    reply = coordinator.read()
    if reply == "ERR no-memory":
        return None
    return [coordinator.read() for _ in range(int(reply.removeprefix("OK ")))]


def ask(coordinator, request):
    coordinator.send(request)
    return read_list(coordinator)


def total_of(lines):
    return sum(int(line.split()[0]) for line in lines)


DISTRICTS = copy.deepcopy(EXAMPLE)
DISTRICTS["questions"][2]["answers"] = [name("d", number) for number in range(146)]
DISTRICTS["quotas"] = [{**quota, "target": 1_000_000} for quota in EXAMPLE["quotas"][1:6]]


def draw_adult():
    age, *others = (question["answers"] for question in DISTRICTS["questions"])
    return random.choice(["en", "lg"]), [random.choice(answers) for answers in [age[1:], *others]]


def check_fine_count(server, total):
    cora = server.coordinator()
    lines = ask(cora, "COUNT district age sex area BY LANG DAY")
    print(f"{total} records:", "no memory" if lines is None else f"{len(lines)} lines")
    assert lines is None or total_of(lines) == total
    assert len(ask(cora, "QUOTAS")) == 5
    assert ask(cora, "COUNT") == [str(total)]
    assert total_of(ask(cora, "COUNT district age sex area")) == total
    assert len(ask(cora, "SAMPLE")) == total


with Server(DISTRICTS, MEGABYTES) as server:
    total = fill_register(server, draw_adult)
    check_fine_count(server, total)
with Server(DISTRICTS, MEGABYTES, keeps_data=True) as server:
    check_fine_count(server, total)
