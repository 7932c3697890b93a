# What the scripts share: their surveys, the built server, its clients, and running the checks.
import json
import os
import resource
import shutil
import socket
import subprocess
import time
from collections import namedtuple

PORT = int(os.environ["PORT"])
COORDINATOR_TOKEN = "c" * 32
INTERVIEWER_TOKENS = [f"{number:i>32}" for number in range(16)]

# The numbers of answers that give the most questions, 20, and the most combinations, 20,000.
LARGEST_SIZES = [200, 10, 10] + [1] * 17

# How many seconds a reply and a clean stop may take.
TimeLimits = namedtuple("TimeLimits", "reply stop")
PATIENT, PROMPT = TimeLimits(120, 60), TimeLimits(60, 10)

with open(os.path.join(os.path.dirname(__file__), "../survey.example.json")) as example_file:
    EXAMPLE = json.load(example_file)

_, most_files = resource.getrlimit(resource.RLIMIT_NOFILE)
resource.setrlimit(resource.RLIMIT_NOFILE, (min(most_files, 8192), most_files))


def run_checks(*checks):
    for check in checks:
        print(check.__name__, flush=True)
        check()


def timed(action):
    began = time.monotonic()
    action()
    return time.monotonic() - began


def name(prefix, number):
    return f"{prefix}{number}".ljust(32, "_")


# A survey with the longest names and prompts. `sizes` has each question's number of answers, and
# every group lists the first `listed` answers to each question.
def long_survey(sizes, quota_count, listed, target=1_000_000):
    questions = [
        {
            "name": name("q", q),
            "answers": [name("a", a) for a in range(size)],
            "prompts": {"en": "?" * 2000},
        }
        for q, size in enumerate(sizes)
    ]
    group = {question["name"]: question["answers"][:listed] for question in questions if listed}
    quotas = [{"name": name("w", i), "target": target, "group": group} for i in range(quota_count)]
    return {"languages": ["en"], "questions": questions, "quotas": quotas}


# Each of its 1,000 groups lists 200 answers: 163 to the first question, and all to the others.
def widest_survey():
    return long_survey(LARGEST_SIZES, 1000, 163, target=1000)


class Client:
    def __init__(self, timeout):
        self.socket = socket.create_connection(("127.0.0.1", PORT), timeout=timeout)
        self.reader = self.socket.makefile(encoding="utf-8")

    def send(self, *lines):
        self.socket.sendall("".join(line + "\n" for line in lines).encode())

    def read(self):
        line = self.reader.readline()
        assert line, "the connection was closed with no reply"
        return line.rstrip("\n")

    def expect(self, *lines):
        for line in lines:
            actual = self.read()
            assert actual == line, (actual, line)

    # Returns the rest of the line.
    def expect_start(self, start):
        line = self.read()
        assert line.startswith(start), (line, start)
        return line.removeprefix(start)

    def do(self, request):
        self.send(request)
        self.expect("OK")

    # With `may_lack_memory`, returns None for a list that's refused for that.
    def read_list(self, may_lack_memory=False):
        reply = self.read()
        if may_lack_memory and reply == "ERR no-memory":
            return None
        assert reply.startswith("OK "), reply
        return [self.read() for _ in range(int(reply.removeprefix("OK ")))]

    def ask(self, request, may_lack_memory=False):
        self.send(request)
        return self.read_list(may_lack_memory)

    def close(self):
        self.reader.close()
        self.socket.close()


class Server:
    # Without `megabytes`, it has the machine's memory. `refusal` is its log, if it didn't start.
    def __init__(self, survey, megabytes=None, keeps_data=False, limits=PATIENT):
        self.survey, self.megabytes, self.limits = survey, megabytes, limits
        if not keeps_data:
            shutil.rmtree("data", ignore_errors=True)
        with open("survey.json", "w") as file:
            json.dump(survey, file)
        self.start()

    def start(self):
        memory = {} if self.megabytes is None else {"STET_MEMORY": f"{self.megabytes}M"}
        interviewers = (f"{name('i', i)}:{token}" for i, token in enumerate(INTERVIEWER_TOKENS))
        with open("log", "w") as log:
            self.process = subprocess.Popen(
                [os.environ["PROGRAM"], "--listen", f"127.0.0.1:{PORT}"]
                + ["--survey", "survey.json", "--data", "data"],
                env={
                    **os.environ,
                    **memory,
                    "INTERVIEWERS": ",".join(interviewers),
                    "COORDINATORS": f"cora:{COORDINATOR_TOKEN}",
                },
                stdout=subprocess.PIPE,
                stderr=log,
            )
        self.refusal = None
        if not self.process.stdout.readline().startswith(b"listening on"):
            assert self.process.wait() == 2, self.log()
            self.refusal = self.log()

    def kill_and_restart(self):
        self.process.kill()
        self.process.wait()
        self.start()

    def __enter__(self):
        return self

    # A server that's still running has to stop cleanly, which takes memory too.
    def __exit__(self, failure, *_):
        try:
            if failure is None and self.refusal is None:
                self.process.terminate()
                assert self.process.wait(self.limits.stop) == 0, self.log()
        finally:
            self.process.kill()

    def log(self):
        with open("log") as log:
            return log.read()[-2000:]

    def connect(self, *lines):
        assert self.refusal is None, self.refusal
        client = Client(self.limits.reply)
        client.expect(f"HELLO {self.languages()}")
        client.send(*lines)
        return client

    def languages(self):
        return ",".join(self.survey["languages"])

    # Their name is `name("i", number % 16)`.
    def interviewer(self, number=0):
        client = self.connect()
        client.do(f"INTERVIEWER {INTERVIEWER_TOKENS[number % 16]} {self.languages()}")
        return client

    def coordinator(self):
        client = self.connect()
        client.do(f"COORDINATOR {COORDINATOR_TOKEN}")
        return client

    # Makes these calls at once, each of which is a language and its answers. Returns each caller
    # with the line that ended their screening.
    def screen(self, calls):
        callers = [self.connect(f"CALL {language}") for language, _ in calls]
        for caller, (_, answers) in zip(callers, calls):
            caller.send(*(f"ANSWER {answer}" for answer in answers))

        screened = []
        for caller in callers:
            asked = 0
            while (reply := caller.read()).startswith("ASK "):
                asked += 1
            assert asked == len(self.survey["questions"]) or reply == "BYE down", reply
            screened.append((caller, reply))
        return screened

    # The same, but returns just the callers who are held, with their codes. The others have to get
    # `BYE down`.
    def call(self, calls):
        held = []
        for caller, reply in self.screen(calls):
            if reply == "BYE down":
                caller.close()
            else:
                assert reply.startswith("HELD "), reply
                held.append((caller, reply.removeprefix("HELD ")))
        return held

    # Resumes these interviews at once, while no interviewer is ready. Returns the callers.
    def resume(self, codes):
        callers = [self.connect(f"RESUME {code}") for code in codes]
        for caller, code in zip(callers, codes):
            caller.expect(f"HELD {code}", "WAITING")
        return callers


# Gives each interviewer a caller who is waiting. Returns the answers that each is shown, by the
# interview's number.
def take_calls(interviewers):
    shown = {}
    for interviewer in interviewers:
        interviewer.do("READY")
        number, _, answers = interviewer.expect_start("INTERVIEW ").split(" ", 2)
        shown[int(number)] = answers
    return shown


# They all send the line at once, and each has to get these replies.
def all_send(clients, line, *replies):
    for client in clients:
        client.send(line)
    for client in clients:
        client.expect(*replies)


def complete(interviewers):
    all_send(interviewers, "DONE", "OK", "ENDED completed")


# Completes callers from `draw_call` until one gets `BYE down`, and returns how many.
def fill_register(server, draw_call, at_once=16):
    interviewers, total = [server.interviewer(number) for number in range(at_once)], 0
    while True:
        held = server.call([draw_call() for _ in interviewers])
        take_calls(interviewers[: len(held)])
        complete(interviewers[: len(held)])
        for caller, _ in held:
            caller.close()
        total += len(held)
        if len(held) < len(interviewers):
            return total
