# Runs the built server with a memory limit, for memory.py and lists.py.
import json
import os
import resource
import shutil
import socket
import subprocess

PORT = int(os.environ["PORT"])
COORDINATOR_TOKEN = "c" * 32
INTERVIEWER_TOKENS = [f"{number:i>32}" for number in range(16)]

with open(os.path.join(os.path.dirname(__file__), "../survey.example.json")) as example_file:
    EXAMPLE = json.load(example_file)

_, most_files = resource.getrlimit(resource.RLIMIT_NOFILE)
resource.setrlimit(resource.RLIMIT_NOFILE, (min(most_files, 8192), most_files))


def name(prefix, number):
    return f"{prefix}{number}".ljust(32, "_")


# A survey with the longest names and prompts. `sizes` has each question's number of answers, and
# every group lists the first `listed` answers to each question.
def long_survey(sizes, quota_count, listed, target=1_000_000):
    questions = [
        {
            "name": name("q", q),
            "answers": [name("a", a) for a in range(size)],
            "prompts": {"en": "?" * 2000},
        }
        for q, size in enumerate(sizes)
    ]
    group = {question["name"]: question["answers"][:listed] for question in questions if listed}
    quotas = [{"name": name("w", i), "target": target, "group": group} for i in range(quota_count)]
    return {"languages": ["en"], "questions": questions, "quotas": quotas}


class Client:
    def __init__(self, *lines):
        self.socket = socket.create_connection(("127.0.0.1", PORT), timeout=120)
        self.reader = self.socket.makefile(encoding="utf-8")
        self.expect_start("HELLO ")
        self.send(*lines)

    def send(self, *lines):
        self.socket.sendall("".join(line + "\n" for line in lines).encode())

    def read(self):
        line = self.reader.readline()
        assert line, "the connection was closed with no reply"
        return line.rstrip("\n")

    def expect(self, *lines):
        for line in lines:
            actual = self.read()
            assert actual == line, (actual, line)

    def expect_start(self, start):
        line = self.read()
        assert line.startswith(start), (line, start)

    def close(self):
        self.reader.close()
        self.socket.close()


class Server:
    # `refusal` is what it logged, if it didn't start.
    def __init__(self, survey, megabytes, keeps_data=False):
        self.survey = survey
        if not keeps_data:
            shutil.rmtree("data", ignore_errors=True)
        with open("survey.json", "w") as file:
            json.dump(survey, file)
        interviewers = (f"{name('i', i)}:{token}" for i, token in enumerate(INTERVIEWER_TOKENS))
        with open("log", "w") as log:
            self.process = subprocess.Popen(
                [os.environ["PROGRAM"], "--listen", f"127.0.0.1:{PORT}"]
                + ["--survey", "survey.json", "--data", "data"],
                env={
                    **os.environ,
                    "STET_MEMORY": f"{megabytes}M",
                    "INTERVIEWERS": ",".join(interviewers),
                    "COORDINATORS": f"cora:{COORDINATOR_TOKEN}",
                },
                stdout=subprocess.PIPE,
                stderr=log,
            )
        self.refusal = None
        if not self.process.stdout.readline().startswith(b"listening on"):
            assert self.process.wait() == 2, self.log()
            self.refusal = self.log()

    def __enter__(self):
        return self

    # A server that's still running has to stop cleanly, which takes memory too.
    def __exit__(self, failure, *_):
        try:
            if failure is None and self.refusal is None:
                self.process.terminate()
                assert self.process.wait(60) == 0, self.log()
        finally:
            self.process.kill()

    def log(self):
        with open("log") as log:
            return log.read()[-2000:]

    def interviewer(self, number=0):
        languages = ",".join(self.survey["languages"])
        client = Client(f"INTERVIEWER {INTERVIEWER_TOKENS[number % 16]} {languages}")
        client.expect("OK")
        return client

    def coordinator(self):
        client = Client(f"COORDINATOR {COORDINATOR_TOKEN}")
        client.expect("OK")
        return client


# Makes these calls at once, each of which is a language and its answers. Returns the callers who
# are held, with their codes. The others have to get `BYE down`.
def call(calls):
    callers = [Client(f"CALL {language}") for language, _ in calls]
    for caller, (_, answers) in zip(callers, calls):
        caller.send(*(f"ANSWER {answer}" for answer in answers))

    held = []
    for caller in callers:
        while (reply := caller.read()).startswith("ASK "):
            pass
        if reply == "BYE down":
            caller.close()
        else:
            assert reply.startswith("HELD "), reply
            held.append((caller, reply.removeprefix("HELD ")))
    return held


def take_calls(interviewers):
    for interviewer in interviewers:
        interviewer.send("READY")
        interviewer.expect("OK")
        interviewer.expect_start("INTERVIEW ")


# They all send the line at once, and each has to get these replies.
def all_send(clients, line, *replies):
    for client in clients:
        client.send(line)
    for client in clients:
        client.expect(*replies)


# Completes callers from `draw_call` until one gets `BYE down`, and returns how many.
def fill_register(server, draw_call):
    interviewers, total = [server.interviewer(number) for number in range(16)], 0
    while True:
        held = call([draw_call() for _ in interviewers])
        take_calls(interviewers[: len(held)])
        all_send(interviewers[: len(held)], "DONE", "OK", "ENDED completed")
        for caller, _ in held:
            caller.close()
        total += len(held)
        if len(held) < len(interviewers):
            return total
