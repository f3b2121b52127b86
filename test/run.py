#!/usr/bin/env python3
"""Runs the built server, for what a simulation can't show: real sockets, a real kill, and the
largest sizes. The test runner sets PROGRAM and PORT, and starts this in an empty folder."""
import hashlib
import json
import os
import socket
import subprocess
from concurrent.futures import ThreadPoolExecutor

PORT = int(os.environ["PORT"])
HEADS = [f"head{i}" for i in range(100)]
CHART = {
    "people": [{"name": "社長", "limit": 2**63 - 1}]
    + [{"name": name, "boss": "社長"} for name in ["田中", "hoarder"] + HEADS],
    "departments": [{"name": f"d{i}", "head": head} for i, head in enumerate(HEADS)],
}
ALL_DEPARTMENTS = ",".join(department["name"] for department in CHART["departments"])
LARGEST_TEXT = "稟" * 10_922 + "a"  # With its newline, this is 32,768 bytes.
LONGEST_PHRASE = "p" * 1_024


def token(name):
    return hashlib.sha256(name.encode()).hexdigest()


def launch(chart, has_token_file=False):
    with open("chart.json", "w") as file:
        json.dump(chart, file)
    names = [person["name"] for person in chart["people"]]
    command = [os.environ["PROGRAM"], "--listen", f"127.0.0.1:{PORT}", "--chart", "chart.json"]
    env = {name: value for name, value in os.environ.items() if name != "TOKENS"}
    if has_token_file:
        with open("tokens", "w", encoding="utf-8") as file:
            file.writelines(f"{name} 0 {token(name)}\n" for name in names)
        command += ["--tokens", "tokens"]
    else:
        env["TOKENS"] = ",".join(f"{name}:{token(name)}" for name in names)
    return subprocess.Popen(command, env=env, stdout=subprocess.PIPE)


class Server:
    def __init__(self, chart=CHART, has_token_file=False):
        self.process = launch(chart, has_token_file)

    def __enter__(self):
        assert self.process.stdout.readline().startswith(b"listening")
        return self.process

    def __exit__(self, *_):
        self.process.kill()
        self.process.wait()


class Client:
    def __init__(self, name):
        self.socket = socket.create_connection(("127.0.0.1", PORT), timeout=60)
        self.reader = self.socket.makefile("rb")
        self.expect(f"LOGIN {token(name)}", f"OK {name}")

    def line(self):
        return self.reader.readline().decode().removesuffix("\n")

    def ask(self, request):
        self.socket.sendall(f"{request}\n".encode())
        return self.line()

    def expect(self, request, wanted):
        reply = self.ask(request)
        assert reply == wanted, f"{request[:40]} gave {reply}"

    def listing(self, request):
        status, count = self.ask(request).split(" ", 1)
        assert status == "OK", f"{request} gave {count}"
        return [self.line() for _ in range(int(count))]


def have_all_heads_agree(edition):
    """They do so at the same time, and each sets the longest condition."""

    def agree(name):
        client = Client(name)
        client.listing(f"OPEN {edition}")
        client.expect(f"AGREE {edition} IF {LONGEST_PHRASE}", f"OK {edition} circulating")

    with ThreadPoolExecutor(len(HEADS)) as pool:
        list(pool.map(agree, HEADS))


def circulate_the_largest_proposal():
    """It has 100 revisions, and 100 departments seal the first and the last at the same time."""
    author = Client("田中")
    wording = f"{2**63 - 1} {ALL_DEPARTMENTS} {LONGEST_PHRASE}\n{LARGEST_TEXT}\n."
    author.expect(f"SUBMIT {wording}", "OK 1.1 circulating")
    have_all_heads_agree("1.1")
    for revision in range(1, 100):
        author.expect(f"REVISE 1.{revision} {wording}", f"OK 1.{revision + 1} circulating")
    have_all_heads_agree("1.100")

    approver = Client("社長")
    assert len(approver.listing("INBOX")) == 1
    opened = approver.listing("OPEN 1")
    approver.expect("APPROVE 1.100", "OK 1.100 approved_with_conditions")
    return opened


def check_seals(opened, shown):
    """Each seal bears the hash of the lines that the approver was sent."""
    end = next(i for i, line in enumerate(opened) if line.startswith("fingerprint "))
    fingerprint = hashlib.sha256("".join(line + "\n" for line in opened[:end]).encode()).hexdigest()
    seals = [line for line in shown if line.startswith("seal ")]
    voids = [line for line in shown if line.startswith("void ")]
    assert len(seals) == 101 and all(f"fingerprint={fingerprint}" in line for line in seals)
    assert len(voids) == 100 and not any(fingerprint in line for line in voids)


def follow_up_the_largest_proposal():
    """Each of its 100 conditions gets ten of the longest reports. All are refused, except that half
    of the last ones are cleared. The other conditions are waived."""
    author = Client("田中")
    keepers = {name: Client(name) for name in HEADS}
    unsettled = "OK 1.100 approved_with_conditions"

    def answer(name, is_cleared):
        keeper = keepers[name]
        assert " todo=answer " in keeper.listing("INBOX")[0]
        keeper.listing("OPEN 1")
        request = f"CLEAR 1.100 {name}" if is_cleared else f"REFUSE 1.100 {name} {LONGEST_PHRASE}"
        keeper.expect(request, unsettled)

    with ThreadPoolExecutor(len(HEADS)) as pool:
        for attempt in range(1, 11):
            for name in HEADS:
                author.expect(f"REPORT 1.100 {name} {LONGEST_PHRASE}", unsettled)
            assert len(author.listing("CONDITIONS")) == 100
            list(pool.map(lambda name: answer(name, attempt == 10 and name in HEADS[:50]), HEADS))

    for name in HEADS[50:]:
        assert author.ask(f"REPORT 1.100 {name} Again").startswith("ERR too_many_reports")
        reply = "OK 1.100 approved_conditions_settled" if name == HEADS[-1] else unsettled
        keepers[name].expect(f"WAIVE 1.100 {name} {LONGEST_PHRASE}", reply)

    shown = author.listing("SHOW 1")
    assert sum(line.startswith("followup ") for line in shown) == 2_050
    return shown


def use_up_a_quota(first_number):
    hoarder = Client("hoarder")
    request = f"SUBMIT 1 - Big\n{LARGEST_TEXT}\n."
    for i in range((64 << 20) // (32_768 + 2_048 + 256)):
        hoarder.expect(request, f"OK {first_number + i}.1 circulating")
    assert hoarder.ask(request).startswith("ERR quota")
    assert len(hoarder.listing("MINE")) == len(Client("社長").listing("INBOX")) == 100


def send_the_most_lines():
    author = Client("田中")
    edition = author.ask("SUBMIT 1 - Tall\n" + "\n" * 32_766 + "a\n.").split()[1]
    assert sum(line.startswith("|") for line in author.listing(f"SHOW {edition}")) == 32_767


def keep_the_most_objectors():
    """All 100 departments set a condition on the first revision, and the other 99 name none."""
    author = Client("田中")
    first = author.ask(f"SUBMIT 1 {ALL_DEPARTMENTS} Pens\nRed.\n.").split()[1]
    have_all_heads_agree(first)

    number = first.removesuffix(".1")
    for revision in range(1, 100):
        request = f"REVISE {number}.{revision} 1 - Pens\nRed.\n."
        author.expect(request, f"OK {number}.{revision + 1} circulating")

    stops = [line for line in author.listing(f"SHOW {number}") if line.startswith("stop 1 ")]
    assert stops == [f"stop 1 consultant head{i} departments=d{i} due" for i in range(100)]


def list_the_most_seals():
    """All 100 revisions of 101 proposals are returned, by many connections at the same time."""

    def return_every_revision(name):
        author, approver = Client(name), Client("社長")
        wording = f"{2**63 - 1} - {LONGEST_PHRASE}\nRed.\n."
        number = int(author.ask(f"SUBMIT {wording}").split()[1].removesuffix(".1"))
        for revision in range(1, 101):
            edition = f"{number}.{revision}"
            approver.listing(f"OPEN {edition}")
            approver.expect(f"RETURN {edition} No", f"OK {edition} returned")
            if revision < 100:
                assert author.ask(f"REVISE {edition} {wording}").startswith("OK")
        return number

    with ThreadPoolExecutor(51) as pool:
        numbers = sorted(pool.map(return_every_revision, HEADS + ["田中"]))

    for after, page in [(numbers[0] - 1, numbers[:100]), (numbers[99], numbers[100:])]:
        lines = Client("社長").listing(f"SEALED {after}")
        editions = [f"{number}.{revision}" for number in page for revision in range(1, 101)]
        assert [line.split()[0] for line in lines] == editions
        assert all(line.endswith(f" cost={2**63 - 1} title={LONGEST_PHRASE}") for line in lines)


def leave_the_most_work():
    """One proposal waits for all 100 departments, and another has a condition from each."""
    author, approver = Client("田中"), Client("社長")
    request = f"SUBMIT 1 {ALL_DEPARTMENTS} Pens\n{LARGEST_TEXT}\n."
    waiting, approved = (author.ask(request).split()[1] for _ in range(2))
    have_all_heads_agree(approved)

    approver.listing(f"OPEN {approved}")
    approver.expect(f"APPROVE {approved}", f"OK {approved} approved_with_conditions")
    return waiting, approved


def take_over(waiting, approved):
    """Everyone on their routes has left."""
    author, successor = Client("田中"), Client("後任")
    for name in HEADS:
        assert author.ask(f"REPORT {approved} {name} {LONGEST_PHRASE}").startswith("OK")

    line = f"{waiting} from=田中 todo=revise left={','.join(HEADS)},社長 cost=1 title=Pens"
    assert author.listing("INBOX")[-1] == line
    assert successor.listing("INBOX") == [f"{approved} from=田中 todo=answer"]
    successor.listing(f"OPEN {approved}")
    assert len(successor.listing("CONDITIONS")) == 100
    replies = [successor.ask(f"CLEAR {approved} {name}") for name in HEADS]
    assert replies[-1] == f"OK {approved} approved_conditions_settled"


def test_a_bad_chart():
    assert launch({"people": [{"name": "a", "boss": "a"}]}).wait(20) == 2


def test_the_largest_sizes():
    """These steps share one data folder, so each starts with what the earlier ones saved. Their
    order matters. Each `with` ends in a kill, unless the server has stopped already."""
    # The folder is empty, so this is proposal 1, and it's all that's in the approver's inbox.
    with Server():
        opened = circulate_the_largest_proposal()

    with Server():
        check_seals(opened, Client("田中").listing("SHOW 1"))
        settled = follow_up_the_largest_proposal()

    with Server() as server:
        assert Client("田中").listing("SHOW 1") == settled
        use_up_a_quota(first_number=2)
        send_the_most_lines()
        keep_the_most_objectors()
        list_the_most_seals()
        stranded = leave_the_most_work()  # This is last, so that it ends 田中's inbox.
        server.terminate()
        assert server.wait(20) == 0

    with Server({"people": [{"name": "後任", "limit": 1}, {"name": "田中", "boss": "後任"}]}):
        take_over(*stranded)


def test_a_company_of_20_000():
    """This starts on the data that's there, but nobody in it has a part in any proposal."""
    names = [f"p{i:07}" for i in range(19_999)]
    names.insert(10_000, "𠮷田")
    with Server({"people": [{"name": name} for name in names]}, has_token_file=True):
        for name in [names[0], "𠮷田", names[-1]]:
            assert Client(name).listing("INBOX") == []


test_a_bad_chart()
test_the_largest_sizes()
test_a_company_of_20_000()
