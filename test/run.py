#!/usr/bin/env python3
# Tests the built program, $PROGRAM, with real sockets, signals and time. It runs in an empty folder.
# Every function whose name begins with test_ is run.
import os
import shutil
import signal
import socket
import subprocess
import time
from concurrent.futures import ThreadPoolExecutor
from contextlib import contextmanager, suppress
from pathlib import Path

PATIENCE = 60  # seconds

# The largest heat that's tried, in which each surfer has every wave that they may.
SURFERS = [f"surfer{index}" for index in range(6)]
JUDGES = [f"judge{index}" for index in range(7)]
NUMBERS = range(1, 1000)


def all_waves(surfers=SURFERS):
    """Returns each wave as a line names it, such as "surfer0 1", by surfer and then by number."""
    return [f"{surfer} {number}" for surfer in surfers for number in NUMBERS]


@contextmanager
def collector(folder, surfers, judges, *options, stdout=subprocess.PIPE):
    """Starts the program, and yields it and the port that it chose."""
    command = [os.environ["PROGRAM"], "--folder", folder, "--listen", "127.0.0.1:0", *options]
    command += [f"--surfer={name}" for name in surfers] + [f"--judge={name}" for name in judges]
    process = subprocess.Popen(command, stdout=stdout, stderr=subprocess.PIPE, text=True)
    try:
        line = process.stderr.readline()
        assert line.startswith("listening on "), line
        yield process, int(line.rsplit(":", 1)[1])
    finally:
        process.kill()
        process.wait()


class Feed:
    def __init__(self, port, greeting):
        self.socket = socket.create_connection(("127.0.0.1", port), timeout=PATIENCE)
        self.input = self.socket.makefile(encoding="utf-8")
        assert self.say(greeting) == "ok"

    def send(self, text):
        self.socket.sendall(text.encode())

    def hear(self):
        return self.input.readline().rstrip("\n")

    def hang_up(self):
        self.input.close()
        self.socket.close()

    def take_results(self):
        """Reads to the end and hangs up, so that the collector needn't wait for this feed."""
        results = self.input.read()
        self.hang_up()
        return results

    def say(self, line):
        """Sends a line and returns its reply, passing over any reminders."""
        self.send(line + "\n")
        while (reply := self.hear()).startswith("remind "):
            pass
        return reply

    def play(self, lines, replies):
        """Sends all of the lines at once, and then checks their replies.

        `replies` is either a list with one for each line, or the one that they all get.
        A reply that ends with "..." only has to begin that way.
        """
        if isinstance(replies, str):
            replies = [replies] * len(lines)
        assert len(replies) == len(lines)

        self.send("".join(line + "\n" for line in lines))
        for line, reply in zip(lines, replies):
            heard = self.hear()
            is_right = heard.startswith(reply[:-3]) if reply.endswith("...") else heard == reply
            assert is_right, f"{line!r} got {heard!r}, not {reply!r}"


def went_to(number):
    return f"refused: that score already went to wave {number}. ..."


def results_of(process, folder):
    printed, _ = process.communicate(timeout=PATIENCE)
    assert process.returncode == 0, process.returncode
    assert Path(folder, "results.txt").read_text() == printed
    return printed


def test_stopping_and_the_deadline():
    heat = ("small", ["kai", "Zoë"], ["ann", "bo", "cy"], "--grace=1s", "--remind-every=100ms")
    with collector(*heat) as (process, port):
        assert Feed(port, "timekeeper").say("wave Zoë 1") == "ok"
        assert Feed(port, "judge ann").say("score Zoë 1 7.5") == "ok"
        process.kill()

    with collector(*heat) as (process, port):
        bo = Feed(port, "judge bo")
        assert [bo.hear(), bo.hear()] == ["remind Zoë 1"] * 2
        assert bo.say("score Zoë 1 8") == "ok"
        process.terminate()
        assert process.wait(PATIENCE) == -signal.SIGTERM
        assert process.stdout.read() == ""

    with collector(*heat) as (process, port):
        cy = Feed(port, "judge cy")
        cy.send("score Zoë 1 1")
        cy.socket.shutdown(socket.SHUT_WR)
        assert "refused: the line has no end\n" in cy.input.read()

        timekeeper = Feed(port, "timekeeper")
        assert timekeeper.say("horn") == "ok"
        expected = (
            "results missing cy\n"
            "place 1 Zoë 7.75 from 7.75\n"
            "place 2 kai 0.00\n"
            "wave Zoë 1 7.75 missing cy\n"
            "end\n"
        )
        assert timekeeper.take_results() == expected
        assert results_of(process, "small") == expected


def test_a_feed_that_closes_only_its_sending_side():
    with collector("half", ["kai"], ["ann", "bo"]) as (process, port):
        timekeeper = Feed(port, "timekeeper")
        assert timekeeper.say("wave kai 1") == "ok"
        ann = Feed(port, "judge ann")
        ann.send("score kai 1 7\n")
        ann.socket.shutdown(socket.SHUT_WR)
        assert ann.input.read() == "ok\n"

        assert Feed(port, "judge bo").say("score kai 1 8") == "ok"
        assert timekeeper.say("horn") == "ok"
        expected = "results complete\nplace 1 kai 7.50 from 7.50\nwave kai 1 7.50\nend\n"
        assert timekeeper.take_results() == expected
        assert results_of(process, "half") == expected


def test_a_folder_that_is_replaced():
    def point_elsewhere(link):
        os.remove(link)
        os.mkdir("elsewhere")
        os.symlink("elsewhere", link)

    os.mkdir("linked.old")
    os.symlink("linked.old", "linked")
    for folder, replace in [
        ("renamed", lambda name: os.rename(name, "renamed.old")),
        ("linked", point_elsewhere),
        ("deleted", shutil.rmtree),
    ]:
        with collector(folder, ["kai"], ["ann"]) as (process, port):
            timekeeper = Feed(port, "timekeeper")  # Its reply comes after the run's first save.
            replace(folder)
            os.makedirs(folder, exist_ok=True)
            reply = timekeeper.say("horn")
            if folder == "deleted":
                assert reply == "" and process.wait(PATIENCE) == 1
            else:
                assert reply == "ok"
                assert results_of(process, f"{folder}.old").startswith("results complete\n")
            assert os.listdir(folder) == []


def test_a_saved_heat_behind_a_link():
    heat = ("tidied", ["kai"], ["ann"])
    with collector(*heat) as (_, port):
        assert Feed(port, "timekeeper").say("wave kai 1") == "ok"

    os.renames("tidied/heat.saved", "tidied/kept/r1")
    os.symlink("kept/r1", "tidied/heat.saved")
    for reply in ["ok", "ok repeated"]:
        with collector(*heat) as (_, port):
            assert Feed(port, "judge ann").say("score kai 1 7") == reply
    assert os.path.islink("tidied/heat.saved")


def test_the_most_waves():
    """Seven judges score every wave that six surfers may have, twice, while the waves are reported."""
    waves = [(index, number) for number in NUMBERS for index in range(len(SURFERS))]
    scripts = {"timekeeper": [f"wave surfer{index} {number}" for index, number in waves]}
    for judge in JUDGES:
        scores = [f"score surfer{index} {number} {index + number // 10 / 100:.2f}" for index, number in waves]
        scripts[f"judge {judge}"] = scores * 2

    with collector("large", SURFERS, JUDGES, "--remind-every=1h") as (process, port):
        feeds = [Feed(port, greeting) for greeting in scripts]
        with ThreadPoolExecutor(len(feeds)) as pool:
            # A score may be held, if it overtakes its wave.
            list(pool.map(lambda feed, lines: feed.play(lines, "ok..."), feeds, scripts.values()))

        # The judges neither read the results nor hang up.
        assert feeds[0].say("horn") == "ok"
        announced = feeds[0].input.read()
        assert results_of(process, "large") == announced
        lines = announced.splitlines()
        assert lines[:2] == ["results complete", "place 1 surfer5 11.98 from 5.99 5.99"]
        assert len(lines) == 2 + len(SURFERS) + len(waves)


def test_the_most_uncounted_waves():
    """Seven judges score every wave that six surfers may have, last first, and none is reported."""
    name = "r" * 200
    surfers = SURFERS[::-1]  # The results go by this order, and not by name.
    waves = all_waves(surfers)
    heat = ("held", surfers, JUDGES, f"--heat={name}")
    with collector(*heat) as (process, port):
        for judge in reversed(JUDGES):
            feed = Feed(port, f"judge {judge} {name}")
            feed.play([f"score {wave} 9" for wave in reversed(waves)], "ok held")

    with collector(*heat) as (process, port):
        timekeeper = Feed(port, f"timekeeper {name}")
        assert timekeeper.say("horn") == "ok"
        announced = timekeeper.take_results()
        assert results_of(process, "held") == announced
        assert announced.splitlines() == [
            "results complete",
            *(f"place 1 {surfer} 0.00" for surfer in surfers),
            *(f"uncounted {wave} scored by {' '.join(JUDGES)}" for wave in waves),
            "end",
        ]


def test_the_most_changes():
    """Every wave that six surfers may have gets all the changes that each feed may make."""
    waves = all_waves()
    options = ("--drop-high-low", "--remind-every=1h", f"--grace={PATIENCE}s")
    with collector("changed", SURFERS, JUDGES, *options) as (process, port):
        # A ninth of each surfer's waves are left for a last withdrawal, after the horn.
        kept = [wave for index, wave in enumerate(waves) if index % 9]
        spare = waves[::9]
        changes = [
            f"{'withdraw' if k % 2 else 'restore'} {wave} {k}"
            for some, count in [(kept, 10), (spare, 8)] for wave in some for k in range(1, count + 1)
        ]
        timekeeper = Feed(port, "timekeeper")
        timekeeper.play([f"wave {wave}" for wave in waves] + changes + ["horn"], "ok")

        # The last judge leaves a longer and longer run of fully scored waves before any that isn't.
        for judge in JUDGES:
            lines = []
            for wave in kept + spare[:-1]:
                lines += [f"score {wave} 0", *(f"correct {wave} {k} {k}" for k in range(1, 11))]
            feed = Feed(port, f"judge {judge}")
            feed.play(lines, "ok")
            feed.socket.shutdown(socket.SHUT_WR)

        timekeeper.play([f"withdraw {wave} 9" for wave in spare], "ok")
        announced = timekeeper.take_results()
        assert results_of(process, "changed") == announced
        assert announced.splitlines() == [
            "results complete",
            *(f"place 1 {surfer} 20.00 from 10.00 10.00" for surfer in SURFERS),
            *(f"wave {wave} 10.00" for wave in kept),
            *(f"uncounted {wave} scored by {' '.join(JUDGES)}" for wave in spare[:-1]),
            *(f"withdrawn {wave}" for wave in spare),
            *(
                f"corrected {wave} by {judge} from {k - 1}.00 to {k}.00"
                for wave in waves if wave != spare[-1] for judge in JUDGES for k in range(1, 11)
            ),
            "end",
        ]


def test_the_most_next_scores():
    """Seven judges score every wave that six surfers may have by `next`, and resend it all later."""
    waves = [(surfer, number) for surfer in SURFERS for number in NUMBERS]
    scores = [f"score {surfer} next {number / 100}" for surfer, number in waves]
    heat = ("next", SURFERS, JUDGES, "--remind-every=1h")
    with collector(*heat) as (process, port):
        timekeeper = Feed(port, "timekeeper")
        timekeeper.play([f"wave {surfer} {number}" for surfer, number in reversed(waves)], "ok")
        for judge in JUDGES:
            feed = Feed(port, f"judge {judge}")
            feed.play(scores, [f"ok wave {number}" for _, number in waves])

    with collector(*heat) as (process, port):
        for judge in JUDGES:
            feed = Feed(port, f"judge {judge}")
            feed.play(
                scores + ["score surfer0 next 10"] * len(waves),
                [went_to(number) for _, number in waves] + ["refused: no wave ..."] * len(waves),
            )
            feed.socket.shutdown(socket.SHUT_WR)

        timekeeper = Feed(port, "timekeeper")
        assert timekeeper.say("horn") == "ok"
        announced = timekeeper.take_results()
        assert results_of(process, "next") == announced
        assert announced.splitlines() == [
            "results complete",
            *(f"place 1 {surfer} 19.97 from 9.99 9.98" for surfer in SURFERS),
            *(f"wave {surfer} {number} {number / 100:.2f}" for surfer, number in reversed(waves)),
            "end",
        ]


def test_the_most_points_resent_as_next():
    """A judge scores and corrects every wave that they may, and follows each line with a `next`."""
    with collector("both", SURFERS, ["ann"]) as (process, port):
        ann = Feed(port, "judge ann")
        for surfer in SURFERS:
            lines, replies = [], []
            for number in reversed(NUMBERS):
                lines += [f"score {surfer} {number} 0", f"score {surfer} next 0"]
                for k in range(1, 11):
                    lines += [f"correct {surfer} {number} {k} {k}", f"score {surfer} next {k}"]
                replies += ["ok held", went_to(number)] * 11
            ann.play(lines, replies)


def test_a_judge_on_250_connections():
    with collector("crowded", ["kai"], ["ann", "bo"]) as (process, port):
        ann = Feed(port, "judge ann")
        crowd = [Feed(port, "judge bo") for _ in range(250)]
        for feed in crowd[:-8]:
            with suppress(ConnectionResetError):
                assert feed.input.read() == ""

        for feed in [ann, *crowd[-8:]]:
            assert feed.say("score kai 1 7").startswith("ok ")


def test_a_feed_that_never_stops_talking():
    with collector("noisy", ["kai"], ["ann", "bo"], "--grace=1s") as (process, port):
        def babble(feed):
            # Blank lines get no reply, so nothing cuts this feed off before the collector exits.
            give_up = time.monotonic() + PATIENCE
            with suppress(ConnectionError):
                while time.monotonic() < give_up:
                    feed.send("\n" * 65536)
                raise AssertionError("the collector never hung up")

        with ThreadPoolExecutor(1) as pool:
            babbling = pool.submit(babble, Feed(port, "judge bo"))
            timekeeper = Feed(port, "timekeeper")
            assert timekeeper.say("wave kai 1") == "ok"
            assert Feed(port, "judge ann").say("score kai 1 7") == "ok"
            assert timekeeper.say("horn") == "ok"
            assert results_of(process, "noisy").startswith("results missing bo\n")
            babbling.result()


def test_a_slow_feed_that_sends_a_late_line():
    lineup = (["kai", "lea", "mo", "nia"], ["ann", "bo", "cy", "di", "ed"])
    with collector("slow", *lineup, "--grace=0s", "--remind-every=1h") as (process, port):
        with ThreadPoolExecutor(1) as pool:
            printed = pool.submit(results_of, process, "slow")
            ann = Feed(port, "judge ann")
            timekeeper = Feed(port, "timekeeper")
            timekeeper.play([f"wave {wave}" for wave in all_waves(lineup[0])] + ["horn"], "ok")
            timekeeper.hang_up()

            time.sleep(2.5)
            ann.send("score kai 1 7\n")
            time.sleep(0.5)
            heard = ann.take_results()
            assert len(heard) == 182_488 and heard == printed.result(), len(heard)


def test_standard_output_that_nobody_reads():
    reader, writer = os.pipe()
    os.set_blocking(writer, False)
    with suppress(BlockingIOError):
        while True:
            os.write(writer, b" " * 4096)
    os.set_blocking(writer, True)

    with collector("stuck", ["kai"], ["ann"], stdout=writer) as (process, port):
        os.close(writer)
        timekeeper = Feed(port, "timekeeper")
        assert timekeeper.say("horn") == "ok"
        expected = "results complete\nplace 1 kai 0.00\nend\n"
        assert timekeeper.take_results() == expected

        with open(reader) as printed:
            assert printed.read().lstrip() == expected
        assert process.wait(PATIENCE) == 0


for test in [value for name, value in globals().items() if name.startswith("test_")]:
    test()
