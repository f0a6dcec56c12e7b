#!/usr/bin/env python3
"""Plays whole weeks against the built server, over real sockets.

Six players use the longest whispers that fit on a line, while a crowd looks on.
"""
import os
import re
import signal
import socket
import subprocess

PORT = int(os.environ["PORT"])
NAMES = [letter * 16 for letter in "ABCDEF"]


class Client:
    def __init__(self):
        self.socket = socket.create_connection(("127.0.0.1", PORT), timeout=20)
        self.lines = self.socket.makefile(encoding="ascii")
        self.read_through("type back and your key")

    def send(self, line):
        self.socket.sendall(line.encode() + b"\r\n")

    def read_through(self, marker):
        """Returns the lines up to and including the first that has the marker."""
        text = ""
        while True:
            line = self.lines.readline()
            assert line, f"the server hung up before {marker!r}, after:\n{text}"
            text += line
            if marker in line:
                return text


def join(name):
    player = Client()
    player.send(f"join {name}")
    [player.key] = re.findall(r"  back (\w+)", player.read_through(f"{name} takes a shop"))
    return player


def longest_whisper(night, seat):
    stems = ["".join(chr(ord("a") + n) for n in (night, seat, i)) for i in range(4)]
    return " ".join(stem.ljust(125, "z") for stem in stems)


def read_briefings(players):
    """Waits for the night to begin, and returns where each shopkeeper's jar is."""
    jars = {}
    for player in players:
        briefing = player.read_through("knows where yours is")
        [(owner, place)] = re.findall(r"Only you know that (\w+)'s jar is in the (.*)\.", briefing)
        jars[owner] = place
    return jars


def play_night(players, jars, whispers):
    for player, words in zip(players, whispers):
        player.send(f"whisper {words}")
    for player, name in zip(players, NAMES):
        player.read_through("whispers to you")
        player.send("diary")
        player.send(f"search {jars[name]}")


def read_endings(players):
    return [player.read_through("Type start to begin") for player in players]


def win_before_a_crowd(players, crowd):
    players[0].send("start")
    for night in range(7):
        jars = read_briefings(players)
        if night == 6:
            for onlooker in crowd:
                onlooker.send("words")
                vocabulary = onlooker.read_through("words:")
                assert vocabulary == f"The town knows {13 + 6 * 6 * 4} words:\n", vocabulary
        play_night(players, jars, [longest_whisper(night, seat) for seat in range(6)])
    for ending in read_endings(players):
        assert "=== You win ===" in ending and "18 of 18 jars" in ending, ending


def lose_by_repeating_words(players):
    """The same words are new again in a new week, but only on its first night."""
    players[5].send("start")
    for _ in range(4):
        jars = read_briefings(players)
        play_night(players, jars, [longest_whisper(0, seat) for seat in range(6)])
    for ending in read_endings(players):
        assert "=== You lose ===" in ending and ending.count("shelves are bare") == 6, ending


def fill_the_longest_diary(players):
    """Plays until Sunday. Everyone is caught twice, each time by four of the longest words."""
    players[0].send("start")
    for night in range(6):
        jars = read_briefings(players)
        ending = " " if night >= 4 else "s "
        whispers = [longest_whisper(night % 4, seat) + " " for seat in range(6)]
        play_night(players, jars, [words.replace("z ", ending).strip() for words in whispers])
    read_briefings(players)
    for player in players:
        player.send("diary")
        player.send("look")
        diary = player.read_through("Jars:")
        assert diary.count('s")') == 2 * 6 * 4 and diary.count("What happened") == 6, diary


def finish_that_week_with_two(players):
    """On Sunday each guides the next but one, so four excusals leave the first two with no move."""
    players[0].send("excuse " + "A" * 505)
    players[0].read_through("! Type excuse and a shopkeeper's name.")
    for name in NAMES[2:]:
        for player in players[:2]:
            player.send(f"excuse {name.lower()}")
        for player in players:
            player.read_through(f"{name} is excused.")
    players[5].read_through("The night starts again")
    assert "Only you know" not in players[5].read_through("type resume")
    players[5].send("resume " + "z" * 505)
    players[5].read_through("will play again")
    play_night(players[:2], read_briefings(players[:2]), [longest_whisper(6, 0)] * 2)
    for ending in read_endings(players):
        assert ending.count("was excused.") == 4 and "6 of 18 jars" in ending, ending


def leave_as_dawn_comes(server, players, night, leave):
    """The first player leaves just after the night's last search, while the server is paused."""
    jars = read_briefings(players)
    for seat, player in enumerate(players):
        player.send(f"whisper {longest_whisper(night, seat)}")
    for player in players:
        player.read_through("whispers to you")
    for player, name in zip(players[:-1], NAMES):
        player.send(f"search {jars[name]}")
        players[0].read_through(f"{name} has gone searching")

    server.send_signal(signal.SIGSTOP)
    os.waitpid(server.pid, os.WUNTRACED)
    players[-1].send(f"search {jars[NAMES[-1]]}")
    leave(players[0])
    server.send_signal(signal.SIGCONT)

    news = players[0].lines.read()
    key = players[0].key
    players[0] = Client()
    players[0].key = key
    players[0].send(f"back {key}")
    players[0].send("words")
    news += players[0].read_through("words:")
    assert news.count("What happened") == 1 and news.count("'s counter") == 6, news
    players[0].send("look")


def leave_at_two_dawns(server, players):
    players[0].send("start")
    leave_as_dawn_comes(server, players, 0, lambda player: player.send("a" * 600))
    leave_as_dawn_comes(server, players, 1, lambda player: player.socket.shutdown(socket.SHUT_WR))
    players[0].send("abandon")
    read_endings(players)


def miss_the_longest_news(players):
    """The last player is away until Sunday, and the others are caught on Friday and Saturday."""
    *others, absent = players
    absent.send("start")
    absent.send(f"excuse {NAMES[5]}")
    absent.send("quit")
    jars = read_briefings(others)
    for player in others:
        player.read_through(f"{NAMES[5]} is away.")
    for seat in range(4):
        others[seat].send(f"whisper {longest_whisper(0, seat)}")
        others[seat + 1].read_through("whispers to you")
        others[seat + 1].send(f"search {jars[NAMES[seat + 1]]}")
    for night, ending in [(1, "z"), (2, "z"), (3, "z"), (1, "zs"), (2, "zs")]:
        whispers = [re.sub(r"zz\b", ending, longest_whisper(night, seat)) for seat in range(5)]
        play_night(others, read_briefings(others), whispers)
    read_briefings(others)

    returned = Client()
    returned.send(f"back {absent.key}")
    returned.read_through("(Earlier news is left out.")
    missed = returned.read_through("--- Now ---")
    assert missed.count("\n") == 101 and missed.count("saying only") == 5, missed
    assert "Sunday night" in returned.read_through("Waiting for")


def play(server):
    """The same six play each week, so a week that ends leaves them ready for the next."""
    crowd = [Client() for _ in range(200)]
    players = [join(name) for name in NAMES]
    win_before_a_crowd(players, crowd)
    lose_by_repeating_words(players)
    fill_the_longest_diary(players)
    finish_that_week_with_two(players)
    leave_at_two_dawns(server, players)
    miss_the_longest_news(players)


command = [os.environ["PROGRAM"], "--listen", f"127.0.0.1:{PORT}"]
server = subprocess.Popen(command, stdout=subprocess.PIPE)
try:
    assert server.stdout.readline().startswith(b"listening on")
    play(server)
    server.terminate()
    assert server.wait(10) == 0
finally:
    server.kill()
