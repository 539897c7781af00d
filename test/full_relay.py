#!/usr/bin/env python3
"""Plays the largest relay on the built server: a full queue, and passages of the greatest length.

It follows each suggestion, and checks it against its own idea of who is related. Then it asks for
a suggestion from the deepest catalog that those players can make, and leaves a passage stuck there.
Every player lists all the absences that they may. One starts all the relays that a day allows,
each with the most words that fit in its list, and another reads them.
"""
import datetime
import http.client
import json
import os
import re
import subprocess
import time

PORT = int(os.environ["PORT"])
MAX_WAITING = 60
MAX_KEPT, MAX_KNOWN = 200, 300
MAX_ABSENCES, MAX_DAYS = 10, 30
MAX_STARTS, MAX_LINES = 20, 4_000
TODAY = datetime.datetime.now(datetime.timezone.utc).date()
LONGEST = {
    "text": "ŋa " * 1_666,
    "meaning": "é" * 5_000,
    "word_list": "ŋa = word\n" * 2_000,
    "notes": "ü" * 20_000,
}


class Refused(Exception):
    pass


class Player:
    def __init__(self, number):
        self.name, self.cookie = f"player{number}", ""

    def call(self, export, /, **arguments):
        connection = http.client.HTTPConnection("127.0.0.1", PORT, timeout=30)
        headers = {"content-type": "application/json", "cookie": self.cookie}
        connection.request("POST", f"/_calls/{export}", json.dumps(arguments), headers)
        reply = connection.getresponse()
        body = reply.read()
        connection.close()
        if reply.status != 200:
            raise Refused(f"{export}: {reply.status} {body.decode()}")
        self.cookie = (reply.getheader("set-cookie") or self.cookie).split(";")[0]
        return json.loads(body)

    def join(self):
        account = {"name": self.name, "email": f"{self.name}@example.com", "password": "a-password"}
        self.call("account/join", **account)
        code = wait_for_log(rf"{self.name}@example\.com.*?\b(\w{{4}}-\w{{4}}-\w{{4}})\b").group(1)
        self.call("account/join", code=code, **account)


def wait_for_log(pattern):
    for _ in range(1_500):
        with open("server.log") as log:
            if found := re.search(pattern, log.read(), re.S):
                return found
        time.sleep(0.02)
    raise TimeoutError(f"the log never had {pattern}")


def register(players):
    """Two in three players have a daughter of Latin, so not everyone can be placed."""
    latin = players[0].call("languages/add", is_invention=False, details={"name": "Latin"})
    for number, player in enumerate(players):
        player.is_romance = number % 3 != 0
        details = {"name": f"Language {number}", "parent_id": latin if player.is_romance else None}
        player.language = player.call("languages/add", is_invention=True, details=details)


def day(number):
    return str(TODAY + datetime.timedelta(days=number))


def list_absences(players):
    """The first is too far off for any turn, and no turn would fit between two of them."""
    for player in players:
        for number in range(MAX_ABSENCES):
            first = 40 + 20 * number
            player.absence = player.call("absences/add", first_day=day(first), last_day=day(first + 5))


def play(host, waiting, latecomer):
    details = {"title": "Largest", "turn_days": MAX_DAYS}
    relay = host.call("relays/start", details=details, language_id=host.language)
    for player in waiting:
        player.call("queue/sign_up", relay_id=relay, language_id=player.language)
    try:
        latecomer.call("queue/sign_up", relay_id=relay, language_id=latecomer.language)
        raise AssertionError("a full queue took one more")
    except Refused as refusal:
        assert "60 people are waiting already" in str(refusal), refusal

    by_name = {player.name: player for player in waiting}
    holder, chain, slowest = host, [], 0
    while holder:
        chain.append(holder.name)
        blank = holder.call("passages/desk", relay_id=relay)["own"]
        holder.call("passages/save", relay_id=relay, change={"was": blank, "now": LONGEST})
        began = time.monotonic()
        lineup = holder.call("lineup/next", relay_id=relay)
        slowest = max(slowest, time.monotonic() - began)
        holder.call("turns/pass_on", relay_id=relay, seen=LONGEST, next_id=lineup.get("suggested_id"))
        following = by_name.pop(lineup["planned"][0]["player"]["name"]) if lineup["planned"] else None
        if following:
            host.call("deadlines/extend", relay_id=relay, player_id=lineup["suggested_id"], days=MAX_DAYS)
        assert not (following and following.is_romance and holder.is_romance)
        holder = following

    # After the host, 20 others can each stand between two of 21 Romance players.
    assert len(chain) == 42, len(chain)
    host.call("turns/end_relay", relay_id=relay, seen_holder=None)
    story = latecomer.call("story/chapters", relay_id=relay)
    assert [(it["player"]["name"], it["writing"]) for it in story] == [(it, LONGEST) for it in chain]
    print(f"{len(chain)} turns; the slowest suggestion took {slowest * 1000:.0f} ms")


def gather_words(author, reader):
    """Each line has a new word of two letters, in no order, and they all have one meaning."""
    words = [
        chr(0x4E00 + number * 7 % 283) + chr(0x4E00 + number // 283) for number in range(MAX_STARTS * MAX_LINES)
    ]
    relay_of = {}
    for number in range(MAX_STARTS):
        own = words[number::MAX_STARTS]
        relay = author.call("relays/start", details={"title": "é" * 80}, language_id=author.language)
        relay_of |= dict.fromkeys(own, relay)
        writing = LONGEST | {"word_list": "".join(f"{word}=É\n" for word in own)}
        blank = author.call("passages/desk", relay_id=relay)["own"]
        author.call("passages/save", relay_id=relay, change={"was": blank, "now": writing})
        author.call("turns/pass_on", relay_id=relay, seen=writing, next_id=None)
        author.call("turns/end_relay", relay_id=relay, seen_holder=None)

    in_order, slowest = sorted(words), 0
    for search, number, matches in [("", 1, in_order), ("é", 800, in_order), (words[-1], 1, words[-1:])]:
        began = time.monotonic()
        page = reader.call("words/page", language_id=author.language, search=search, number=number)
        slowest = max(slowest, time.monotonic() - began)
        assert (page["word_count"], page["match_count"]) == (len(words), len(matches))
        assert page["rows"] == [
            {"word": word, "meanings": [{"text": "É", "relays": [{"id": relay_of[word], "title": "é" * 80}]}]}
            for word in matches[100 * (number - 1) : 100 * number]
        ]
    print(f"the slowest page of {len(words)} words took {slowest * 1000:.0f} ms")


def deepen(players):
    """Each player invents all that they may, in one long line, and knows as much as they may."""
    lines = []
    for player in players:
        line = [None]
        for number in range(MAX_KEPT - 1):
            details = {"name": f"{player.name} stage {number}", "parent_id": line[-1]}
            line.append(player.call("languages/add", is_invention=True, details=details))
        lines.append(line[1:])

    # Joining the lines last is quicker than adding each language to one that's already long.
    for player, line, older in zip(players[1:], lines[1:], lines):
        was = player.call("languages/entry", id=line[0])["details"]
        player.call("languages/update", id=line[0], change={"was": was, "now": was | {"parent_id": older[-1]}})
    for player in players:
        for language in lines[-1][MAX_KEPT - MAX_KNOWN :]:
            player.call("knowledge/set_known", language_id=language, is_known=True)
    return [line[-1] for line in lines]


def suggest_from_deep_catalog(host, waiting):
    details = {"title": "Deepest", "turn_days": MAX_DAYS}
    relay = host.call("relays/start", details=details, language_id=host.language)
    for player, language in zip(waiting, deepen(waiting)):
        player.call("queue/sign_up", relay_id=relay, language_id=language)
    began = time.monotonic()
    lineup = host.call("lineup/next", relay_id=relay)

    # Anyone can take the host's language, but after that they all know the family.
    assert (len(lineup["planned"]), len(lineup["left_out"])) == (1, MAX_WAITING - 1), lineup
    print(f"the deepest catalog's suggestion took {(time.monotonic() - began) * 1000:.0f} ms")
    return relay


def unstick(host, waiting, relay):
    """Everyone is away, until the last in the queue changes their mind."""
    for player in waiting:
        player.call("absences/remove", id=player.absence)
        player.absence = player.call("absences/add", first_day=day(0), last_day=day(20))
    blank = host.call("passages/desk", relay_id=relay)["own"]
    host.call("passages/save", relay_id=relay, change={"was": blank, "now": LONGEST})
    host.call("turns/pass_on", relay_id=relay, seen=LONGEST, next_id=None)
    first = host.call("lineup/next", relay_id=relay)["free_first"]
    assert (first["player"]["name"], first["away"]["free_from"]) == (waiting[0].name, day(206)), first

    began = time.monotonic()
    waiting[-1].call("absences/remove", id=waiting[-1].absence)
    wait_for_log("but now someone can")
    print(f"the host heard that it was unstuck after {(time.monotonic() - began) * 1000:.0f} ms")


def main():
    settings = {"SMTP": "log", "DATA": "data"}
    with open("server.log", "w") as log:
        server = subprocess.Popen(
            [os.environ["PROGRAM"]], env=os.environ | settings, stdout=log, stderr=log
        )
    try:
        wait_for_log(f"ready {PORT}")
        players = [Player(number) for number in range(MAX_WAITING + 2)]
        for player in players:
            player.join()
        register(players)
        list_absences(players)
        play(players[0], players[1:-1], players[-1])
        gather_words(players[-1], players[0])
        relay = suggest_from_deep_catalog(players[0], players[1:-1])
        unstick(players[0], players[1:-1], relay)
    finally:
        server.terminate()
        server.wait()


main()
