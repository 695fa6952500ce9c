#!/usr/bin/env python3
"""Plays whole games at many full tables at once, against the built server, and tries its limits
on floods, on endings and on games that wait.

PROGRAM is its path, and PORT is a free port.
"""
import asyncio
import os
import random
import re
import socket
import subprocess

PORT = int(os.environ["PORT"])
TABLES = 40
PLAYERS = 5
MAX_WAITING = 1000
MAX_ENDINGS = 1000
NAME_SIZE = 16  # command.max_name_size
LINE_SIZE = 512  # talk.max_line_size
LINE_BURST = 40  # pace.line_burst
CHAT_LINE_SIZE = 79  # chat.max_line_size
CHAT_ROOM = CHAT_LINE_SIZE - len("<> ") - NAME_SIZE  # what's left of a line after the longest name


class Client:
    @classmethod
    async def connect(cls, name, sock=None):
        client = cls()
        client.name = name
        client.heard = []
        sock = sock or socket.create_connection(("127.0.0.1", PORT))
        client.reader, client.writer = await asyncio.open_connection(sock=sock)
        return client

    @classmethod
    async def join(cls, name, table, sock=None):
        client = await cls.connect(name, sock)
        client.send(f"join {name} {table}")
        await client.read_until(f"{name} sits down")
        return client

    def send(self, line):
        self.writer.write(line.encode() + b"\r\n")

    def close(self):
        self.writer.close()

    async def read_line(self):
        line = await self.reader.readline()
        assert line, f"{self.name} was disconnected after {self.heard[-5:]}"
        self.heard.append(line.decode().rstrip("\n"))
        return self.heard[-1]

    async def read_until(self, *starts):
        """Returns the lines up to and including the next that begins with one of `starts`."""
        lines = [await self.read_line()]
        while not lines[-1].startswith(starts):
            lines.append(await self.read_line())
        return lines


def longest_name(word, number=0):
    """Each check names its tables by a word of its own, which keeps them apart."""
    return word + str(number).zfill(NAME_SIZE - len(word))


async def fill_table(table):
    """Seats a full table, with the longest names, and sends the longest line of chat."""
    clients = [await Client.join(longest_name("player", seat), table) for seat in range(PLAYERS)]
    chat = "x" * (LINE_SIZE - len("say "))
    lines = [f"<{clients[0].name}> {chat[at:at + CHAT_ROOM]}" for at in range(0, len(chat), CHAT_ROOM)]
    clients[0].send(f"say {chat}")
    for client in clients:
        assert [(await client.read_until("<"))[-1] for _ in lines] == lines
    return clients


async def play(client):
    """Keeps adding to the low end of the chain, until the game ends. Boasts of every clip, and
    calls every boast that it can."""
    while (lines := await client.read_until("Your turn", "To play again"))[-1].startswith("Your"):
        view = [line for line in lines[lines.index("[MAGNET]"):] if not line.startswith("Open calls")]
        *chain, clips, charms, _scores, _prompt = view
        for clip in re.findall(r"(\w\d) strength \d+(?:,|$)", clips):
            client.send(f"boast {clip} {random.randint(2, 16)}")
        for owner, clip in re.findall(r"(\w+)'s (\w\d) .*boasted \d+\)", "\n".join(chain)):
            if owner != client.name and not any(f"bluff on {clip}" in line for line in client.heard):
                client.send(f"call {clip}")
        holder = random.choice(re.findall(r"'s (\w\d) ", "".join(chain))[-2:] or ["magnet"])
        if clip := re.search(r"[a-e][1-6]", clips):
            client.send(f"hook {clip[0]} on {holder}")
            reply = await client.read_until("Still your turn", "It's", "The game is over")
            if not reply[-1].startswith("Still"):
                continue
            holder = clip[0]
        charm = re.search(r"bead|bell|key|anchor", charms)
        client.send(f"hang {charm[0]} on {holder}" if charm and holder != "magnet" else "pass")


async def play_table(number):
    """Checks what a table was told against the strengths revealed, and returns its count of falls."""
    clients = await fill_table(longest_name("played", number))
    clients[0].send("start")
    await asyncio.gather(*map(play, clients))
    assert not [line for client in clients for line in client.heard if line.startswith("!")]

    told, ending = "\n".join(clients[0].heard).split("The game is over")
    strengths = revealed_strengths(ending)
    assert len(strengths) == 6 * PLAYERS
    proofs = re.findall(r"(\w\d) bears (\d+)g", told)
    assert proofs and all(strengths[clip] >= int(grams) for clip, grams in proofs), told
    falls = re.findall(r"(\w\d) opens under (\d+)g. Its strength was (\d+)", told)
    for clip, load, strength in falls:
        assert int(load) > int(strength) == strengths[clip], told
    check_calls(told, ending)
    return len(falls)


def revealed_strengths(ending):
    return {clip: int(grams) for clip, grams in re.findall(r" ([a-e][1-6]) (\d+)", ending)}


def check_calls(told, ending):
    """Every call was paid just once, by whoever was wrong to whoever was right."""
    strengths = revealed_strengths(ending)
    boasts = {clip: int(grams) for clip, grams in re.findall(r"boasts that (\w\d)'s strength is (\d+)", told)}
    owed = []
    for caller, owner, clip, stake in re.findall(r"(\w+) calls (\w+)'s bluff on (\w\d), for (\d+)", told):
        payer, payee = (caller, owner) if boasts[clip] == strengths[clip] else (owner, caller)
        owed.append(f"{payer} pays {payee} {stake} points for the call on {clip}.")
    paid = [line for line in (told + ending).splitlines() if "for the call" in line]
    assert owed and sorted(paid) == sorted(owed), told + ending


async def call_every_clip():
    """Plays the game with the most calls there can be: all 30 clips are hooked, boasted of and called."""
    clients = await fill_table(longest_name("called"))
    clients[0].send("start")
    uncalled = []
    for turn in range(10 * PLAYERS):
        rounds_played = turn // PLAYERS
        seat = (rounds_played + turn) % PLAYERS
        client, letter = clients[seat], "abcde"[seat]
        await client.read_until("Your turn")
        for clip in [clip for clip in uncalled if clip[0] != letter]:
            client.send(f"call {clip}")
            uncalled.remove(clip)
        if rounds_played < 6:
            clip = f"{letter}{rounds_played + 1}"
            client.send(f"hook {clip} on magnet\nboast {clip} 9")
            uncalled.append(clip)
        if turn == 10 * PLAYERS - 1:
            client.send("forecast")
            forecast = (await client.read_until("Calls left out"))[-2:]
        client.send("pass")

    await clients[0].read_until("To play again")
    told, ending = "\n".join(clients[0].heard).split("The game is over")
    assert re.findall(r"Open calls: .*", told)[-1].count(" for ") == 6 * PLAYERS
    assert re.findall(r"for the call on (\w\d)", ending) == list(revealed_strengths(ending))
    check_calls(told, ending)
    check_forecast(*forecast, ending)


def check_forecast(figures, note, ending):
    """A forecast of 30 calls counts its reader's six, and with the rest gives the final scores."""
    left_out, counted = (re.findall(r" on (\w\d) for", part) for part in note.split("Calls counted"))
    assert len(counted) == 6 and sorted(left_out + counted) == list(revealed_strengths(ending))
    scores = {name: int(points) for name, points in re.findall(r"(\w+) (-?\d+)", figures)}
    for payer, payee, stake, clip in re.findall(r"(\w+) pays (\w+) (\d+) points for the call on (\w\d)", ending):
        if clip in left_out:
            scores[payer] -= int(stake)
            scores[payee] += int(stake)
    assert f"Final scores: {', '.join(f'{name} {points}' for name, points in scores.items())}\n" in ending


async def knock(line):
    """Returns the answer to a line at the door, and hangs up."""
    client = await Client.connect("visitor")
    client.send(line)
    await client.read_until("Welcome")
    answer = await client.read_line()
    client.close()
    return answer


async def desert_table(number):
    """Starts a game and hangs up on it. Once the server has noticed, returns a line to rejoin it."""
    table = longest_name("deserted", number)
    clients = await fill_table(table)
    clients[0].send("start")
    await clients[0].read_until("Your turn")
    for client in clients:
        client.close()
    while "in the middle of a game" in await knock(f"join spy {table}"):
        await asyncio.sleep(0.001)
    return re.search(r"rejoin \w+ \w+", "\n".join(clients[0].heard))[0]


async def finish_game(number):
    """Passes every turn of a game, and hangs up. Returns a line to rejoin it, and its ending."""
    clients = [await Client.join(name, f"ended{number}") for name in ("ann", "bob")]
    clients[0].send("start")
    for turn in range(16):
        client = clients[(turn // 2 + turn) % 2]
        await client.read_until("Your turn")
        client.send("pass")
    await clients[0].read_until("To play again")
    for client in clients:
        client.close()
    heard = "\n".join(clients[0].heard)
    return re.search(r"rejoin \w+ \w+", heard)[0], re.search(r"The game is over.*!", heard, re.S)[0]


async def finish_too_many():
    dropped, *kept = [await finish_game(i) for i in range(MAX_ENDINGS + 1)]
    assert (await knock(dropped[0])).startswith("! No seat there has that code.")
    for rejoin, ending in kept:
        client = await Client.connect("ann")
        client.send(rejoin)
        assert "\n".join(await client.read_until("ann and bob share")).endswith(f"\n{ending}")
        client.close()


async def desert_too_many():
    *kept, dropped = [await desert_table(i) for i in range(MAX_WAITING + 1)]
    assert (await knock(dropped)).startswith("! No seat there has that code.")
    for rejoin in kept:
        assert (await knock(rejoin)).endswith(" is back.")


def narrow_socket():
    """Connects as over a real network, where far less can be on its way than on loopback."""
    sock = socket.socket()
    sock.setsockopt(socket.IPPROTO_TCP, socket.TCP_MAXSEG, 1460)
    sock.setsockopt(socket.SOL_SOCKET, socket.SO_RCVBUF, 4096)
    sock.connect(("127.0.0.1", PORT))
    return sock


def largest_message():
    """Returns it, and how many lines of chat it becomes. src/bursts.tests says why it's the largest."""
    word = b" " + b"\xff" * (CHAT_ROOM // len("\ufffd".encode()) + 1)
    words = (LINE_SIZE - len("say")) // len(word)
    return b"say" + word * words, 2 * words


async def outlast_bursts():
    """Four rivals send their largest bursts of chat at once, and nobody is cut off."""
    reader = await Client.join("a" * NAME_SIZE, "bursts", narrow_socket())
    rivals = [await Client.join(letter * NAME_SIZE, "bursts") for letter in "bcde"]
    message, lines_heard = largest_message()
    for rival in rivals:
        rival.writer.write((message + b"\n") * LINE_BURST)
    for client in rivals + [reader]:
        for _ in range(len(rivals) * LINE_BURST * lines_heard):
            assert len((await client.read_until("<"))[-1].encode()) <= CHAT_LINE_SIZE


async def stream_blank_lines(client):
    while True:
        client.writer.write(b"\n" * (1 << 20))
        await client.writer.drain()
        await asyncio.sleep(0)


async def talk_over_blank_lines():
    """An endless stream of blank lines holds up neither its sender's mail nor another table."""
    ann, bob = [await Client.join(name, "blanks") for name in ("ann", "bob")]
    cy = await Client.join("cy", "elsewhere")
    stream = asyncio.create_task(stream_blank_lines(ann))
    for _ in range(5):
        await asyncio.sleep(0.1)
        for speaker, listener in (bob, ann), (cy, cy):
            speaker.send("say hi")
            await asyncio.wait_for(listener.read_until(f"<{speaker.name}> hi"), 2)
    stream.cancel()
    ann.writer.transport.abort()
    await bob.read_until("ann has left.")


async def main():
    await asyncio.wait_for(talk_over_blank_lines(), 55)
    await asyncio.wait_for(outlast_bursts(), 55)
    falls = await asyncio.wait_for(asyncio.gather(*map(play_table, range(TABLES))), 55)
    assert sum(falls) > 0
    await asyncio.wait_for(call_every_clip(), 55)
    await asyncio.wait_for(finish_too_many(), 55)
    await asyncio.wait_for(desert_too_many(), 55)


server = subprocess.Popen([os.environ["PROGRAM"], "--listen", f"127.0.0.1:{PORT}"], stdout=subprocess.PIPE)
try:
    assert server.stdout.readline().startswith(b"listening on")
    asyncio.run(main())
    server.terminate()
    assert server.wait(10) == 0
finally:
    server.kill()
