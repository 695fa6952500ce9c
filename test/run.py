#!/usr/bin/env python3
"""Tries the built server over real sockets. PROGRAM is its path, and PORT is a free port."""
import asyncio
import os
import subprocess

PORT = int(os.environ["PORT"])
TABLES = 40
PLAYERS = 5


class Client:
    @classmethod
    async def join(cls, name, table):
        client = cls()
        client.name = name
        client.reader, client.writer = await asyncio.open_connection("127.0.0.1", PORT)
        client.send(f"join {name} {table}")
        await client.read_until(f"{name} sits down")
        return client

    def send(self, line):
        self.writer.write(line.encode() + b"\r\n")

    async def read_until(self, *starts):
        """Returns the lines up to and including the next that begins with one of `starts`."""
        lines = []
        while not (lines and lines[-1].startswith(starts)):
            line = await self.reader.readline()
            assert line, f"{self.name} was disconnected after {lines[-5:]}"
            lines.append(line.decode().rstrip("\n"))
        return lines


async def fill_table(number):
    """Seats a full table, with the longest names, and sends the longest line of chat."""
    clients = [await Client.join(f"player{seat:010}", f"table{number:011}") for seat in range(PLAYERS)]
    chat = "x" * (512 - len("say "))
    clients[0].send(f"say {chat}")
    for client in clients:
        assert (await client.read_until("<"))[-1] == f"<{clients[0].name}> {chat}"
    return clients


async def main():
    await asyncio.wait_for(asyncio.gather(*map(fill_table, range(TABLES))), 55)


server = subprocess.Popen([os.environ["PROGRAM"], "--listen", f"127.0.0.1:{PORT}"], stdout=subprocess.PIPE)
try:
    assert server.stdout.readline().startswith(b"listening on")
    asyncio.run(main())
    server.terminate()
    assert server.wait(10) == 0
finally:
    server.kill()
