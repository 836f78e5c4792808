#!/usr/bin/env python3
"""A regional server to try the coordinator with. It answers until the coordinator hangs up.

    TOKEN=... region.py HOST:PORT REGION SNAPSHOT [PORTFOLIO] < claims

The input is the region's claims, as amounts in centimes with spaces or newlines between them.
The coordinator refuses a snapshot's name if it remembers other claims under it.
"""
import bisect
import hashlib
import os
import socket
import sys

address, region, snapshot, *portfolio = sys.argv[1:]
host, port = address.rsplit(":", 1)
claims = sorted(int(word) for word in sys.stdin.read().split())
digest = hashlib.sha256(" ".join(map(str, claims)).encode()).hexdigest()

stream = socket.create_connection((host, int(port))).makefile("rw")


def request(*words):
    try:
        stream.write(" ".join(map(str, words)) + "\n")
        stream.flush()
        reply = stream.readline().split()
    except ConnectionError:
        reply = []
    if not reply:
        sys.exit()
    if reply[0] == "ERR":
        sys.exit(f"{region}: {words[0]} was refused: {reply[1]}")
    return reply


request("HELLO", region, os.environ["TOKEN"])
request("SNAPSHOT", snapshot, len(claims), *(["IN", *portfolio] if portfolio else []), "DIGEST", digest)
while True:
    reply = request("NEXT")
    if reply[0] == "BELOW":
        request("ANSWER", snapshot, *(bisect.bisect_left(claims, int(word)) for word in reply[2:]))
