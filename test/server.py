#!/usr/bin/env python3
# Drives the built server over a real socket, with the largest boards that it accepts. It checks
# each reply against the words of SPEC.md and NOTES.md, and measures the sheet as a printer would
# draw it. It also backs up and restores its database, by README.md's own commands.
import http.client
import json
import os
import random
import re
import socket
import subprocess
import time
import xml.etree.ElementTree as xml
from concurrent.futures import ThreadPoolExecutor
from fractions import Fraction
from itertools import accumulate
from math import ceil, floor
from pathlib import Path
from urllib.parse import urljoin

PORT = int(os.environ["PORT"])
PASSWORD = "sharp chisels only"
LARGEST = {"width": 76800, "tail_count": 1000, "ratio": 2.345, "min_pin": 8}
LARGEST_SLOPED = {**LARGEST, "thickness": 384, "slope": 19.5}
LARGEST_WITH_HALF_PIN = {**LARGEST_SLOPED, "half_pin": 1000}


def start():
    server = subprocess.Popen([os.environ["PROGRAM"]])
    while server.poll() is None:
        try:
            socket.create_connection(("127.0.0.1", PORT)).close()
            return server
        except ConnectionRefusedError:
            time.sleep(0.05)
    raise AssertionError("the server didn't start")


class Member:
    def __init__(self, name, way_in="/signup"):
        self.cookie = ""
        self.call("POST", way_in, {"name": name, "password": PASSWORD})

    def call(self, method, path, body=None, status=200):
        connection = http.client.HTTPConnection("127.0.0.1", PORT, timeout=60)
        headers = {"Content-Type": "application/json", "Cookie": self.cookie}
        connection.request(method, path, None if body is None else json.dumps(body), headers)
        response = connection.getresponse()
        text = response.read().decode()
        connection.close()
        assert response.status == status, (method, path, body, response.status, text)
        self.cookie = response.getheader("Set-Cookie", self.cookie).split(";")[0]
        return json.loads(text) if "json" in response.getheader("Content-Type", "") else text


def run_of(board):
    if "slope" not in board:
        return 0
    return max(1, floor(board["thickness"] / Fraction(str(board["slope"])) + Fraction(1, 2)))


def check_pieces(board, widths):
    (left, right), tails, pins = widths["half_pins"], widths["tails"], widths["pins"]
    assert len(tails) == board["tail_count"] == len(pins) + 1
    pieces = [left] + [width for pair in zip(tails, pins + [right]) for width in pair]
    assert sum(pieces) == board["width"] and pieces == pieces[::-1]
    assert min(tails + pins + [2 * left]) >= board["min_pin"]
    assert left == right and max(tails) - min(tails) <= 1
    assert not pins or max(pins) - min(pins) <= 1
    assert widths["marks"] == list(accumulate(pieces))[:-1]


def check_layout(board, layout):
    left, tails, pins, run = layout["half_pins"][0], layout["tails"], layout["pins"], run_of(board)
    assert layout["board"] == board
    check_pieces(board, layout)
    if run:
        assert layout["run"] == run
        check_pieces(board, layout["baseline"])
        for name, step in [("half_pins", run), ("tails", -2 * run), ("pins", 2 * run)]:
            assert layout["baseline"][name] == [width + step for width in layout[name]]
    else:
        assert "run" not in layout and "baseline" not in layout

    ratio = Fraction(str(board["ratio"]))
    if "half_pin" in board:
        assert left == board["half_pin"]
        if not pins:
            assert layout["fit"] == "as_asked"
            return
        pin = (board["width"] - 2 * left) / (len(tails) * ratio + len(pins))
        if layout["fit"] == "as_asked" and pin.denominator == (pin * ratio).denominator == 1:
            assert set(pins) == {pin} and set(tails) == {pin * ratio}
    else:
        assert all(abs(left - Fraction(pin, 2)) <= 1 for pin in pins)
        pin = board["width"] / (len(tails) * (1 + ratio))
        assert layout["fit"] != "as_asked" or abs(left - pin / 2) <= 1

    assert (layout["fit"] == "pins_widened") == (pin < board["min_pin"])
    assert (layout["fit"] == "tails_widened") == (pin * ratio < board["min_pin"] + 2 * run)
    if layout["fit"] == "as_asked":
        for widths, exact in [(pins, pin), (tails, pin * ratio)]:
            assert all(abs(width - exact) <= 1 for width in widths)


def check_sheet(layout, sheet):
    """Lays the strips end to end, and measures from the left edge to each mark and each label."""
    marks, labels, offset = set(), {}, 0
    for source in re.findall(r"<svg.*?</svg>", sheet, re.S)[1:]:
        strip = xml.fromstring(source)
        inches_per_unit = Fraction(strip.get("width").removesuffix("in")) / int(strip.get("viewBox").split()[2])
        start, end = [int(line.get("x1")) for line in strip if line.get("class") in ("edge", "join")]
        for shape in strip:
            if shape.get("class") == "mark":
                marks.add(offset + (int(shape.get("x1")) - start) * inches_per_unit)
            elif shape.tag == "text":
                x = int(re.match(r"translate\((\d+) ", shape.get("transform"))[1])
                labels[offset + (x - start) * inches_per_unit] = sum(map(Fraction, shape.text.split()))
        offset += (end - start) * inches_per_unit
    assert offset == Fraction(layout["board"]["width"], 64)
    assert sorted(marks) == [Fraction(mark, 64) for mark in layout["marks"]]
    assert labels == {mark: mark for mark in marks}


def check_sloped_sheet(layout, sheet):
    """Joins the strips, and follows each line from its mark at the end to its mark at the baseline."""
    thickness, leads_to = layout["board"]["thickness"], {}
    for source in re.findall(r"<svg.*?</svg>", sheet, re.S)[1:]:
        strip = xml.fromstring(source)
        size = [64 * Fraction(strip.get(side).removesuffix("in")) for side in ("width", "height")]
        assert size == [int(units) for units in strip.get("viewBox").split()[2:]]
        top, bottom = [int(line.get("y1")) for line in strip.findall("line") if not line.get("class")]
        assert bottom - top == thickness
        for line in strip.findall("line[@class='mark']"):
            first, last = [(int(line.get("x" + n)), Fraction(line.get("y" + n)) - top) for n in "12"]
            leads_to[first] = last
    for mark, foot in zip(layout["marks"], layout["baseline"]["marks"]):
        point = (mark, 0)
        while point != (foot, thickness):
            x, depth = point = leads_to.pop(point)
            assert abs(depth - Fraction(thickness * (x - mark), foot - mark)) < 0.001
    assert not leads_to


def form_address(path, page):
    return urljoin(path, re.search(r"<form [^>]*action=.([^'\"]*)", page)[1])


def shell(command):
    subprocess.run(command, shell=True, check=True, stdout=subprocess.DEVNULL)


readme = (Path(__file__).parent.parent / "README.md").read_text()
back_up, *restore = re.findall(r"^    (.*)", readme.split("## Backing up and restoring")[1].split("\n## ")[0], re.M)

server = start()
try:
    ann, bo = Member("ann"), Member("bo")

    rng = random.Random(1)
    boards = [{**LARGEST, "ratio": ratio, "min_pin": pin} for ratio in (0.001, 1, 1000) for pin in (1, 37, 38, 39)]
    for _ in range(500):
        boards.append({
            "width": rng.randint(1, 1500),
            "tail_count": rng.randint(1, 24),
            "ratio": rng.randint(1, 8000) / 1000,
            "min_pin": rng.randint(1, 24),
        })
    boards += [{**board, "thickness": rng.randint(1, 96), "slope": rng.randint(2000, 20000) / 1000} for board in boards]
    boards += [{**LARGEST_SLOPED, "slope": slope} for slope in (2, 12.5, 12.7, 20)]
    boards += [{**board, "half_pin": rng.randint(1, 60)} for board in boards]
    boards += [{**LARGEST, "half_pin": half_pin} for half_pin in (3, 4, 30404, 30405, 76800)]
    for board in boards:
        half_pin = board.get("half_pin", ceil(board["min_pin"] / 2))
        smallest_pieces = [half_pin] * 2 + [board["min_pin"]] * (2 * board["tail_count"] - 1)
        needed = sum(smallest_pieces) + 2 * run_of(board) * board["tail_count"]
        if 2 * half_pin < board["min_pin"]:
            assert ann.call("POST", "/calculate", board, 422)["code"] == "half_pin_too_small"
        elif needed <= board["width"]:
            check_layout(board, ann.call("POST", "/calculate", board))
        else:
            refusal = ann.call("POST", "/calculate", board, 422)
            assert refusal["code"] == "too_narrow" and f"at least {needed}/64 in" in refusal["error"]
            assert ("half_pin" in board) == (f"half-pins of {half_pin}/64 in" in refusal["error"])

    # Two members save the largest layout several times at once.
    new = {"project": "é" * 200, "name": "&" * 200, "board": LARGEST}
    with ThreadPoolExecutor(8) as pool:
        saved = list(pool.map(lambda member: member.call("POST", "/layouts", new, 201), [ann, bo] * 8))
    check_layout(LARGEST, saved[0]["layout"])
    sloped_layouts = []
    for board in [LARGEST_SLOPED, LARGEST_WITH_HALF_PIN]:
        sloped_layouts.append(ann.call("POST", "/layouts", {**new, "board": board}, 201))
        check_layout(board, sloped_layouts[-1]["layout"])

    club = "/clubs/" + ann.call("POST", "/clubs", {"name": "Guild"}, 201)["id"]
    code = ann.call("POST", club + "/code", {"password": PASSWORD}, 201)["code"]
    bo.call("POST", "/clubs/join", {"code": code, "password": "x" * 65000}, 403)
    bo.call("POST", "/clubs/join", {"code": code, "password": PASSWORD})

    # The sessions, the club and the layouts all outlast a crash.
    server.kill()
    server.wait()
    server = start()
    assert len(bo.call("GET", club + "/layouts")["items"]) == 18
    for path, member in [(f"/layouts/{saved[0]['id']}", ann), (f"{club}/layouts/{saved[0]['id']}", bo)]:
        assert member.call("GET", path) == saved[0]
        check_sheet(saved[0]["layout"], member.call("GET", path + "/sheet"))
    for sloped in sloped_layouts:
        for path, member in [(f"/layouts/{sloped['id']}", ann), (f"{club}/layouts/{sloped['id']}", bo)]:
            assert member.call("GET", path) == sloped
            check_sloped_sheet(sloped["layout"], member.call("GET", path + "/sheet"))

    sheet = ann.call("GET", f"/layouts/{saved[0]['id']}/sheet")
    shell(back_up)
    ann.call("DELETE", club + "/members/" + ann.call("GET", club + "/members")["items"][1]["id"], status=204)

    # Ann signs out at her sheet, and Bo at the 404 that he gets there. Neither cookie works again.
    path = f"/layouts/{saved[0]['id']}/sheet"
    for member, status in [(ann, 200), (bo, 404)]:
        cookie = member.cookie
        button = form_address(path, member.call("GET", path, status=status))
        member.call("POST", button, status=303)
        member.cookie = cookie
        member.call("GET", "/layouts", status=401)
        assert form_address(button, member.call("POST", button, status=401)) == path

    # The backup has the sessions and the code that have just ended. Restoring it brings back none.
    server.kill()
    server.wait()
    shell('psql -d "$DATABASE_URL" -c "drop schema public cascade; create schema public"')
    for command in restore:
        shell(command)
    server = start()
    for member in [ann, bo]:
        member.call("GET", "/layouts", status=401)
    ann, cy = Member("ann", "/login"), Member("cy")
    cy.call("POST", "/clubs/join", {"code": code, "password": PASSWORD}, 404)
    assert ann.call("GET", f"/layouts/{saved[0]['id']}") == saved[0] and ann.call("GET", path) == sheet

    code = ann.call("POST", club + "/code", {"password": PASSWORD}, 201)["code"]
    server.kill()
    server.wait()
    server = start()
    cy.call("POST", "/clubs/join", {"code": code, "password": PASSWORD})
finally:
    server.kill()
    server.wait()
