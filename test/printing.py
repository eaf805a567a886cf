#!/usr/bin/env python3
"""Prints the notes to PDF in Chromium, and reads back where each line and rule fell.

A page test can turn on the print styles, but can't split the page into sheets of paper.
"""
import base64
import functools
import http.server
import json
import os
import re
import shutil
import subprocess
import sys
import tempfile
import threading
import time
import zlib
from collections import Counter, namedtuple

PAPER_INCHES = {"A4": (8.27, 11.69), "Letter": (8.5, 11)}

# Both are in points from the top left of their sheet. `y` is a line's baseline.
Line = namedtuple("Line", "sheet x y size text")
Rule = namedtuple("Rule", "sheet y")


class Browser:
    """Chromium, driven over its debugging pipe. It exits when the pipe closes."""

    def __init__(self, profile):
        program = os.environ.get("CHROME_PATH") or os.environ.get("CHROME") or shutil.which("chromium")
        flags = ["--headless", "--remote-debugging-pipe", f"--user-data-dir={profile}"]
        if os.geteuid() == 0:
            flags.append("--no-sandbox")  # Chromium has none for root.
        self.process = subprocess.Popen(
            ["sh", "-c", 'exec "$@" 3<&0 4>&1 >/dev/null 2>&1', "sh", program or "chromium", *flags],
            stdin=subprocess.PIPE,
            stdout=subprocess.PIPE,
        )
        self.calls, self.unread, self.session = 0, b"", {}
        target = self.call("Target.createTarget", url="about:blank")
        self.session = self.call("Target.attachToTarget", flatten=True, **target)

    def call(self, method, **params):
        self.calls += 1
        message = {"id": self.calls, "method": method, "params": params, **self.session}
        self.process.stdin.write(json.dumps(message).encode() + b"\0")
        self.process.stdin.flush()
        while True:
            while b"\0" not in self.unread:
                self.unread += self.process.stdout.read1() or sys.exit("Chromium has stopped.")
            text, self.unread = self.unread.split(b"\0", 1)
            reply = json.loads(text)
            if reply.get("id") == self.calls:
                return reply.get("result", {})

    def run(self, script):
        return self.call("Runtime.evaluate", expression=script).get("result", {}).get("value")

    def until(self, script):
        deadline = time.monotonic() + 120
        while not self.run(f"!!({script})"):
            assert time.monotonic() < deadline, f"never true: {script}"
            time.sleep(0.05)

    def open_notes(self, url, dossier):
        self.call("Page.navigate", url=url + "licenses.txt")
        self.until("location.pathname == '/licenses.txt'")
        self.run(f"localStorage.dossier = {json.dumps(json.dumps(dossier))}")
        self.call("Page.navigate", url=url)
        self.until("document.querySelector('.suggested') && !document.querySelector('.suggested .muted')")
        self.run("[...document.querySelectorAll('[role=tab]')].at(-1).click()")
        self.until("document.querySelector('.note') && !document.querySelector('.figure.muted')")

    def print(self, inches):
        reply = self.call("Page.printToPDF", paperWidth=inches[0], paperHeight=inches[1])
        return base64.b64decode(reply["data"])

    def close(self):
        self.process.stdin.close()
        self.process.wait()


def read_pdf(pdf):
    """The lines and the rules across the page, in the order drawn. It reads only Chromium's PDFs."""
    objects = dict(re.findall(rb"(\d+) 0 obj\n(.*?)\nendobj", pdf, re.S))

    def referred(key, source):
        return objects[re.search(key + rb" (\d+) 0 R", source)[1]]

    def stream(source):
        return zlib.decompress(source.split(b"stream\n", 1)[1]).decode("latin-1")

    def letters_of(font):
        table, letters = stream(referred(b"/ToUnicode", font)).split("endcodespacerange")[1], {}
        for *codes, text in map(str.split, re.findall(r"^<.*>$", table, re.M)):
            first, last = int(codes[0][1:-1], 16), int(codes[-1][1:-1], 16)
            text = bytes.fromhex(text[1:-1]).decode("utf-16-be")
            for code in range(first, last + 1):
                letters[code] = text[:-1] + chr(ord(text[-1]) + code - first)
        return letters

    lines, rules = [], []
    sheets = [source for source in objects.values() if re.match(rb"<</Type /Page\s", source)]
    for sheet, source in enumerate(sheets):
        height = float(re.search(rb"/MediaBox \[0 0 \S+ (\S+)\]", source)[1])
        fonts = re.findall(rb"(/F\d+) (\d+) 0 R", source)
        letters = {name.decode(): letters_of(objects[number]) for name, number in fonts}

        # Nothing is rotated, so a transform is a scale and a shift on each axis.
        stack, operands = [(1, -1, 0, height)], []
        for word in stream(referred(b"/Contents", source)).split():
            x_scale, y_scale, left, top = stack[-1]
            if word == "q":
                stack.append(stack[-1])
            elif word == "Q":
                stack.pop()
            elif word == "cm":
                a, _, _, d, e, f = map(float, operands[-6:])
                stack[-1] = (x_scale * a, y_scale * d, left + x_scale * e, top + y_scale * f)
            elif word == "Tf":
                font, size = letters[operands[-2]], float(operands[-1]) * x_scale
            elif word == "Tm":
                x, y = map(float, operands[-2:])
                lines.append(Line(sheet, left + x_scale * x, top + y_scale * y, size, ""))
            elif word == "Tj":
                codes = re.findall("[0-9A-F]{4}", operands[-1])
                text = "".join(font.get(int(code, 16), "") for code in codes)
                lines[-1] = lines[-1]._replace(text=lines[-1].text + text)
            elif word == "f" and operands[-1] == "re":
                _, y, width, thickness = map(float, operands[-5:-1])
                if width > 300 and thickness <= 1:
                    rules.append(Rule(sheet, top + y_scale * y))
            operands.append(word)
    return lines, rules


def dossier_of(prices, holders, remarks=()):
    """`prices` has a row for each lot, with each firm's bid in dollars. Firms count from 1."""
    lots = range(1, len(prices) + 1)
    firms = [
        [firm, {"name": f"F{firm}", "bids": [[lot, {"price": bid * 100}] for lot, bid in zip(lots, bids)]}]
        for firm, bids in enumerate(zip(*prices), 1)
    ]
    return {
        "tender": {"lots": [[lot, {"name": f"L{lot}", "units": 1}] for lot in lots], "firms": firms},
        "award": list(zip(lots, holders)),
        "remarks": [[[lot, holder], remark] for lot, holder, remark in zip(lots, holders, remarks)],
    }


def remark_of(count):
    return "\n".join(f"Point {number}." for number in range(1, count + 1))


def overprints(lines, rules):
    """A line takes up from four fifths of its size above its baseline to one fifth below."""
    for at, line in enumerate(lines):
        top, bottom = line.y - 0.8 * line.size, line.y + 0.2 * line.size
        for other in lines[at + 1 :]:
            is_across = other.y - 0.8 * other.size < bottom and top < other.y + 0.2 * other.size
            if other.sheet == line.sheet and abs(other.x - line.x) < 20 and is_across:
                yield f"{other.text!r} is printed on {line.text!r}"
        if any(rule.sheet == line.sheet and top < rule.y < bottom for rule in rules):
            yield f"a rule strikes through {line.text!r}"


def twelve_bids(browser, url):
    browser.open_notes(url, dossier_of([range(1000, 1120, 10)], [12]))
    for paper, inches in PAPER_INCHES.items():
        lines, rules = read_pdf(browser.print(inches))
        yield from (f"{paper}: {problem}" for problem in overprints(lines, rules))
        text = "".join(line.text for line in lines).replace(" ", "")
        for firm in range(1, 12):
            price = f"${990 + 10 * firm:,}.00"
            if f"F{firm}bid{price}" not in text or f"thislotcosts{price}" not in text:
                yield f"{paper}: F{firm}'s bid or its figure is missing"


def long_remark(browser, url):
    browser.open_notes(url, dossier_of([[100, 90], [100, 120]], [1, 1], [remark_of(90)]))
    for paper, inches in PAPER_INCHES.items():
        lines, rules = read_pdf(browser.print(inches))
        yield from (f"{paper}: {problem}" for problem in overprints(lines, rules))
        last = next(line for line in lines if line.text == "Point 90.")
        if not (rules[-1].sheet, rules[-1].y) > (last.sheet, last.y + 0.2 * last.size):
            yield f"{paper}: the rule above L2's note isn't below L1's reason"


def any_page_end(browser, url):
    """Each part of the report runs over a sheet, and each height of paper ends it somewhere else."""
    prices = [range(1000, 1400, 10)] * 2
    prices += [[1000 if firm == lot else 2000 for firm in range(40)] for lot in range(2, 30)]
    wordy = "The firm has a depot nearby. " * 150
    dossier = dossier_of(prices, [40, 14, *range(3, 31)], [remark_of(60), wordy, wordy])
    dossier["award_remark"] = remark_of(50)
    browser.open_notes(url, dossier)

    # One sheet holds it all, so this has every word.
    whole = Counter("".join(line.text for line in read_pdf(browser.print((8.27, 200)))[0]))
    for tenths in range(60, 120, 4):
        lines, rules = read_pdf(browser.print((8.27, tenths / 10)))
        yield from (f"{tenths / 10} inches: {problem}" for problem in overprints(lines, rules))
        shown = Counter("".join(line.text for line in lines if 0 < line.y < tenths * 7.2))
        if whole - shown:
            yield f"{tenths / 10} inches: some text is missing"


class Site(http.server.SimpleHTTPRequestHandler):
    def log_message(self, *_):
        pass


def main():
    server = http.server.ThreadingHTTPServer(
        ("127.0.0.1", 0), functools.partial(Site, directory=os.environ["SITE"])
    )
    threading.Thread(target=server.serve_forever, daemon=True).start()
    url = f"http://127.0.0.1:{server.server_port}/"
    with tempfile.TemporaryDirectory(ignore_cleanup_errors=True) as profile:
        browser = Browser(profile)
        try:
            checks = [twelve_bids, long_remark, any_page_end]
            problems = [f"{check.__name__}, {it}" for check in checks for it in check(browser, url)]
        finally:
            browser.close()
    sys.exit("\n".join(problems) or 0)


if __name__ == "__main__":
    main()
