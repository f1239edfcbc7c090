#!/usr/bin/env python3
"""Bridges, words and perforates the largest cards in the built program, and checks its files with
none of its code."""
import fcntl, json, os, pty, random, re, select, struct, subprocess, termios, time
import xml.etree.ElementTree as xml

SIDE = 420
FOLD = SIDE // 2


def run(folder, keys):
    """Types the keys once the first screen is up, and waits for the program to end."""
    ours, theirs = pty.openpty()
    fcntl.ioctl(theirs, termios.TIOCSWINSZ, struct.pack("HHHH", 24, 80, 0, 0))
    child = subprocess.Popen([os.environ["PROGRAM"], folder], stdin=theirs, stdout=theirs, stderr=theirs)
    os.close(theirs)
    shown = b""
    try:
        while select.select([ours], [], [], 120)[0]:
            try:
                output = os.read(ours, 1 << 16)
            except OSError:
                break
            if not output:
                break
            shown += output
            if keys and b"READY" in shown:
                os.write(ours, keys)
                keys = b""
        assert child.wait(5) == 0 and b"panic" not in shown, shown[-500:]
    finally:
        child.kill()
        os.close(ours)


def paper_in(rows):
    return {(x, y) for y, row in enumerate(rows) for x, mark in enumerate(row) if mark == "#"}


def is_one_piece(cells, slit_rows=()):
    left = set(cells)
    pending = [left.pop()]
    while pending:
        x, y = pending.pop()
        for beside in {(x - 1, y), (x + 1, y), (x, y - 1), (x, y + 1)} & left:
            if y in slit_rows and {x, beside[0]} == {FOLD - 1, FOLD}:
                continue
            left.remove(beside)
            pending.append(beside)
    return not left


def enclosed_by(path):
    corners = [(int(x), int(y)) for x, y in re.findall(r"(\d+) (\d+)", path.get("d"))]
    crossings = {}
    for (x, y), (_, next_y) in zip(corners, corners[1:] + corners[:1]):
        for row in range(min(y, next_y), max(y, next_y)):
            crossings.setdefault(row, []).append(x)
    cells = set()
    for row, xs in crossings.items():
        xs.sort()
        cells.update((x, row) for start, end in zip(xs[::2], xs[1::2]) for x in range(start, end))
    return cells


def make_card(name, width, is_paper):
    rows = ["".join("#" if is_paper(x, y) else "." for x in range(SIDE)) for y in range(SIDE)]
    os.mkdir(name)
    with open(f"{name}/design.json", "w") as file:
        json.dump({"bridge_width": width, "rows": rows}, file)
    return paper_in(rows)


def paper_after(name, keys):
    started = time.time()
    run(name, keys)
    print(f"{name}: {time.time() - started:.1f} s")
    with open(f"{name}/design.json") as file:
        return paper_in(json.load(file)["rows"])


def check_outlines(name, paper):
    drawing = xml.parse(f"{name}/cuts.svg")
    assert drawing.find("{*}desc").text.startswith("Ready")
    *holes, edge = [enclosed_by(path) for path in drawing.iterfind(".//{*}path")]
    assert edge - set().union(*holes) == paper
    assert all(hole <= edge for hole in holes)


def check_slits(name, width, paper):
    """Perforates a ready card that's been saved, and returns how many millimeters were left out."""
    with open(f"{name}/cuts.svg") as file:
        plain = file.readlines()
    assert paper_after(name, b"fsq") == paper
    with open(f"{name}/cuts.svg") as file:
        lines = file.readlines()
    end = 3 + len(lines) - len(plain)
    assert lines[:3] + lines[end:] == plain

    slits = [re.fullmatch(rf'<path d="M{FOLD} (\d+) L{FOLD} (\d+)"/>\n', line) for line in lines[3:end]]
    rows = [y for slit in slits for y in range(int(slit[1]), int(slit[2]))]
    stretch = max(4, width)
    pattern = [y for top in range(stretch, SIDE - stretch - 3, stretch + 4) for y in range(top, top + 4)]
    around = [(x, dy) for x in range(FOLD - width, FOLD + width) for dy in range(-width, width + 1)]
    assert rows == [y for y in pattern if all((x, y + dy) in paper for x, dy in around)]
    assert is_one_piece(paper, set(rows))
    return len(pattern) - len(rows)


def check(name, width, is_paper):
    before = make_card(name, width, is_paper)
    paper = paper_after(name, b"bapsq")
    assert paper >= before and is_one_piece(paper)
    check_outlines(name, paper)
    return check_slits(name, width, paper)


def check_wording(name, width, text):
    """Sets it in a frame from 10,10 to 409,409, and in the next run corrects and removes it."""
    uncut = make_card(name, width, lambda x, y: True)
    frame = "H" * 61 + "K" * 40 + " " + "LJ" * 79 + "lj" * 4
    paper = paper_after(name, f"w{text}\t{frame} sq".encode())
    assert is_one_piece(paper) and paper < uncut
    assert all(10 <= x < 410 and 10 <= y < 410 for x, y in uncut - paper)
    check_outlines(name, paper)
    assert paper_after(name, b"e\x7f8\t dq") == uncut


check_wording("longest", 2, "\r".join(["B8&ØÅÇQ0ÆRSVP96"] * 10))
check_wording("tallest", 10, "B8")

assert check("uncut", 2, lambda x, y: True) == 0
assert check("ladder", 2, lambda x, y: abs(x - FOLD) > 5 or 4 <= y % 8) == 52 * 4

rng = random.Random(1)
for width in (2, 10):
    check(f"checkers-{width}", width, lambda x, y: (x + y) % 2 == 0)
    check(f"noise-{width}", width, lambda x, y: rng.random() < 0.55)
    check(f"crumbs-{width}", width, lambda x, y: rng.random() < 0.003)
    check(f"nested-{width}", width, lambda x, y: max(abs(x - 210), abs(y - 210)) % 30 < 15)
    check(f"whiskers-{width}", width, lambda x, y: x % 23 == 0 or (x + y) % 61 < 2)
