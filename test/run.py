#!/usr/bin/env python3
"""Types into the built program on a terminal, and checks the print that it saves."""
import csv
import fcntl
import hashlib
import json
import os
import pty
import re
import select
import shutil
import signal
import socket
import struct
import subprocess
import termios
import time

UP, DOWN, RIGHT, LEFT = "\x1b[A", "\x1b[B", "\x1b[C", "\x1b[D"
SHIFT_RIGHT = "\x1b[1;2C"

# A line at two thirds and then one at a third.
LETTER_FOLD = RIGHT * 5 + "v" + LEFT * 10 + "v"

# The flap's line is then moved by 1 mm, so that nothing needs trimming.
TUCKED_LETTER_FOLD = LETTER_FOLD + "l\t" + SHIFT_RIGHT + "\r"

ADDRESS_FIELDS = "{Title} {Name}\n{Flat}\n{Street}\n{Town}"

# Places a text that fills a panel, by pasting it.
LONG_LETTER = "t\x1b[200~Dear {Name},\n" + "We’re open on Saturdays – and there’s a café next door. " * 16 + "\x1b[201~\r"


def run(folder, steps):
    """Each step is some keys or a function to call, and text that the program then has to draw."""
    terminal, child_end = pty.openpty()
    fcntl.ioctl(terminal, termios.TIOCSWINSZ, struct.pack("HHHH", 40, 120, 0, 0))
    child = subprocess.Popen(
        [os.environ["PROGRAM"], folder], stdin=child_end, stdout=child_end, start_new_session=True
    )
    try:
        for keys, expected in [("", "Flat, front")] + steps + [("q", "\x1b[?1049l")]:
            if callable(keys):
                keys()
            else:
                os.write(terminal, keys.encode())
            output, started = b"", time.monotonic()
            while expected.encode() not in output:
                assert time.monotonic() - started < 60, f"{keys!r} didn't show {expected!r}"
                if select.select([terminal], [], [], 0.5)[0]:
                    output += os.read(terminal, 65536)
                elif output:
                    # Only the cells that changed were drawn, so ask for the whole screen.
                    child.send_signal(signal.SIGWINCH)
            print(f"{time.monotonic() - started:.2f} s until {expected!r}")
        assert child.wait(30) == 0
    finally:
        child.kill()


def pages_of(pdf):
    """Returns the commands that draw each page."""
    streams = re.findall(r"/Length (\d+) >>\nstream\n(.*?)\nendstream", pdf, re.S)
    assert all(int(length) == len(body) for length, body in streams)
    return [body for _, body in streams]


def printed(folder):
    """Maps each line of text to its page, its start in mm from the top left, and its direction."""
    pdf = open(f"{folder}/print.pdf").read()
    height = float(re.search(r"MediaBox \[0 0 \S+ (\S+)\]", pdf)[1])
    lines = {}
    for page, body in enumerate(pages_of(pdf)):
        for across, up, x, y, text in re.findall(r"Tf (\S+) 0 0 (\S+) (\S+) (\S+) Tm \((.*)\) Tj", body):
            assert across == up, "the text is mirrored"
            lines[text] = (page + 1, float(x) * 25.4 / 72, (height - float(y)) * 25.4 / 72, int(up))
    return lines


def letter_fold():
    """Printers' templates have the flap, the back and the cover in that order on the outside."""
    run("letter", [(LETTER_FOLD + "fftcover\r aaddress\r o" + RIGHT * 20 + "tflap\ro" + LEFT * 30 + "tinside\rp", "Saved print.pdf")])
    thirds = {text: (page, int(x // 99), up) for text, (page, x, _, up) in printed("letter").items()}
    assert thirds == {"flap": (2, 0, 1), "address": (2, 1, 1), "cover": (2, 2, 1), "inside": (1, 0, 1)}, thirds


def greetings_card():
    """A card that's folded in quarters has its four pages on one side, the inner two upside down.

    That side is all that's printed."""
    run("card", [("hf" + "vf" + "tcover\r tback\r ", "Closed, front")])
    run("card", [("ff" + "o" + LEFT * 30 + "tleft\r" + RIGHT * 30 + "tright\rp", "Saved print.pdf")])
    quarters = {
        text: (page, int(x // 148.5), int(y // 105), up)
        for text, (page, x, y, up) in printed("card").items()
    }
    assert quarters == {
        "right": (1, 0, 0, -1), "left": (1, 1, 0, -1), "back": (1, 0, 1, 1), "cover": (1, 1, 1, 1)
    }, quarters


def first_mailer():
    """README.md's mailer has something on both sides, so its print and its mailing never vary."""
    def keys(address):
        inside = " oo" + RIGHT * 10 + "c10% off\r tCall 555 0100\rem" + UP * 4 + "\r"
        return TUCKED_LETTER_FOLD + "fftSmile Dental\rzj a" + address + "\r" + inside

    def digest(path):
        return hashlib.sha256(open(path, "rb").read()).hexdigest()

    run("first", [(keys("Jo Smith\nHigh St") + "p", "two-sided, flipped on the short edge.")])
    assert digest("first/print.pdf") == "a8c2721afbb8a599e03a6d17e1f3b7eac025ac054373f89b1a7e31bf02ca38ef"

    os.mkdir("whole")
    with open("whole/addresses.csv", "w") as file:
        file.write("Title,Name,Flat,Street,Town\nMs,Ann Lee,,12 High Street,Leeds\n")
        file.write(',Bob Roe,"Flat 2, rear",3 Mill Lane,York\n')
    run("whole", [(keys(ADDRESS_FIELDS) + "P", "Flip it on the short edge.")])
    assert digest("whole/mailing.pdf") == "1a91ad80832e909e40b4bab899ae62d9c2ea4e6001917a7eb1453db1fc31b424"


def replaced():
    """A named pipe can't be copied, so the save fails until an ordinary file takes its place."""
    path = "replaced/design.json"

    def restore():
        with open("backup", "w") as file:
            file.write("not json")
        os.rename("backup", path)

    run("replaced", [(lambda: os.mkfifo(path), ""), ("v", "saved:"), (restore, "design.other-1.json")])
    assert open("replaced/design.other-1.json").read() == "not json"
    assert len(json.load(open(path))["folds"]) == 1


def removed():
    """With no unsaved edit, q puts back a design that has gone, even with its folder."""
    run("removed", [("v", "Fold 1 is added")])
    for remove in [lambda: os.remove("removed/design.json"), lambda: shutil.rmtree("removed")]:
        run("removed", [(remove, "")])
        assert os.listdir("removed") == ["design.json"]
        assert len(json.load(open("removed/design.json"))["folds"]) == 1


def linked():
    """Whichever file is a link to the list, or the other way round, the list isn't saved over."""
    contents = "Name\nAnn Lee\n"
    for number, (link, target, keys) in enumerate([
        ("mailing.pdf", "addresses.csv", "P"),
        ("addresses.csv", "mailing.pdf", "P"),
        ("print.pdf", "addresses.csv", "p"),
        ("design.json", "addresses.csv", "j"),
    ]):
        folder = f"linked-{number}"

        def make_link():
            with open(f"{folder}/{target}", "w") as file:
                file.write(contents)
            os.symlink(target, f"{folder}/new")
            os.rename(f"{folder}/new", f"{folder}/{link}")

        run(folder, [("t{Name}\r", "11 pt")])
        run(folder, [(make_link, ""), (keys, "addresses.csv"), (lambda: os.remove(f"{folder}/{link}"), "")])
        assert open(f"{folder}/{target}").read() == contents


def linked_to_design():
    """However the link is spelled, a print doesn't take the design's place, even while it's free."""
    for number, spelling in enumerate(["design.json", "../{0}/design.json", "{1}/{0}/design.json"]):
        folder, refusal = f"joined-{number}", "the same file as design.json"
        os.mkdir(folder)
        os.symlink(spelling.format(folder, os.getcwd()), f"{folder}/print.pdf")
        run(folder, [("p", refusal)])
        assert os.listdir(folder) == ["print.pdf"]

        with open(f"{folder}/design.json", "w") as file:
            file.write("{}")
        run(folder, [("p", refusal)])
        assert open(f"{folder}/design.json").read() == "{}"


def make_socket(path):
    with socket.socket(socket.AF_UNIX) as listener:
        listener.bind(path)


def link_to_pipe(path):
    os.mkfifo(f"{path}.real")
    os.symlink(os.path.basename(path) + ".real", path)


# Things that aren't files, and why a list that's one of them can't be read.
ODDITIES = [
    (os.mkfifo, "it's a pipe"),
    (link_to_pipe, "it's a pipe"),
    (make_socket, "it's a socket"),
    (os.mkdir, "it's a folder"),
    (lambda path: os.symlink(os.path.basename(path), path), "it's a link loop"),
    (lambda path: os.symlink("..", path), "access is denied"),
]


def odd_designs():
    """Nobody writes to a pipe, so reading one would never end."""
    for number, (make, why) in enumerate(ODDITIES):
        folder = f"odd-design-{number}"
        os.mkdir(folder)
        make(f"{folder}/design.json")
        before = os.lstat(f"{folder}/design.json"), os.listdir(folder)
        ended = subprocess.run([os.environ["PROGRAM"], folder], capture_output=True, text=True, timeout=10)
        assert ended.returncode == 1 and "can't read the design" in ended.stderr, ended

        # Only the status line needs a shorter reason for a loop than the system's.
        assert ("the path or the operation is invalid" if "loop" in why else why) in ended.stderr, ended
        assert os.path.samestat(os.lstat(f"{folder}/design.json"), before[0]) and os.listdir(folder) == before[1]


def odd_lists():
    """A list that isn't a file is refused, with a reason that fits 80 columns, and p still works."""
    for number, (make, why) in enumerate(ODDITIES):
        os.mkdir(f"odd-{number}")
        make(f"odd-{number}/addresses.csv")
        status = f"There's no list. addresses.csv is refused: it can't be read: {why}."
        assert len(status) <= 80
        run(f"odd-{number}", [("t{Name}\rP", status), ("p", "Saved print.pdf")])


def longest_list():
    """README.md's first mailer, with its inside full of text, for 5,000 recipients."""
    os.mkdir("mailing")
    with open("mailing/addresses.csv", "w", encoding="utf-8-sig", newline="") as file:
        rows = [["Ms", f"Zoë Lee {number}", "", f"{number} High Street", "Leeds"] for number in range(5000)]
        csv.writer(file).writerows([["Title", "Name", "Flat", "Street", "Town"]] + rows)

    outside = "fftSmile Dental\rzj a" + ADDRESS_FIELDS + "\r"
    inside = " oo" + LEFT * 30 + (UP * 30 + LONG_LETTER + RIGHT * 10) * 3
    run("mailing", [(TUCKED_LETTER_FOLD + outside + inside + DOWN * 30 + "c10% off\r<", "Recipient 5000 of 5000, row 5001")])

    started = time.monotonic()
    run("mailing", [("P", "5000 saved, 0 left out")])
    assert time.monotonic() - started < 10

    pdf = open("mailing/mailing.pdf").read()
    offsets = re.findall(r"(\d{10}) 00000 n", pdf)
    assert all(pdf.startswith(f"{number} 0 obj", int(at)) for number, at in enumerate(offsets, 1))
    pages = pages_of(pdf)
    assert len(pages) == 10_000 and "/Count 10000 " in pdf
    for position, page in enumerate(pages):
        assert re.findall(r"Lee (\d+)", page) == [str(position // 2)] * (1 if position % 2 else 3)


def longest_one_sided():
    """5,000 recipients get a page each, until the very last of them has a note on the back."""
    os.mkdir("notes")
    design = LONG_LETTER + " t{Note}\r"
    for keys, last_note, per_sheet, how in [(design, "", 1, "one-sided."), ("", "Hi", 2, "short edge.")]:
        with open("notes/addresses.csv", "w") as file:
            file.write("Name,Note\n" + "\n".join(f"Lee {number}," for number in range(5000)) + last_note)

        started = time.monotonic()
        run("notes", [(keys + "P", how)])
        assert time.monotonic() - started < 10

        pages = pages_of(open("notes/mailing.pdf").read())
        assert len(pages) == 5000 * per_sheet and ("(Hi)" in pages[-1]) == bool(last_note)
        for position, page in enumerate(pages):
            assert re.findall(r"Lee (\d+)", page) == ([] if position % per_sheet else [str(position // per_sheet)])


def largest():
    """The largest sheet, pleated as finely as it can be both ways, with an item on every face."""
    def pleats(axis, length):
        return [
            {"axis": axis, "at": at, "flap": "first", "way": ["over", "under"][number % 2]}
            for number, at in enumerate(range(101, length - 100, 101))
        ]

    folds = pleats("x", 4318) + pleats("y", 2794)
    items = [
        {
            "kind": "coupon" if (x + y) % 7 == 0 else "text", "text": "a", "side": side, "is_essential": True,
            "area": {"x": {"start": x, "end": x + 101}, "y": {"start": y, "end": y + 101}}, "view": {},
        }
        for side in ["front", "back"] for x in range(0, 4200, 101) for y in range(0, 2690, 101)
    ]
    os.mkdir("largest")
    with open("largest/design.json", "w") as file:
        json.dump({"sheet": {"paper": "tabloid"}, "folds": folds, "items": items}, file)
    run("largest", [
        ("z", "18 pt"),
        ("f", f"Opened {len(folds) - 1} of"),
        ("i", "Report"),
        ("\rp", "despite these flags"),
        ("y", "Saved print.pdf"),
    ])


def shredded():
    """Over a thousand hairline coupons, of which the long ones cut the largest sheet into strips."""
    areas = [(x, 0, 1) for x in range(2, 4300, 4)] + [(1, y, 4317) for y in range(4, 2790, 20)]
    items = [
        {
            "kind": "coupon", "side": "front", "view": {},
            "area": {"x": {"start": x, "end": x + width}, "y": {"start": y, "end": y + 1}},
        }
        for x, y, width in areas
    ]
    os.mkdir("shredded")
    with open("shredded/design.json", "w") as file:
        json.dump({"sheet": {"paper": "tabloid"}, "items": items}, file)

    # The strips all hang by a sliver at the left edge, until a new coupon is moved up across it.
    run("shredded", [("p", "Saved print.pdf"), ("c\rm" + UP + "\rp", "splits"), ("y", "Saved print.pdf")])


letter_fold()
greetings_card()
first_mailer()
replaced()
removed()
linked()
linked_to_design()
odd_designs()
odd_lists()
longest_list()
longest_one_sided()
largest()
shredded()
