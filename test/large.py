#!/usr/bin/env python3
"""Runs the built program on large mailboxes that Python's mail library wrote."""
import csv
import mailbox
import os
import random
import subprocess
import sys
import textwrap
import time
from dataclasses import dataclass
from email.message import EmailMessage

LINES = 2000
MESSAGES = int(sys.argv[1]) if len(sys.argv) > 1 else 3000
CUTS = MESSAGES // 3
TRIMS = MESSAGES // 150
NAMES = [f"Café {n}" for n in range(LINES)]
ADOPTED = dict.fromkeys(NAMES, 1_000_000)
rng = random.Random(1)


def pounds(cents):
    return f"£{cents // 100:,}.{cents % 100:02}"


def letter(number, words):
    message = EmailMessage()
    message["From"] = "Zoë Roy <zoe@town.example>"
    text = f"Dear Clerk,\n\n{textwrap.fill(words, rng.randint(30, 72))}\n\nFrom Zoë\n"
    form = rng.choice(["plain", "html", "both"])
    message.set_content(
        f"<p>{words}</p>" if form == "html" else text,
        subtype="html" if form == "html" else "plain",
        charset=rng.choice(["utf-8", "iso-8859-1", "windows-1252"]),
        cte=rng.choice(["8bit", "base64", "quoted-printable"]),
    )
    if form == "both":
        message.add_alternative(f"<p>{words}</p>", subtype="html")
    if number % 1000 == 0:
        message.add_attachment(bytes(5_000_000), maintype="application", subtype="pdf")
    return f"From zoe {time.asctime(time.gmtime(1_799_000_000 + number))}\n".encode() + bytes(message)


@dataclass
class Batch:
    """What some letters say, how many are accepted, and the figures that they leave."""
    texts: list
    accepted: int
    figures: dict


def draw_moves():
    figures, texts, accepted = dict(ADOPTED), [], 0
    for _ in range(MESSAGES):
        source, target = rng.sample(NAMES, 2)
        amount = rng.randint(1, 1_100_000)
        quoted = rng.choice([figures[source], figures[source], ADOPTED[source]])
        texts.append(
            f"Move {pounds(amount)} from {source} (currently {pounds(quoted)})"
            f" to {target} (currently {pounds(figures[target])})."
        )
        if amount <= quoted == figures[source]:
            figures[source] -= amount
            figures[target] += amount
            accepted += 1
    return Batch(texts, accepted, figures)


def draw_cuts(start):
    """A plain cut is searched for every line's name, and many of these are the start of another."""
    figures, texts, accepted = dict(start), [], 0
    for _ in range(CUTS):
        source, other = rng.sample(NAMES, 2)
        named = rng.choice([source, other])
        texts.append(
            f"Cut £0.01 from {source} (currently {pounds(figures[source])}). Think of {named.upper()}."
        )
        if named == source and figures[source] > 0:
            figures[source] -= 1
            accepted += 1
    return Batch(texts, accepted, figures)


def draw_trims():
    """A pro rata move from every line, to reserves, leaves hundreds of odd cents to share out."""
    figures, texts = dict(ADOPTED), []
    for number in range(TRIMS):
        names = rng.sample(NAMES, LINES)
        amount, total = rng.randint(1, 10 ** (number % 8 + 1)), sum(figures.values())
        sources = ", ".join(f"{name} (currently {pounds(figures[name])})" for name in names)
        texts.append(f"Move {pounds(amount)} pro rata from {sources} to reserves.")

        shares = {name: amount * figures[name] // total for name in names}
        by_remainder = sorted(names, key=lambda name: -(amount * figures[name] % total))
        for name in by_remainder[:amount - sum(shares.values())]:
            shares[name] += 1
        for name in names:
            figures[name] -= shares[name]
    return Batch(texts, TRIMS, figures)


def write_town():
    with open("budget.csv", "w", encoding="utf-8") as budget:
        budget.write(f"line,kind,adopted\nTax,revenue,{LINES * 10_000}\n")
        budget.writelines(f"{name},spending,10000\n" for name in NAMES)
    with open("councillors.csv", "w", encoding="utf-8") as councillors:
        councillors.write("name,address\nZoë Roy,zoe@town.example\n")


def write_mailbox(path, texts):
    """The letters arrive in this order, but are shuffled in the file."""
    letters = [letter(number, words) for number, words in enumerate(texts)]
    rng.shuffle(letters)
    week = mailbox.mbox(path)
    for each in letters:
        week.add(each)
    week.close()


def check(path, accepted, rejected, figures, options=()):
    """Runs the program on a mailbox, checks its counts and figures, and returns its summary."""
    started = time.monotonic()
    summary = subprocess.check_output([
        os.environ["PROGRAM"], "--budget", "budget.csv", "--councillors", "councillors.csv",
        "--mailbox", path, "--out", "results", *options,
    ], text=True)
    print(f"{path} took {time.monotonic() - started:.1f} s", *options)

    assert summary.startswith(f"{accepted} accepted, {rejected} rejected, 0 set aside"), summary
    with open("results/amended-budget.csv", encoding="utf-8-sig") as amended:
        rows = [row for row in csv.DictReader(amended) if row["kind"] == "spending"]
    assert {row["line"]: int(row["amended"].replace(".", "")) for row in rows} == figures
    return summary


def check_moves_and_cuts(path, moves, cuts):
    accepted = moves.accepted + cuts.accepted
    check(path, accepted, MESSAGES + CUTS - accepted, cuts.figures)


def check_rulings(path, moves):
    """Each move is reworded in its own words, and each cut is withdrawn."""
    rulings = [
        (at + 1, "ZOË ROY", "reworded", textwrap.fill(words, 40))
        for at, words in enumerate(moves.texts)
    ]
    rulings += [(at + 1, "Zoë Roy", "withdrawn", "") for at in range(MESSAGES, MESSAGES + CUTS)]
    rng.shuffle(rulings)
    with open("rulings.csv", "w", encoding="utf-8", newline="") as file:
        csv.writer(file).writerows([("amendment", "councillor", "ruling", "text"), *rulings])

    rejected = MESSAGES - moves.accepted
    summary = check(path, moves.accepted, rejected, moves.figures, ["--rulings", "rulings.csv"])
    assert summary.endswith(
        f"\nRulings: {CUTS} withdrawn, 0 out of order, {MESSAGES} reworded, 0 correspondence."
        " Also affected: none.\n"
    ), summary


def check_trims():
    trims = draw_trims()
    write_mailbox("trims.mbox", trims.texts)
    check("trims.mbox", trims.accepted, 0, trims.figures)


def main():
    write_town()
    moves = draw_moves()
    cuts = draw_cuts(moves.figures)
    write_mailbox("week.mbox", moves.texts + cuts.texts)
    check_moves_and_cuts("week.mbox", moves, cuts)
    check_rulings("week.mbox", moves)
    check_trims()


main()
