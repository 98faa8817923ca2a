#!/usr/bin/env python3
"""Runs the built program on a large, shuffled mailbox that Python's mail library wrote."""
import csv
import mailbox
import os
import random
import subprocess
import sys
import textwrap
import time
from email.message import EmailMessage

LINES = 2000
MESSAGES = int(sys.argv[1]) if len(sys.argv) > 1 else 3000
CUTS = MESSAGES // 3
TRIMS = MESSAGES // 150
rng = random.Random(1)


def pounds(cents):
    return f"£{cents // 100:,}.{cents % 100:02}"


def letter(number, words):
    message = EmailMessage()
    message["From"] = "Zoë Roy <zoe@town.example>"
    text = f"Dear Clerk,\n\n{textwrap.fill(words, rng.randint(30, 72))}\n\nFrom Zoë\n"
    form = rng.choice(["plain", "html", "both"])
    message.set_content(
        f"<p>{words}</p>" if form == "html" else text,
        subtype="html" if form == "html" else "plain",
        charset=rng.choice(["utf-8", "iso-8859-1", "windows-1252"]),
        cte=rng.choice(["8bit", "base64", "quoted-printable"]),
    )
    if form == "both":
        message.add_alternative(f"<p>{words}</p>", subtype="html")
    if number % 1000 == 0:
        message.add_attachment(bytes(5_000_000), maintype="application", subtype="pdf")
    return f"From zoe {time.asctime(time.gmtime(1_799_000_000 + number))}\n".encode() + bytes(message)


names = [f"Café {n}" for n in range(LINES)]
figures = dict.fromkeys(names, 1_000_000)
with open("budget.csv", "w", encoding="utf-8") as budget:
    budget.write(f"line,kind,adopted\nTax,revenue,{LINES * 10_000}\n")
    budget.writelines(f"{name},spending,10000\n" for name in names)
with open("councillors.csv", "w", encoding="utf-8") as councillors:
    councillors.write("name,address\nZoë Roy,zoe@town.example\n")

letters, moves, accepted = [], [], 0
for number in range(MESSAGES):
    source, target = rng.sample(names, 2)
    amount = rng.randint(1, 1_100_000)
    quoted = rng.choice([figures[source], figures[source], 1_000_000])
    moves.append(
        f"Move {pounds(amount)} from {source} (currently {pounds(quoted)})"
        f" to {target} (currently {pounds(figures[target])})."
    )
    letters.append(letter(number, moves[-1]))
    if amount <= quoted == figures[source]:
        figures[source] -= amount
        figures[target] += amount
        accepted += 1

figures_after_moves, accepted_moves = dict(figures), accepted

# A plain cut is searched for every line's name, and many of these are the start of another.
for number in range(MESSAGES, MESSAGES + CUTS):
    source, other = rng.sample(names, 2)
    named = rng.choice([source, other])
    letters.append(letter(number, (
        f"Cut £0.01 from {source} (currently {pounds(figures[source])}). Think of {named.upper()}."
    )))
    if named == source and figures[source] > 0:
        figures[source] -= 1
        accepted += 1

rng.shuffle(letters)
week = mailbox.mbox("week.mbox")
for each in letters:
    week.add(each)
week.close()


def check(options, expected_figures):
    started = time.monotonic()
    summary = subprocess.check_output([
        os.environ["PROGRAM"], "--budget", "budget.csv", "--councillors", "councillors.csv",
        "--mailbox", "week.mbox", "--out", "results", *options,
    ], text=True)
    print(f"{len(letters)} messages took {time.monotonic() - started:.1f} s", *options)

    with open("results/amended-budget.csv", encoding="utf-8-sig") as amended:
        rows = [row for row in csv.DictReader(amended) if row["kind"] == "spending"]
    assert {row["line"]: int(row["amended"].replace(".", "")) for row in rows} == expected_figures
    return summary


summary = check([], figures)
assert summary.startswith(f"{accepted} accepted, {len(letters) - accepted} rejected, 0 set"), summary

# Each move is reworded in its own words, and each cut is withdrawn.
rulings = [(at + 1, "ZOË ROY", "reworded", textwrap.fill(words, 40)) for at, words in enumerate(moves)]
rulings += [(at + 1, "Zoë Roy", "withdrawn", "") for at in range(MESSAGES, MESSAGES + CUTS)]
rng.shuffle(rulings)
with open("rulings.csv", "w", encoding="utf-8", newline="") as file:
    csv.writer(file).writerows([("amendment", "councillor", "ruling", "text"), *rulings])

summary = check(["--rulings", "rulings.csv"], figures_after_moves)
assert summary.startswith(f"{accepted_moves} accepted, {MESSAGES - accepted_moves} rejected,"), summary
assert summary.endswith(
    f"\nRulings: {CUTS} withdrawn, 0 out of order, {MESSAGES} reworded, 0 correspondence."
    " Also affected: none.\n"
), summary

# A pro rata move from every line, to reserves, leaves hundreds of odd cents to share out.
figures = dict.fromkeys(names, 1_000_000)
os.remove("week.mbox")
week = mailbox.mbox("week.mbox")
letters = []
for number in range(TRIMS):
    rng.shuffle(names)
    amount, total = rng.randint(1, 10 ** (number % 8 + 1)), sum(figures.values())
    sources = ", ".join(f"{name} (currently {pounds(figures[name])})" for name in names)
    letters.append(letter(number + 1, f"Move {pounds(amount)} pro rata from {sources} to reserves."))
    week.add(letters[-1])

    shares = {name: amount * figures[name] // total for name in names}
    by_remainder = sorted(names, key=lambda name: -(amount * figures[name] % total))
    for name in by_remainder[:amount - sum(shares.values())]:
        shares[name] += 1
    figures = {name: figures[name] - shares[name] for name in names}
week.close()

summary = check([], figures)
assert summary.startswith(f"{TRIMS} accepted, 0 rejected,"), summary
