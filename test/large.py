#!/usr/bin/env python3
"""Runs the built program, $PROGRAM, with far more roads and messages than a brigade would have."""
import fcntl
import json
import os
import pty
import random
import re
import struct
import subprocess
import termios
import textwrap
import time

DIGITS = "zero one two three four five six seven eight nine".split()
rng = random.Random(1)


def name():
    syllables = (rng.choice("bcdgklmnprstw") + rng.choice("aeiou") for _ in range(rng.randint(2, 4)))
    return "".join(syllables).title() + rng.choice(["ng", "l", "rk", "m"])


def sentence():
    return (
        f"Tanker {rng.randint(1, 99)} {rng.randint(1000, 9999)} litres | are needed on {rng.choice(roads)}"
        f" near grid {rng.randint(100, 999)} {rng.randint(100, 999)}, so tell|{name()} when you arrive."
        f" Burnt {rng.randint(1, 99)}ha, and rego {rng.randint(1, 9)}AB-{rng.randint(1, 9)}SW is there."
    )


def wait_for(text):
    screen = b""
    while text not in screen:
        screen += os.read(keyboard, 65536)


roads = [f"{name()} {rng.choice(['Road', 'Lane', 'Creek Track'])}" for _ in range(2000)]
call_signs = [f"{name()} Tanker {number}" for number in range(1, 100)]
messages = [sentence() for _ in range(200)] + [" ".join(sentence() for _ in range(100))]
messages.append(textwrap.fill(" ".join(sentence() for _ in range(100)), 72, break_on_hyphens=False))
short_forms = ["ha = hectares", "SW = south west", *(f"{name().upper()} = unused" for _ in range(500))]
os.mkdir("brigade")
with open("brigade/brigade.txt", "w") as file:
    file.write("\n".join(["[roads]", *roads, "[call signs]", *call_signs, "[short forms]", *short_forms]))
with open("brigade/exercise.json", "w") as file:
    json.dump({"messages": messages, "marks": ["arrive"]}, file)

started = time.monotonic()
keyboard, terminal = pty.openpty()
fcntl.ioctl(terminal, termios.TIOCSWINSZ, struct.pack("4H", 24, 80, 0, 0))
program = subprocess.Popen([os.environ["PROGRAM"], "brigade"], stdin=terminal, stdout=terminal)
os.close(terminal)
wait_for(b"Warnings")
print(f"opened in {time.monotonic() - started:.1f} s")

started = time.monotonic()
added = " And then go back to base."
os.write(keyboard, f"\r{added}\rq".encode())
wait_for(b"The script is in")
print(f"at most {(time.monotonic() - started) * 1000 / len(added):.0f} ms for each key")
assert program.wait() == 0

with open("brigade/exercise-script.txt") as file:
    spoken = " ".join(line for line in file if line.startswith("    "))
heard = [str(DIGITS.index(word)) for word in re.findall(r"\w+", spoken) if word in DIGITS]
assert heard == re.findall(r"\d", " ".join(messages))
assert "back to base" in spoken and "|" not in spoken
assert len(re.findall(r"grid(?: (?:%s)){6}" % "|".join(DIGITS), spoken)) == " ".join(messages).count("grid")
assert len(re.findall(r"tell +\(pause\)", spoken)) == " ".join(messages).count("tell|")
for said in ["hectares", "Sierra Whiskey", "I spell arrive:"]:
    assert spoken.count(said) == " ".join(messages).count("rego"), said
