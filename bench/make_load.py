"""Writes a setter's full lists, a bank of answers and one grid into a folder, for timing.

usage: python3 bench/make_load.py FOLDER
"""
import os
import random
import sys

ONSETS = ("t t t s s s r r l l n n m m d d c c p p b b h f g w v k j y z qu th sh ch st st tr pr br "
          "cr gr pl cl fl bl sp sc str wh dr fr").split() + [""] * 8
VOWELS = "a a a a a e e e e e e e i i i i i o o o o u u y ea ee oo ou ai ie io oa".split()
CODAS = "n n n r r r s s t t l l d m p g ck ng nt nd st rt ll ss x b f".split() + [""] * 26
ENDINGS = "s s s e e ed er ing ly es tion ness al y".split() + [""] * 16

# How many entries have each number of letters, from 1 to 21, in proportion.
SHARES = [0.004, 0.06, 0.9, 2.2, 4, 6, 8.5, 9.5, 10, 10, 9.5, 8, 7, 6, 7, 3, 2.3, 1.8, 1.4, 1.2, 1.6]

rng = random.Random(1)


def word_of(size):
    while True:
        word, ending = "", rng.choice(ENDINGS)
        while len(word) + len(ending) < size:
            word += rng.choice(ONSETS) + rng.choice(VOWELS) + rng.choice(CODAS)
        if len(word) + len(ending) == size:
            return word + ending


def make_entries(count):
    """Returns each entry's letters, with the way that it's written."""
    entries, words_by_size = {}, {}
    for size, share in enumerate(SHARES, 1):
        wanted = count - len(entries) if size == 21 else int(count * share / sum(SHARES))
        goal, words = len(entries) + wanted, words_by_size.setdefault(size, [])
        while len(entries) < goal:
            if size <= 3:
                parts = [word_of(size + 2)[1:-1]]
            elif size >= 7 and rng.random() < (size - 5) / 12:
                first = rng.randint(2, min(size - 3, 9))
                parts = [rng.choice(words_by_size[n]) for n in (first, size - first)]
            else:
                parts = [word_of(size)]
            text = " ".join(parts)
            if entries.setdefault(text.replace(" ", ""), text) is text:
                words.append(text)
    return entries


def write(folder, name, lines):
    with open(os.path.join(folder, name), "w") as file:
        file.writelines(line + "\n" for line in lines)


def main(folder):
    os.makedirs(folder, exist_ok=True)
    entries = make_entries(600_000)
    write(folder, "words", (f"{entries[key]};{rng.randint(0, 100)}" for key in sorted(entries)))

    short = list("ABCDEFGHIJKLMNOPQRSTUVWXYZ")
    while len(short) < 2000:
        short.append(word_of(5)[:rng.choices([1, 2, 3], [1, 5, 4])[0]].upper())
    write(folder, "abbreviations",
          (f"{key}={word_of(rng.randint(4, 9))};{rng.randint(30, 100)}" for key in sorted(short)))

    bank = rng.sample([key.upper() for key in entries if 4 <= len(key) <= 15], 300_000)
    write(folder, "bank", bank)
    write(folder, "grid", bank[:32])


main(sys.argv[1])
