#!/usr/bin/env python3
"""Checks that the built program, $PROGRAM, takes no longer on odd input than on ordinary input."""
import itertools
import os

from helpers import LETTERS, random_word, rng, timed_run


def seconds_for(answer, words, abbreviations=(), options=()):
    for name, lines in ("words", words), ("abbreviations", abbreviations):
        with open(name, "w") as file:
            file.writelines(line + "\n" for line in lines)

    _, seconds = timed_run(["-w", "words", "-a", "abbreviations", *options, answer])
    return seconds


def expect_level(case, odd, ordinary):
    assert odd < 4 * ordinary + 0.5, f"{case}: {odd:.2f} s, where {ordinary:.2f} s is ordinary"


def check_long_entries():
    answer = random_word(500)
    words = list(LETTERS) + [random_word(rng.randint(2, 15)) for _ in range(1000)]
    ordinary = seconds_for(answer, words)
    expect_level("the answer is listed", seconds_for(answer, words + [answer]), ordinary)

    # An entry costs little however long it is, whether it's a piece, nearly one, or too long to be.
    for size in rng.randint(200, 400), rng.randint(400, 499), 2000:
        head = (answer + random_word(size))[:size]
        for entry in head, head[::-1], head[:50] + random_word(size - 50):
            case = f"an entry of {size} letters"
            expect_level(case, seconds_for(answer, words + [entry]), ordinary)
            expect_level(case, seconds_for(answer, words, [entry + "=quotation"]), ordinary)


def check_many_meanings():
    meanings = [f"sense {number}" for number in range(100_000)]
    ordinary = seconds_for("TEA", [], [f"{random_word(3)}={meaning}" for meaning in meanings])
    odd = seconds_for("TEA", [], [f"T={meaning}" for meaning in meanings])
    expect_level("one abbreviation has every meaning", odd, ordinary)


def check_shortening():
    def seconds_shortening(answer, words):
        return seconds_for(answer, words, options=["--shorten"])

    ordinary = seconds_shortening("PLANET", [random_word(5) for _ in range(300_000)])
    odd = seconds_shortening("PLANET", ["PLANT"] * 300_000)
    expect_level("one word is on every line", odd, ordinary)

    answer = random_word(300)
    words = list(LETTERS) + [random_word(rng.randint(2, 15)) for _ in range(1000)]
    ordinary = seconds_shortening(answer, words)
    for entry in answer, answer + "A", answer[:200]:
        case = f"an entry of {len(entry)} letters may be shortened"
        expect_level(case, seconds_shortening(answer, words + [entry]), ordinary)


def check_many_enumerations():
    def seconds_reading(answers):
        _, seconds = timed_run(["-w", os.devnull], answers)
        return seconds

    endings = ["(1" + "1".join(marks) + "1)" for marks in itertools.product(",-", repeat=16)]
    ordinary = seconds_reading(random_word(17) + ending for ending in endings)
    odd = seconds_reading("A" * 17 + ending for ending in endings)
    expect_level("one answer has every enumeration", odd, ordinary)


check_long_entries()
check_many_meanings()
check_shortening()
check_many_enumerations()
