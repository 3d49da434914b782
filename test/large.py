#!/usr/bin/env python3
"""Runs the built program, $PROGRAM, on a full-size word list, and checks every line it prints."""
import os
import random
import re
import subprocess

LETTERS = "EEEEEETTTTAAAAOOOIIINNNSSSRRRHHLLDDCUMFPGWYBVKXJQZ"
rng = random.Random(1)


def random_word(size):
    return "".join(rng.choices(LETTERS, k=size))


def pieces_of_diagram(diagram):
    """Returns the letters of each piece as they lie in the answer, outer pieces first."""
    pieces, open_pieces = [""], [0]
    for symbol in diagram:
        if symbol in "+)":
            open_pieces.pop()
        if symbol in "+(":
            open_pieces.append(len(pieces))
            pieces.append("")
        if symbol.isalpha():
            pieces[open_pieces[-1]] += symbol
    return pieces


def check_answer(answer, lines, scores):
    recipes, ranks = set(), []
    for line in lines:
        diagram, recipe = line.split(maxsplit=1)
        pieces = re.findall(r"([A-Z]+)( reversed)?", recipe)
        as_placed = [word[::-1] if is_reversed else word for word, is_reversed in pieces]
        assert re.sub(r"[+()]", "", diagram) == answer, line
        assert pieces_of_diagram(diagram) == as_placed, line
        assert all(word in scores and word != answer for word, _ in pieces), line
        recipes.add(recipe)
        ranks.append((len(pieces), -sum(scores[word] for word, _ in pieces)))

    assert len(recipes) == len(lines) == 10, answer
    assert ranks == sorted(ranks), answer


def main():
    scores = {}
    while len(scores) < 600_000:
        scores[random_word(rng.randint(1, 21))] = rng.randint(0, 100)
    with open("words", "w") as file:
        file.writelines(f"{word};{score}\n" for word, score in scores.items())

    # There are several batches of answers, and the last answer is far longer than any grid's.
    answers = [word for word in scores if len(word) >= 6][:5000] + [random_word(200)]
    output = subprocess.check_output(
        [os.environ["PROGRAM"], "--words", "words"], input="\n".join(answers), text=True, timeout=60
    )

    reports = [report.splitlines() for report in re.split(r"\n(?=[A-Z])", output)]
    assert [report[0] for report in reports] == answers
    for answer, *lines in reports:
        check_answer(answer, lines, scores)

    # For one grid, most of the list is sieved out as it's read, and that mustn't change a line.
    grid = subprocess.check_output(
        [os.environ["PROGRAM"], "--words", "words", *answers[:32]], text=True, timeout=60
    )
    assert grid.splitlines() == [line for report in reports[:32] for line in report]


main()
