#!/usr/bin/env python3
"""Runs the built program, $PROGRAM, on a full-size word list, and checks every line it prints."""
import functools
import os
import random
import re
import subprocess

LETTERS = "EEEEEETTTTAAAAOOOIIINNNSSSRRRHHLLDDCUMFPGWYBVKXJQZ"
rng = random.Random(1)


def random_word(size):
    return "".join(rng.choices(LETTERS, k=size))


def pieces_of_diagram(diagram):
    """Returns the letters of each piece as they lie in the answer, outer pieces first."""
    pieces, open_pieces = [""], [0]
    for symbol in diagram:
        if symbol in "+)":
            open_pieces.pop()
        if symbol in "+(":
            open_pieces.append(len(pieces))
            pieces.append("")
        if symbol.isalpha():
            pieces[open_pieces[-1]] += symbol
    return pieces


def rank_of(word, is_reversed, listed):
    """A construction's rank is the sum of these over its pieces, and lower is better."""
    score, position = listed[word]
    return (1, 100 - score, int(is_reversed), position)


def total(ranks):
    return tuple(map(sum, zip((0, 0, 0, 0), *ranks)))


def best_ranks(answer, listed):
    """Returns the ranks of the ten best breakdowns, with no hashes, sieve or rough costs."""

    @functools.cache
    def pieces(letters):
        readings = {letters[::-1]: True, letters: False}.items()
        return [(word, is_reversed) for word, is_reversed in readings
                if word in listed and word != answer]

    # A breakdown is its first piece, the breakdown inside that and the one after it.
    @functools.cache
    def best(letters):
        if not letters:
            return [(total([]), ())]
        found, size = {}, len(letters)
        for cut in range(1, size + 1):
            gaps = [(resume, end) for end in range(size + 1) for resume in range(cut + 1, end)]
            for resume, end in [(cut, cut)] + gaps:
                for piece in pieces(letters[:cut] + letters[resume:end]):
                    for inside_rank, inside in best(letters[cut:resume]):
                        for rest_rank, rest in best(letters[end:]):
                            rank = total([rank_of(*piece, listed), inside_rank, rest_rank])
                            found[piece, inside, rest] = rank
        return sorted((rank, breakdown) for breakdown, rank in found.items())[:10]

    return [rank for rank, _ in best(answer)]


def check_answer(answer, lines, listed):
    """Returns the rank of each line."""
    recipes, ranks = set(), []
    for line in lines:
        diagram, recipe = line.split(maxsplit=1)
        pieces = re.findall(r"([A-Z]+)( reversed)?", recipe)
        as_placed = [word[::-1] if is_reversed else word for word, is_reversed in pieces]
        assert re.sub(r"[+()]", "", diagram) == answer, line
        assert pieces_of_diagram(diagram) == as_placed, line
        assert all(word in listed and word != answer for word, _ in pieces), line
        recipes.add(recipe)
        ranks.append(total(rank_of(word, bool(back), listed) for word, back in pieces))

    assert len(recipes) == len(lines) == 10, answer
    assert ranks == sorted(ranks), answer
    return ranks


def main():
    scores = {}
    while len(scores) < 600_000:
        scores[random_word(rng.randint(1, 21))] = rng.randint(0, 100)
    with open("words", "w") as file:
        file.writelines(f"{word};{score}\n" for word, score in scores.items())

    # There are several batches of answers, and the last answer is far longer than any grid's.
    answers = [word for word in scores if len(word) >= 6][:5000] + [random_word(200)]
    output = subprocess.check_output(
        [os.environ["PROGRAM"], "--words", "words"], input="\n".join(answers), text=True, timeout=60
    )

    reports = [report.splitlines() for report in re.split(r"\n(?=[A-Z])", output)]
    assert [report[0] for report in reports] == answers
    listed = {word: (score, position) for position, (word, score) in enumerate(scores.items())}
    for number, (answer, *lines) in enumerate(reports):
        ranks = check_answer(answer, lines, listed)
        if number < 50:
            assert ranks == best_ranks(answer, listed), answer

    # For one grid, most of the list is sieved out as it's read, and that mustn't change a line.
    grid = subprocess.check_output(
        [os.environ["PROGRAM"], "--words", "words", *answers[:32]], text=True, timeout=60
    )
    assert grid.splitlines() == [line for report in reports[:32] for line in report]


main()
