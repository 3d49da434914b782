#!/usr/bin/env python3
"""Runs the built program, $PROGRAM, on a full-size word list, and checks every line it prints."""
import functools
import re
import string

from helpers import random_word, rng, run, timed_run


def pieces_of_diagram(diagram):
    """Returns the letters of each piece as they lie in the answer, outer pieces first."""
    pieces, open_pieces = [""], [0]
    for symbol in diagram:
        if symbol in "+)":
            open_pieces.pop()
        if symbol in "+(":
            open_pieces.append(len(pieces))
            pieces.append("")
        if symbol.isalpha():
            pieces[open_pieces[-1]] += symbol
    return pieces


def as_placed(word, label, is_reversed):
    """Returns the letters that a piece puts in the answer, or None if it can't be shortened so."""
    middle = len(word) // 2
    if label and len(word) < 3:
        return None
    if label == "endless" and word[-1] == "S" or label == "heartless" and len(word) % 2 == 0:
        return None
    left = {"": word, "headless": word[1:], "endless": word[:-1],
            "heartless": word[:middle] + word[middle + 1:]}[label]
    return left[::-1] if is_reversed else left


def pieces_for(letters, answer, listed, shorten):
    """Returns each piece with those letters. Shortened ones are found by putting a letter back."""
    readings = {letters[::-1]: True, letters: False}.items()
    whole = [(word, "", is_reversed) for word, is_reversed in readings
             if word in listed and word != answer]
    if not shorten:
        return whole

    ways = []
    for left, is_reversed in readings:
        places = [("headless", 0), ("endless", len(left)), ("heartless", len(left) // 2)]
        for order, (label, at) in enumerate(places):
            for word in (left[:at] + lost + left[at:] for lost in string.ascii_uppercase):
                piece = (word, label, is_reversed)
                if word in listed and word != answer and as_placed(*piece) == letters:
                    ways.append((-listed[word][0], is_reversed, listed[word][1], order, piece))
    return whole + [piece for *_, piece in sorted(ways)[:1]
                    if all(listed[piece[0]][0] > listed[word][0] for word, _, _ in whole)]


def rank_of(word, label, is_reversed, listed):
    """A construction's rank is the sum of these over its pieces, and lower is better."""
    score, position = listed[word]
    return (1, 100 - score, int(label != ""), int(is_reversed), position)


def total(ranks):
    return tuple(map(sum, zip((0, 0, 0, 0, 0), *ranks)))


def best_ranks(answer, listed, shorten):
    """Returns the ranks of the ten best breakdowns, with no hashes, sieve or rough costs."""

    @functools.cache
    def pieces(letters):
        return pieces_for(letters, answer, listed, shorten)

    # A breakdown is its first piece, the breakdown inside that and the one after it. The ten best
    # with no shortened piece are kept, and the ten best with one.
    @functools.cache
    def best(letters):
        if not letters:
            return [(total([]), ())]
        found, size = {}, len(letters)
        for cut in range(1, size + 1):
            gaps = [(resume, end) for end in range(size + 1) for resume in range(cut + 1, end)]
            for resume, end in [(cut, cut)] + gaps:
                for piece in pieces(letters[:cut] + letters[resume:end]):
                    for inside_rank, inside in best(letters[cut:resume]):
                        for rest_rank, rest in best(letters[end:]):
                            if bool(piece[1]) + inside_rank[2] + rest_rank[2] > 1:
                                continue
                            rank = total([rank_of(*piece, listed), inside_rank, rest_rank])
                            found[piece, inside, rest] = rank
        ranked = sorted((rank, breakdown) for breakdown, rank in found.items())
        return [way for lost in (0, 1) for way in [way for way in ranked if way[0][2] == lost][:10]]

    return sorted(rank for rank, _ in best(answer))[:10]


def check_answer(answer, lines, listed, shorten):
    """Returns the rank of each line."""
    recipes, ranks = set(), []
    for line in lines:
        diagram, recipe = line.split(maxsplit=1)
        named = re.findall(r"([A-Z]+)(?: ([a-z]+less))?( reversed)?", recipe)
        pieces = [(word, label, bool(back)) for word, label, back in named]
        assert re.sub(r"[+()]", "", diagram) == answer, line
        assert pieces_of_diagram(diagram) == [as_placed(*piece) for piece in pieces], line
        assert all(word in listed and word != answer for word, _, _ in pieces), line
        shortened = [piece for piece in pieces if piece[1]]
        assert len(shortened) <= int(shorten), line
        for piece in shortened:
            assert piece in pieces_for(as_placed(*piece), answer, listed, shorten), line
        recipes.add(recipe)
        ranks.append(total(rank_of(*piece, listed) for piece in pieces))

    assert len(recipes) == len(lines) == 10, answer
    assert ranks == sorted(ranks), answer
    return ranks


def check_run(answers, listed, shorten):
    options = ["--words", "words"] + (["--shorten"] if shorten else [])
    output = run(options, answers)
    reports = [report.splitlines() for report in re.split(r"\n(?=[A-Z])", output)]
    assert [report[0] for report in reports] == answers
    for number, (answer, *lines) in enumerate(reports):
        ranks = check_answer(answer, lines, listed, shorten)

        # With shortened pieces, the search here takes seconds for each longer answer.
        if number < 50 and (len(answer) <= 12 or not shorten):
            assert ranks == best_ranks(answer, listed, shorten), answer

    # For one grid, more of the list is sieved out as it's read, and that mustn't change a line.
    grid, seconds = timed_run(options + answers[:32])
    assert grid.splitlines() == [line for report in reports[:32] for line in report]
    assert seconds < 1, f"a grid took {seconds:.2f} s of the processor's time"


def check_enumerations(answers):
    """Enumerations change only the headings, and those of the same letters share a report."""
    def lines_for(inputs):
        return run(["--words", "words", "--top", "1"], inputs).splitlines()

    given, headings = [], {}
    for answer in answers + rng.choices(answers, k=len(answers) // 10):
        cut = rng.randint(1, len(answer) - 1)
        ending = rng.choice(["", f" ({len(answer)})", f" ({cut},{len(answer) - cut})"])
        given.append(answer.lower() + ending.replace(",", " , "))
        headings.setdefault(answer, {})[answer + ending] = None

    expected = [shown for line in lines_for(answers) for shown in headings.get(line, [line])]
    assert lines_for(given) == expected


def main():
    scores = {}
    while len(scores) < 600_000:
        scores[random_word(rng.randint(1, 21))] = rng.randint(0, 100)
    with open("words", "w") as file:
        file.writelines(f"{word};{score}\n" for word, score in scores.items())

    # There are several batches of answers, and the last answer is far longer than any grid's.
    answers = [word for word in scores if len(word) >= 6][:5000] + [random_word(200)]
    listed = {word: (score, position) for position, (word, score) in enumerate(scores.items())}
    for shorten in False, True:
        check_run(answers, listed, shorten)
    check_enumerations([word for word in scores if 4 <= len(word) <= 15][:300_000])


main()
