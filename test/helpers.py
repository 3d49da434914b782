"""What the scripts here share. It isn't a test itself."""
import os
import random
import resource
import subprocess

LETTERS = "EEEEEETTTTAAAAOOOIIINNNSSSRRRHHLLDDCUMFPGWYBVKXJQZ"
rng = random.Random(1)


def random_word(size):
    return "".join(rng.choices(LETTERS, k=size))


def run(arguments, answers=()):
    """Returns the output of the built program, $PROGRAM. The answers go on standard input."""
    command = [os.environ["PROGRAM"], *arguments]
    return subprocess.check_output(command, input="\n".join(answers), text=True, timeout=60)


def timed_run(arguments, answers=()):
    """Returns the output, and the seconds of the processor's time that the run took.

    Those depend less than the clock's on what else is running.
    """
    before = resource.getrusage(resource.RUSAGE_CHILDREN).ru_utime
    output = run(arguments, answers)
    return output, resource.getrusage(resource.RUSAGE_CHILDREN).ru_utime - before
