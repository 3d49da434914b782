#!/usr/bin/env python3
"""Writes to real lists while the built program, $PROGRAM, is reading its input."""
import itertools
import os
import resource
import subprocess

LONG_COMMENT = "#" + "x" * 180_000 + "\n"
PATIENT = "PATIENT\n  PA(TIE)NT  PANT around TIE\n"


def write(name, text, mode="w"):
    with open(name, mode) as file:
        file.write(text)


def run(arguments, meanwhile, **options):
    """Calls `meanwhile` once the run has opened its lists, the last of which is a pipe."""
    command = [os.environ["PROGRAM"], *arguments, "-a", "pipe", "patient"]
    with subprocess.Popen(command, stdout=subprocess.PIPE, stderr=subprocess.PIPE, text=True,
                          **options) as process:
        with open("pipe", "w") as pipe:
            meanwhile()
            pipe.write("TIE=draw\n")
        output, errors = process.communicate(timeout=60)
    return process.returncode, output.replace(" [draw]", ""), errors


def refused(name):
    return 2, "", f"wordplay: {name}: changed while the input was being read\n"


def set_old_time():
    os.utime("list", (1_000_000_000, 1_000_000_000))


def append():
    write("list", "\n", "a")


def empty():
    write("list", "")


def overwrite():
    write("list", "\n", "r+")


def overwrite_and_put_time_back():
    """`cp -p` can do this. It's repeated in case the disk's clock hasn't ticked yet."""
    before = os.stat("list").st_ctime_ns
    while os.stat("list").st_ctime_ns == before:
        overwrite()
        set_old_time()


def only_read():
    with open("list") as file:
        file.read()


def check_each_write():
    writes = append, empty, overwrite, overwrite_and_put_time_back
    os.symlink("list", "link")
    for comment, action in itertools.product(("", LONG_COMMENT), (only_read, *writes)):
        for name in "list", "link", "/dev/stdin":
            write("list", comment + "pant\n")
            set_old_time()
            with open("list") as file:
                result = run(["-w", name], action, stdin=file)
            expected = refused(name) if action in writes else (0, PATIENT, "")
            assert result == expected, (name, len(comment), action.__name__, result)


def check_replacing():
    for action in lambda: os.remove("list"), lambda: os.rename("other", "list"):
        write("list", "pant\n")
        write("other", "pant\n")
        assert run(["-w", "list"], action) == refused("list")


def check_more_lists_than_can_be_open():
    def limit_open_files():
        resource.setrlimit(resource.RLIMIT_NOFILE, (128, 128))

    names = [f"list{number}" for number in range(300)]
    for number, name in enumerate(names):
        write(name, LONG_COMMENT * (number % 2) + "pant\n")
    arguments = [part for name in names for part in ("-w", name)]
    assert run(arguments, lambda: None, preexec_fn=limit_open_files) == (0, PATIENT, "")
    for name in names[:2] + names[-2:]:
        result = run(arguments, lambda: write(name, "\n", "a"), preexec_fn=limit_open_files)
        assert result == refused(name), result


os.mkfifo("pipe")
check_each_write()
check_replacing()
check_more_lists_than_can_be_open()
