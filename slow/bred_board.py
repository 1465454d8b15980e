#!/usr/bin/env python3
"""Shows a board that takes many seconds, though it's within the limit on finding the fewest jigs.

Its jigs were bred by keeping each random change that gave the search more work. After `stet build`,
run this from the project's top. It only prints the times, since the fewest jigs come before speed.
"""
import os
import sys
import tempfile
import time

os.environ.update(PROGRAM=os.path.abspath("tmp/main"), PORT="18080", URL="http://127.0.0.1:18080")
sys.dont_write_bytecode = True
sys.path.append(os.path.abspath("test"))
from support.boards import fill_board
from support.server import call, new_server

# What each jig needs and provides. The bench can only do operation 0.
JIGS = [
    ([15, 13], [28, 30]), ([22], [11, 15]), ([10], [10, 13]), ([16, 2], [23, 29]), ([6], [20, 1]),
    ([8, 12, 5], [16, 19]), ([0], [30, 3]), ([0], [2, 20]), ([1, 21, 12], [3, 2]), ([0], [28, 1]),
    ([12], [30, 27]), ([12, 13, 28], [1, 16]), ([0], [11, 20]), ([8], [15, 2]), ([24], [16, 28]),
    ([6], [7, 5]), ([18], [4, 17]), ([1], [26, 7]), ([19, 15], [18, 28]), ([13, 24, 23], [27, 10]),
    ([8], [24, 12]), ([11], [15, 26]), ([0], [6, 11]), ([26], [3, 8]), ([21], [19, 6]),
    ([0], [17, 27]), ([12], [23, 14]), ([0], [24, 5]), ([0], [26, 22]), ([30, 14, 10], [15, 19]),
    ([3], [24, 17]), ([0], [20, 10]), ([25], [16, 5]), ([26, 17], [14, 6]), ([27, 3], [6, 13]),
    ([0], [9, 25]), ([5], [8, 5]), ([11], [20, 29]), ([0], [23, 12]), ([17, 27, 3, 16], [6, 25]),
    ([18], [29, 24]), ([0], [21, 22]), ([0], [10, 22]), ([7, 21], [25, 4]), ([6, 1], [7, 13]),
    ([2], [22, 21]), ([29], [11, 4]), ([0], [2, 24]), ([18, 23, 5, 14], [3, 13]), ([0], [10, 9]),
    ([29, 30], [4, 21]), ([17], [10, 3]), ([0], [25, 27]), ([0], [12, 15]), ([29], [27, 8]),
    ([0], [6, 17]), ([10], [24, 21]), ([30], [7, 10]), ([0], [22, 23]), ([0], [24, 30]),
]
PROJECT = [1, 2, 3, 4, 5, 8, 10, 11, 12, 13, 16, 17, 18, 21, 23, 25, 26, 28, 29, 30, 19, 14, 6]


def bred_board(_, operations):
    def ids(numbers):
        return [operations[number] for number in numbers]

    jigs = [(ids(needs), ids(provides)) for needs, provides in JIGS]
    return operations[:1], jigs + [(ids(PROJECT), [])] * 8


def print_time(name, **arguments):
    began = time.monotonic()
    call(name, **arguments)
    print(f"{name} took {time.monotonic() - began:.1f} s")


with tempfile.TemporaryDirectory() as folder:
    os.chdir(folder)
    with new_server("bred"):
        _, posts = fill_board(31, bred_board, writers=1)
        print_time("guide/for_post", id=list(posts)[-1])
        print_time("board/lanes", filter={}, pages={})
