#!/usr/bin/env python3
"""Compares the built program's rounded answers with Python's decimal module."""
import random

from plain import rounded, set_places
from program import paper_answers
from samples import random_value


def random_question(rng):
    text, truth = random_value(rng)
    unit = rng.choice(["dp", "sf"])
    count = rng.randrange(rng.choice([7, 7, 100])) + (unit == "sf")
    return f"{text} to {count} {unit}", rounded(truth, count, unit)


set_places(400)
rng = random.Random(1)
questions = [random_question(rng) for _ in range(20_000)]
found = paper_answers([f"q{n} = {text}" for n, (text, _) in enumerate(questions)])
for (text, expected), answer in zip(questions, found, strict=True):
    assert answer == expected, (text, answer, expected)
