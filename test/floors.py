#!/usr/bin/env python3
"""Compares the built program's floors and ceilings with Python's decimal module."""
import math
import random
from decimal import Context

from plain import set_places
from program import paper_answers
from samples import random_value

set_places(400)
rng = random.Random(2)

# The model's seventh is only close, so it's rounded again to make a multiple of 7 come out whole.
values = [random_value(rng) for _ in range(10_000)]
for function in (math.floor, math.ceil):
    found = paper_answers([f"q{n} = {function.__name__}({text})" for n, (text, _) in enumerate(values)])
    for (text, truth), answer in zip(values, found, strict=True):
        assert answer == str(function(Context(prec=400).plus(truth))), (function, text, answer)
