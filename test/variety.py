#!/usr/bin/env python3
"""Counts the different capes that seeds 1 to 50 give, for every kind of puzzle."""
import itertools
import xml.etree.ElementTree as xml
from concurrent.futures import ThreadPoolExecutor

from drawings import colors
from program import run
from shapes import outline

# The fewest that will do, by pieces and size. The owner set those for two pieces at sizes 5 and 8.
FEWEST = {2: {5: 5, 6: 12, 7: 18, 8: 25, 9: 30, 10: 35}, 3: {5: 25}}


def outline_for(options):
    cape = xml.fromstring(run(options)).find(".//*[@class='cape']")
    return outline(colors(cape, cape))


too_few = []
with ThreadPoolExecutor(4) as pool:
    for count, hole, stripes in itertools.product(FEWEST, ["no", "yes"], ["no", "yes"]):
        for size, fewest in FEWEST[count].items():
            kind = f"--size {size} --pieces {count} --hole {hole} --stripes {stripes}"
            capes = set(pool.map(outline_for, [f"--seed {seed} {kind}" for seed in range(1, 51)]))
            print(f"{kind}: {len(capes)} capes, and it needs {fewest}", flush=True)
            if len(capes) < fewest:
                too_few.append(kind)

assert not too_few, f"capes repeat too often for {len(too_few)} kinds, such as {too_few[0]}"
