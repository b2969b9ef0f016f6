#!/usr/bin/env python3
"""Checks that a large job takes $PROGRAM about as long, whatever its records are."""

import os
import random
import resource
import subprocess

COUNT = 100_000
GAP = 1_000_000

# Point numbers needn't be in order, or close together.
NUMBERS = random.Random(0).sample(range(0, COUNT * GAP, GAP), COUNT)

# There's no END, so the old reader isn't called, and its time doesn't count.
OPENING = "JOB,Large\nCTL,A,0,0,0\nCTL,B,0,9,0\nSTN,A,2,B,0\nPOLE,2\n"
SHOT = "PT,{n},0,90,4,FIND\n"


def cpu_seconds(records):
    """Times a job that has these records for each point number."""
    job = OPENING + "".join(records.format(n=n, before_next=n + GAP - 1) for n in NUMBERS)
    before = resource.getrusage(resource.RUSAGE_CHILDREN).ru_utime
    run = subprocess.run([os.environ["PROGRAM"]], input=job, capture_output=True, text=True)
    assert run.returncode == 1, (records, run.returncode, run.stderr)
    return resource.getrusage(resource.RUSAGE_CHILDREN).ru_utime - before


limit = 1 + 5 * cpu_seconds(SHOT)
for records in [
    SHOT + "DEL,{n}\n",
    SHOT + "DEL,{before_next}\n",
    SHOT + "FIX,{n},{n},1\n",
    SHOT + "FIX,{n},{before_next},1\n",
    SHOT + "CODE,{n},LEVEL\n",
    SHOT + "CODE,{before_next},LEVEL\n",
    SHOT + "CTL,C{n},5,5,0\nSTN,C{n},2,B,0\nPOLE,1\n",
    SHOT + "PEG,C{n},{n}\nSTN,C{n},2,B,0\n",
    SHOT + "PEG,C{n},{n}\nDEL,{n}\n",
    SHOT + "PEG,C{n},{n}\nFIX,{n},{n},1\n",
    "PT,{n},0,90,4,W{n} ST\n",
    "PT,{n},0,90,4,W1\n",
    "PT,{n},0,90,4,W1 CL\n",
    "PT,{n},0,90,4,W1 EN\n",
    "PT,{n},0,90,4,W1 ST\nPT,{before_next},0,90,5,W1 EN\n",
    "PT,{n},0,90,4,W1 ST\nPT,1{n}1,0,90,9,W1\nPT,{before_next},1,90,5,W1 EN\n",
    "PT,{n},0,90,4,W1 X\n",
    "PT,{n},0,90,4,W1\nPT,{before_next},0,90,4,W1 ST\nDEL,{before_next}\n",
    "PT,{n},0,90,4,W{n} ST\nPT,{before_next},0,90,4,W{n} ST\nDEL,{before_next}\n",
    "PT,{n},0,90,4,slip\n",
    "PT,{n},0,90,0,FIND\n",
    "PT,{n},0,90,0,FIND\nDEL,{n}\n",
]:
    seconds = cpu_seconds(records)
    assert seconds < limit, f"{records!r} took {seconds:.1f} s, and the limit is {limit:.1f} s"
