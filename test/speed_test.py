#!/usr/bin/env python3
"""Checks that a large job takes $PROGRAM about as long, whatever its records are."""

import os
import resource
import subprocess

COUNT = 100_000

# There's no END, so the old reader isn't called, and its time doesn't count.
OPENING = "JOB,Large\nCTL,A,0,0,0\nCTL,B,0,9,0\nSTN,A,2,B,0\nPOLE,2\n"
SHOT = "PT,{n},0,90,4,FIND\n"


def cpu_seconds(records, numbers):
    """Times a job that has these records for each point number."""
    job = OPENING + "".join(records.format(n=n) for n in numbers)
    before = resource.getrusage(resource.RUSAGE_CHILDREN).ru_utime
    run = subprocess.run([os.environ["PROGRAM"]], input=job, capture_output=True, text=True)
    assert run.returncode == 1, (records, run.returncode, run.stderr)
    return resource.getrusage(resource.RUSAGE_CHILDREN).ru_utime - before


limit = 1 + 5 * cpu_seconds(SHOT, range(COUNT))
seconds = cpu_seconds(SHOT + "FIX,{n},{n},1\n", range(COUNT))
assert seconds < limit, f"the corrected job took {seconds:.1f} s, and the limit is {limit:.1f} s"
