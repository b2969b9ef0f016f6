#!/usr/bin/env python3
"""Tests the older Python writer and reader by themselves."""

import io
import pathlib
import sys
import unittest

sys.dont_write_bytecode = True
sys.path.insert(0, str(pathlib.Path(__file__).resolve().parent.parent / "legacy"))
import fieldbook


def start_job():
    job = fieldbook.Writer(io.StringIO(), "Mill Lane")
    job.control("A", 100, 200, 50)
    job.control("B", 100, 300, 51)
    job.setup("A", 1.5, "B")
    job.pole(1.8)
    return job


class WriterTest(unittest.TestCase):
    def test_writes_each_record(self):
        job = start_job()
        self.assertEqual(job.shot(-0.00001, 90, 4, "FIND bronze coin"), 1)
        job.peg("C", 1)
        job.correct_pole(1, 1, 2)
        job.delete(1)
        job.correct_code(1, "W1 EN")
        job.correct_code(1, "")
        job.end()
        self.assertEqual(
            job.stream.getvalue().splitlines(),
            [
                "JOB,Mill Lane",
                "CTL,A,100.000,200.000,50.000",
                "CTL,B,100.000,300.000,51.000",
                "STN,A,1.500,B,0.0000",
                "POLE,1.800",
                "PT,1,0.0000,90.0000,4.000,FIND bronze coin",
                "PEG,C,1",
                "FIX,1,1,2.000",
                "DEL,1",
                "CODE,1,W1 EN",
                "CODE,1,",
                "END",
            ],
        )

    def test_refuses_text_that_would_break_a_record(self):
        self.assertRaises(ValueError, start_job().control, "A,B", 0, 0, 0)
        self.assertRaises(ValueError, start_job().peg, "C,D", 1)
        self.assertRaises(ValueError, start_job().shot, 0, 90, 1, "FIND coin, bronze")
        self.assertRaises(ValueError, start_job().shot, 0, 90, 1, "FIND\nDEL,1")
        self.assertRaises(ValueError, start_job().correct_code, 1, "W1,EN")


class ReaderTest(unittest.TestCase):
    def test_reads_a_clean_job(self):
        job = start_job()
        job.shot(0, 90, 4, "P1 ST")
        job.shot(180, 60, 2, "W2 ST")
        job.shot(90, 90, 3, "p01")
        job.shot(270, 90, 3, "P1 CL")
        points, outlines = fieldbook.read(job.stream.getvalue())
        self.assertEqual(points[1], (100, 204, 49.7))
        self.assertEqual(points[2], (100, 198.268, 50.7))
        self.assertEqual(
            outlines,
            [
                {"label": "P1", "numbers": [1, 3, 4], "area": 12},
                {"label": "W2", "numbers": [2], "area": None},
            ],
        )

    def test_misses_moves_and_corrections(self):
        job = start_job()
        job.setup("B", 1.6, "A")
        job.pole(2.5)
        job.shot(0, 90, 4, "LEVEL")
        job.peg("A", 1)
        job.correct_pole(1, 1, 2)
        job.delete(1)
        job.correct_code(1, "W1 ST")
        self.assertEqual(fieldbook.read(job.stream.getvalue()), ({1: (100, 204, 49.7)}, []))


unittest.main()
