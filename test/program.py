"""Runs the built program for the scripts beside this file."""
import os
import subprocess
from pathlib import Path

SAMPLE = Path(__file__).resolve().parent.parent / "sample"


def check(model, timeout=120, **options):
    """Each keyword is an option. The tables, peers and criteria are the sample's unless given."""
    samples = {name: SAMPLE / f"{name}.json" for name in ("tables", "peers", "criteria")}
    arguments = [f"--{name}={value}" for name, value in {**samples, **options}.items()]
    command = [os.environ["PROGRAM"], model, *arguments]
    return subprocess.run(command, capture_output=True, encoding="utf-8", timeout=timeout)
