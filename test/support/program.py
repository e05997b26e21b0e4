"""Starts the built program, which `stet test --scripts` names in $PROGRAM."""
import os
import subprocess


def run(folder, options):
    """Returns the finished process, however it ended."""
    command = [os.environ["PROGRAM"], folder, *options.split()]
    return subprocess.run(command, capture_output=True, text=True)


def make(folder, options):
    """Makes a batch that has to succeed, and returns what it printed."""
    print(folder, options)
    result = run(folder, options)
    assert result.returncode == 0, f"{options} exited with {result.returncode}: {result.stderr}"
    return result.stdout
