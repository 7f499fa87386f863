"""What the scripts that time the built program share. With no #! line, it isn't run as a test."""
import collections
import os
import resource
import subprocess

Run = collections.namedtuple("Run", "stdout stderr seconds")


def run_timed(arguments, exit_code=0, folder=None, timeout=None):
    """Runs the program and checks its exit code. The seconds are the processor's, which load affects
    least."""
    start = resource.getrusage(resource.RUSAGE_CHILDREN).ru_utime
    command = [os.environ["PROGRAM"], *arguments]
    done = subprocess.run(command, cwd=folder, capture_output=True, encoding="utf-8", timeout=timeout)
    seconds = resource.getrusage(resource.RUSAGE_CHILDREN).ru_utime - start
    assert done.returncode == exit_code, f"{arguments}: exit code {done.returncode}: {done.stderr}"
    return Run(done.stdout, done.stderr, seconds)
