"""What the scripts share. They run in an empty folder, which holds their casebook."""
import contextlib
import os
import subprocess
import sys

SERVICE = os.path.join(os.path.dirname(os.path.abspath(__file__)), "faulty_service.py")


@contextlib.contextmanager
def service(fault):
    pipe = subprocess.PIPE
    with subprocess.Popen([sys.executable, SERVICE, fault], stdin=pipe, stdout=pipe) as process:
        assert process.stdout.readline() == b"ready\n", f"{fault} didn't start"
        yield process.pid


def seen(*arguments, exit_code=0, timeout=120):
    command = [os.environ["PROGRAM"], "--book", "book", *map(str, arguments)]
    done = subprocess.run(command, capture_output=True, text=True, timeout=timeout)
    assert done.returncode == exit_code, f"{arguments}: {done.returncode}\n{done.stdout}{done.stderr}"
    return done.stdout


def expect_in(text, report):
    assert text in report, f"expected {text!r} in:\n{report}"
