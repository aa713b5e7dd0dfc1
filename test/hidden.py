#!/usr/bin/env python3
# Overlaps real runs that save one picture, and checks which of their hidden files a save removes.
import os
import signal
import subprocess

with open("motif.ppm", "w") as motif:
    motif.write("P3 2 1 255  240 0 0  0 120 60")


def hidden_files(folder="."):
    return {name for name in os.listdir(folder) if name.endswith(".saving~")}


def is_locked(path):
    try:
        with open(path) as file:
            os.lockf(file.fileno(), os.F_TEST, 0)
    except FileNotFoundError:
        return False
    except (BlockingIOError, PermissionError):
        return True
    return False


# A run that's been paused while it paints, so that it's still going for as long as a test likes.
class Run:
    def __init__(self, picture, folder="."):
        def in_use():
            return {name for name in hidden_files(folder) if is_locked(f"{folder}/{name}")}

        command = [os.environ["PROGRAM"], "300", "3", "motif.ppm", picture, "--size", "300"]
        others = in_use()
        for _ in range(20):
            self.process = subprocess.Popen(command, stdout=subprocess.DEVNULL)
            started.append(self.process)
            while self.process.poll() is None and not in_use() - others:
                pass
            self.process.send_signal(signal.SIGSTOP)
            if self.process.returncode is None:
                os.waitid(os.P_PID, self.process.pid, os.WSTOPPED | os.WEXITED | os.WNOWAIT)
            if own := in_use() - others:
                (self.hidden,) = own
                return
            self.finish()  # It was too quick to catch.
        raise AssertionError("no run could be paused")

    def stop(self):
        self.process.kill()
        self.process.wait()

    def finish(self):
        self.process.send_signal(signal.SIGCONT)
        assert self.process.wait() == 0


def save(picture):
    command = [os.environ["PROGRAM"], "5", "4", "motif.ppm", picture, "--size", "10"]
    assert subprocess.run(command, check=True, capture_output=True).stderr == b""


def second_run_is_stopped():
    first, second = Run("poster.ppm"), Run("poster.ppm")
    second.stop()
    first.finish()
    save("poster.ppm")
    assert hidden_files() == set(), hidden_files()


started = []
try:
    second_run_is_stopped()
finally:
    for process in started:
        process.kill()
