#!/usr/bin/env python3
# Overlaps real runs that save one picture, and checks which of their hidden files a save removes.
import itertools
import os
import signal
import subprocess
from concurrent.futures import ThreadPoolExecutor

with open("motif.ppm", "w") as motif:
    motif.write("P3 2 1 255  240 0 0  0 120 60")


def hidden_files(folder="."):
    return {name for name in os.listdir(folder) if name.endswith(".saving~")}


def is_locked(path):
    try:
        with open(path) as file:
            os.lockf(file.fileno(), os.F_TEST, 0)
    except FileNotFoundError:
        return False
    except (BlockingIOError, PermissionError):
        return True
    return False


# A run that's been paused while it paints, so that it's still going for as long as a test likes.
class Run:
    def __init__(self, picture, folder="."):
        def in_use():
            return {name for name in hidden_files(folder) if is_locked(f"{folder}/{name}")}

        command = [os.environ["PROGRAM"], "300", "3", "motif.ppm", picture, "--size", "300"]
        others = in_use()
        for _ in range(20):
            self.process = subprocess.Popen(command, stdout=subprocess.DEVNULL)
            started.append(self.process)
            while self.process.poll() is None and not in_use() - others:
                pass
            self.process.send_signal(signal.SIGSTOP)
            if self.process.returncode is None:
                os.waitid(os.P_PID, self.process.pid, os.WSTOPPED | os.WEXITED | os.WNOWAIT)
            if own := in_use() - others:
                (self.hidden,) = own
                return
            self.finish()  # It was too quick to catch.
        raise AssertionError("no run could be paused")

    def stop(self):
        self.process.kill()
        self.process.wait()

    def finish(self):
        self.process.send_signal(signal.SIGCONT)
        assert self.process.wait() == 0


def save(picture):
    command = [os.environ["PROGRAM"], "5", "4", "motif.ppm", picture, "--size", "10"]
    assert subprocess.run(command, check=True, capture_output=True).stderr == b""


def second_run_is_stopped():
    first, second = Run("poster.ppm"), Run("poster.ppm")
    second.stop()
    first.finish()
    save("poster.ppm")
    assert hidden_files() == set(), hidden_files()


def each_run_has_any_fate():
    for fates in itertools.product(["finished", "stopped", "going"], repeat=3):
        runs = [(fate, Run("poster.ppm")) for fate in fates]
        for fate, run in runs:
            if fate == "finished":
                run.finish()
        for fate, run in runs:
            if fate == "stopped":
                run.stop()

        going = [run for fate, run in runs if fate == "going"]
        save("poster.ppm")
        assert hidden_files() == {run.hidden for run in going}, (fates, hidden_files())
        for run in going:
            run.finish()
        assert hidden_files() == set() and os.path.getsize("poster.ppm") > (270_000 if going else 0)


def leave_hidden_files(picture, count, folder="."):
    runs = [Run(picture, folder) for _ in range(count)]
    for run in runs:
        run.stop()
    return {run.hidden for run in runs}


def many_runs_are_stopped():
    leave_hidden_files("poster.ppm", 12)
    save("./poster.ppm")
    assert hidden_files() == set(), hidden_files()


def a_run_is_stopped_while_another_saves():
    first = Run("poster.ppm")
    leave_hidden_files("poster.ppm", 2)
    first.finish()
    assert hidden_files() == set(), hidden_files()


# A hidden name has only the first 222 bytes of a long one.
def other_pictures_keep_theirs():
    cut = "a" * 218 + ".ppm"
    pictures = ["poster.ppm", "Poster.ppm", "poster.png", "poster.ppm.ppm", ".poster.ppm"]
    pictures += [cut, cut + "1.ppm", cut + "2.ppm", "x" + "é" * 125 + ".ppm", b"caf\xe9.ppm"]
    left = {picture: leave_hidden_files(picture, 2) for picture in pictures}
    for picture in pictures:
        save(picture)
        del left[picture]
        assert hidden_files() == set().union(*left.values()), picture


# The hidden files are beside the file that the link leads to.
def the_picture_is_a_link():
    os.mkdir("prints")
    os.symlink("prints/large.ppm", "link.ppm")
    for picture in ["link.ppm", "prints/large.ppm"]:
        leave_hidden_files("link.ppm", 3, "prints")
        save(picture)
        assert os.listdir("prints") == ["large.ppm"] and os.path.islink("link.ppm")


# One run cleans up just as another starts its hidden file, or renames it.
def many_runs_save_at_once():
    with ThreadPoolExecutor(8) as pool:
        list(pool.map(save, ["poster.ppm"] * 400))
    assert hidden_files() == set(), hidden_files()


started = []
try:
    second_run_is_stopped()
    each_run_has_any_fate()
    many_runs_are_stopped()
    a_run_is_stopped_while_another_saves()
    other_pictures_keep_theirs()
    the_picture_is_a_link()
    many_runs_save_at_once()
finally:
    for process in started:
        process.kill()
