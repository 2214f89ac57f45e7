#!/usr/bin/env python3
"""Reorganizes thousands of topics with the built program, $PROGRAM: once in peace, and once while
it's killed again and again. An argument changes the number of topics."""
import fcntl
import os
import random
import re
import shutil
import subprocess
import sys
import time
from pathlib import Path

PROGRAM = os.environ["PROGRAM"]
TOPICS = int(sys.argv[1]) if len(sys.argv) > 1 else 5000
SECTIONS = 6
JOURNAL = Path("killed/.topicmove/journal.json")


def path_of(topic):
    return f"manual{topic % 12}/part{topic % 7}/topic{topic}.md"


def write_library(root):
    """Each reference's text is the title of the section that it should reach, or its address."""
    rng = random.Random(1)
    for topic in range(TOPICS):
        text = f"# Topic {topic}\n"
        for section in range(SECTIONS):
            text += f"\n## S{topic}x{section}\n\n" + "Check the cabling of each unit.\n" * 12
            for _ in range(3):
                other = rng.randrange(TOPICS)
                title = f"s{other}x{rng.randrange(SECTIONS)}"
                text += f"See [{title}](../../{path_of(other)}#{title}).\n"
            address = f"../../{path_of(other)}#{title}"
            text += f"It's at [{address}]({address}).\n"
            text += f"\n```\n[example](../../{path_of(0)})\n```\n"
        file = root / path_of(topic)
        file.parent.mkdir(parents=True, exist_ok=True)
        file.write_text(text)
    (root / "published.txt").write_text("manual0/\n")


def read_library(root):
    return {str(file.relative_to(root)): file.read_text() for file in root.glob("*/**/*.md")}


def check_references(files):
    """Follows every reference, through any stubs, and returns how many there are."""
    def beside(path, spelling):
        return os.path.normpath(os.path.join(os.path.dirname(path), spelling)) if spelling else path

    count = 0
    for path, text in files.items():
        shown = re.findall(r"^It's at \[(.*)\]\((.*)\)", text, re.M)
        assert all(words == address for words, address in shown), path
        for title, spelling in re.findall(r"^See \[(\w+)\]\((.*)#\1\)", text, re.M):
            at = beside(path, spelling)
            if f"# S{title[1:]}\n" not in files[at]:
                stub = files[at].split(f'<a id="{title}">')[1]
                at = beside(at, stub.split("](")[1].split("#")[0])
            assert f"# S{title[1:]}\n" in files[at], (path, title)
            count += 1
    return count


def run(*arguments):
    return subprocess.run([PROGRAM, *arguments], check=True, stdout=subprocess.PIPE, text=True).stdout


def full_pipe():
    """A run that prints to this can't finish, so a kill is never too late."""
    _, write_end = os.pipe()
    os.write(write_end, bytes(fcntl.fcntl(write_end, fcntl.F_GETPIPE_SZ)))
    return write_end


def text_now(topic):
    try:
        return Path("killed", path_of(topic)).read_text()
    except FileNotFoundError:
        return ""


def kill_once(has_happened):
    """Runs the plan, and kills it as soon as something has happened on the disk."""
    process = subprocess.Popen([PROGRAM, "apply", "killed", "plan"], stdout=full_pipe())
    while process.poll() is None and not has_happened():
        time.sleep(0.001)
    process.kill()
    assert process.wait() == -9 and JOURNAL.exists()
    assert check_references(read_library(Path("killed"))) >= TOPICS * SECTIONS * 3


write_library(Path("calm"))
shutil.copytree("calm", "killed")
moves = [f"move {path_of(n)} -> new{n % 5}/topic{n}.md\n" for n in range(0, TOPICS, 3)]
splits = [f"split {path_of(n)}#s{n}x2 -> split/of{n}.md\n" for n in range(0, TOPICS, 4)]
Path("plan").write_text("".join(moves + splits))

started = time.monotonic()
report = run("apply", "calm", "plan")
print(f"{TOPICS} topics in {time.monotonic() - started:.1f} s\n{report}")
assert report.endswith(" link texts updated\n")
moved = read_library(Path("calm"))
assert check_references(moved) == TOPICS * SECTIONS * 3
assert sum(text.count(f"[example](../../{path_of(0)})") for text in moved.values()) == TOPICS * SECTIONS
assert run("check", "calm").endswith(" 0 problems\n")

# While it creates, stubs, rewrites and retires.
kill_once(Path("killed/new3/topic3.md").exists)
kill_once(lambda: not text_now(3).startswith("# Topic"))
kill_once(lambda: text_now(1) == moved[path_of(1)])
kill_once(lambda: text_now(3) == "")
assert run("resume", "killed") == report
assert read_library(Path("killed")) == moved and not JOURNAL.parent.exists()
