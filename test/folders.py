#!/usr/bin/env python3
"""Renames a manual of thousands of topics and images, and a huge video, with the built program,
$PROGRAM: once in peace, and once while it's killed. An argument changes the number of topics."""
import fcntl
import os
import subprocess
import sys
import time
from pathlib import Path

PROGRAM = os.environ["PROGRAM"]
TOPICS = int(sys.argv[1]) if len(sys.argv) > 1 else 3000
IMAGES = 4


def run(*arguments):
    return subprocess.run([PROGRAM, *arguments], check=True, stdout=subprocess.PIPE, text=True).stdout


def write(path, text):
    path.parent.mkdir(parents=True, exist_ok=True)
    path.write_text(text)


def move_videos():
    """The second has a copy at its destination, so all its bytes have to be compared."""
    size = 3 << 30
    for name in ["old/a.mp4", "old/b.mp4", "new/b.mp4"]:
        write(Path("videos", name), "film")
        os.truncate(Path("videos", name), size)
    Path("plan").write_text("move old/ -> new/\n")
    process = subprocess.Popen([PROGRAM, "apply", "videos", "plan"])
    _, status, usage = os.wait4(process.pid, 0)
    assert status == 0 and usage.ru_maxrss < 100_000, (status, usage.ru_maxrss)
    assert os.listdir("videos") == ["new"]
    for name in ["videos/new/a.mp4", "videos/new/b.mp4"]:
        assert os.path.getsize(name) == size
        os.remove(name)


def write_library(root):
    """Each image's words are the bytes that it should reach."""
    for topic in range(TOPICS):
        part = f"radio/part{topic % 50}"
        names = [f"{topic}x{image}" for image in range(IMAGES)]
        for name in names:
            write(root / part / f"img/{name}.png", name)
        write(root / part / f"{topic}.md", "".join(f"![{name}](img/{name}.png)\n" for name in names))
        write(root / f"core/{topic}.md", f"![{names[0]}](../{part}/img/{names[0]}.png)\n")
    write(root / "published.txt", "".join(f"radio/part{part}/img/\n" for part in range(0, 50, 2)))
    for part in range(25):
        (root / f"radio/part{part}").chmod(0o2770)


def read_library(root):
    """Follows every reference, and returns all the files, links and folders."""
    found = {}
    for path in root.glob("[!.]*/**/*"):
        text = None if path.is_dir() else path.read_text()
        found[path.relative_to(root)] = (text, path.is_symlink() and os.readlink(path), path.stat().st_mode)
        if path.suffix == ".md" and text.startswith("!["):
            for line in text.splitlines():
                words, spelling = line[2:-1].split("](")
                assert (path.parent / spelling).read_text() == words, (path, line)
    assert (root / "radio/part0/img/0x0.png").read_text() == "0x0"
    assert (root / "ran/part0").stat().st_mode & 0o7777 == 0o2770
    return found


def kill_once(has_happened):
    """The run prints to a full pipe, so it can't finish before it's killed."""
    _, pipe = os.pipe()
    os.write(pipe, bytes(fcntl.fcntl(pipe, fcntl.F_GETPIPE_SZ)))
    process = subprocess.Popen([PROGRAM, "apply", "killed", "plan"], stdout=pipe)
    while process.poll() is None and not has_happened():
        time.sleep(0.001)
    process.kill()
    assert process.wait() == -9
    read_library(Path("killed"))


move_videos()

write_library(Path("calm"))
write_library(Path("killed"))
Path("plan").write_text("move radio/ -> ran/\n")
started = time.monotonic()
report = run("apply", "calm", "plan")
print(f"{TOPICS} topics and their images in {time.monotonic() - started:.1f} s\n{report}")
images = TOPICS * IMAGES
assert report.endswith(f"{images:,} other files moved, {images // 2:,} symbolic links left\n")
assert run("check", "calm").endswith(" 0 problems\n")

# While it creates files, rewrites references, leaves links and removes the old paths.
kill_once(Path("killed/ran/part0/img/0x0.png").exists)
kill_once(lambda: "ran/" in Path("killed/core/0.md").read_text())
kill_once(Path("killed/radio/part0/img/0x0.png").is_symlink)
kill_once(lambda: not Path("killed/radio/part1/img/1x0.png").exists())
assert run("resume", "killed") == report
assert read_library(Path("killed")) == read_library(Path("calm"))
