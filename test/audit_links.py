#!/usr/bin/env python3
"""Runs the built program, $PROGRAM, on random tangles of links that stay within ARTICLES.

The system says where each link leads. No run may save such a file, and it has to save the others.
"""
import itertools
import os
import random
import sys
from pathlib import Path

sys.dont_write_bytecode = True
from harness import run, write_article

ARTICLES = 80
FOLDERS = ["in", "in/out", "in/sub", "in/sub/out"]
LINKED = "can't be saved: an article is a link to that file in OUT"
rng = random.Random(1)


def write_unique_article(path):
    write_article(path, [{"type": "literal", "text": ascii(path)}])


def make_link(at, to, articles):
    """Spells the way from `at` to `to` by a random route, perhaps through other links."""
    if rng.random() < 0.3:
        step = f"{rng.choice(FOLDERS)}/step-{rng.getrandbits(64)}"
        make_link(step, to, articles)
        to = step
    back = os.path.relpath("in", os.path.dirname(at))
    top = rng.choice([back, back, os.path.abspath("in"), os.path.abspath(articles)])
    detour = rng.choice(["", "", "", "/", "./", "sub/../", "self/", "deep/../../"])
    target = f"{top}/{detour}{os.path.relpath(to, 'in')}"
    os.symlink(target.removeprefix("./") if detour != "/" else target, at)


def files():
    found = (os.path.join(folder, name) for folder in FOLDERS for name in os.listdir(folder))
    plain = (path for path in found if os.path.isfile(path) and not os.path.islink(path))
    return {os.path.realpath(path): Path(path).read_bytes() for path in plain}


def audit(articles, out, ending, *options):
    for folder in FOLDERS:
        os.mkdir(folder)
    os.symlink("in", "alias")
    os.symlink(".", "in/self")
    os.symlink("sub/out", "in/deep")
    pages = [f"{number:02}" + rng.choice(["", "é", "\udcff"]) for number in range(ARTICLES)]
    for page in pages:
        if rng.random() < 0.5:
            write_unique_article(f"in/{page}.json")
            continue
        to = f"{rng.choice([out, out, *FOLDERS])}/{rng.choice(pages)}{ending}"
        if rng.random() < 0.5 and os.path.dirname(to) + ending != "in.json":
            write_unique_article(to)
        make_link(f"in/{page}.json", to, articles)

    before = files()
    linked = {os.path.realpath(f"in/{page}.json") for page in pages}
    readable = [page for page in pages if os.path.isfile(f"in/{page}.json")]
    output_of = {page: os.path.realpath(f"{out}/{page}{ending}") for page in readable}
    command = [articles, out, *options]
    errors = run(*command, errors="replace").stderr.splitlines()

    saved = {path for path, contents in files().items() if contents != before.get(path)}
    assert not saved & linked, (command, sorted(saved & linked))
    assert saved == set(output_of.values()) - linked, command
    refused = {page[:2] for page in readable if output_of[page] in linked}
    told = {line[:2] for line in errors if line.endswith(LINKED)}
    assert refused and saved and told & {page[:2] for page in readable} == refused, command


top = os.getcwd()
ordinary = [(out, ".help") for out in FOLDERS]
repairs = [(out, ".json", "--repair") for out in FOLDERS[1:]]
for number, (articles, case) in enumerate(itertools.product(["in", "alias"] * 2, ordinary + repairs)):
    here = f"{top}/{number}/{articles}"  # So an absolute link has that name in it twice.
    os.makedirs(here)
    os.chdir(here)
    audit(articles, *case)
