"""What the Python tests share: writing articles, running the built program, and the old module."""
import json
import os
import subprocess
import sys
from pathlib import Path

sys.path.insert(0, str(Path(__file__).parent.parent / "legacy"))
import helpmark


def write_article(path, blocks, **json_options):
    Path(path).parent.mkdir(exist_ok=True)
    Path(path).write_bytes(json.dumps({"blocks": blocks}, **json_options).encode())


def write_articles(folder, blocks_by_name):
    for name, blocks in blocks_by_name.items():
        write_article(f"{folder}/{name}.json", blocks)


def run(*args, **options):
    """Runs $PROGRAM, with any further options for subprocess.run."""
    command = [os.environ["PROGRAM"], *map(str, args)]
    return subprocess.run(command, capture_output=True, encoding="utf-8", **options)


def files_in(folder):
    return {path.name: path.read_bytes() for path in sorted(Path(folder).iterdir())}
