"""The Python side of legacy.stet."""
import json

import helpmark


def parse(markup: str) -> str:
    return json.dumps(helpmark.parse(markup))


def write(page: str, width: int) -> str:
    return helpmark.write(json.loads(page), width)
