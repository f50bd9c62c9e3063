"""The Python side of legacy.stet."""
import json
from datetime import timedelta

import helpmark


def parse(markup: str, limit: timedelta | None) -> str:
    return json.dumps(helpmark.parse(markup))


def write(page: str, width: int, limit: timedelta | None) -> str:
    return helpmark.write(json.loads(page), width)
