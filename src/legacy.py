"""The Python side of legacy.stet."""
import json

import helpmark


def parse(markup: str) -> str:
    return json.dumps(helpmark.parse(markup))
