"""The Python side of legacy.stet."""
import json
import sys
import time
from datetime import timedelta

import helpmark


def parse(markup: str, limit: timedelta | None) -> str | None:
    return _within(limit, lambda: json.dumps(helpmark.parse(markup)))


def write(page: str, width: int, limit: timedelta | None) -> str | None:
    return _within(limit, lambda: helpmark.write(json.loads(page), width))


def _within(limit, work):
    """Returns what `work` does, or stops it and returns None once `limit` has passed."""
    if limit is None:
        return work()

    deadline = time.monotonic() + limit.total_seconds()

    def check_time(_frame, _event, _arg):
        if time.monotonic() > deadline:
            raise TimeoutError

    # This runs at each function call on this thread, and the parser makes one for each token.
    sys.settrace(check_time)
    try:
        return work()
    except TimeoutError:
        return None
    finally:
        sys.settrace(None)
