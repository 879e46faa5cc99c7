"""The Python side of old_diary.stet."""
from __future__ import annotations

from datetime import date

# stet writes this package.
from stet import Stretch, OldDay


def read_diary(text: str) -> list[OldDay]:
    raise NotImplementedError


def write_day(date: date, stretches: list[Stretch]) -> str:
    raise NotImplementedError
