"""Writes a day's files, for the scripts that make up their own."""
from pathlib import Path


def clock(minutes):
    return f"{minutes // 60:02}:{minutes % 60:02}"


def write_table(folder, name, lines):
    """Saves a header and its rows as one of the day's CSV files. Makes the folder if it's missing."""
    Path(folder).mkdir(exist_ok=True)
    Path(folder, f"{name}.csv").write_text("\n".join(lines) + "\n")
