"""Times a queue of designs that are as large as README.md's promise covers."""
from pathlib import Path

from .layouts import text_of
from .program import run_in_time


def check_large_class(label, designs, *options):
    """Returns the report."""
    names = [f"{number}.txt" for number in range(len(designs))]
    for name, shapes in zip(names, designs):
        text = text_of(shapes)
        assert len(shapes) == 40 and 600_000 < text.count("#") <= 700_000
        Path(name).write_text(text)

    # These come near the limit, and the scripts that run beside them may hold up a try or two.
    report = run_in_time(label, [*options, *names], tries=3)
    assert report.count("\nTurn ") == len(designs) - 1
    return report
