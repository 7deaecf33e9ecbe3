"""The pieces that the scripts in this folder build their pipelines from."""

# A terminal's colors begin with this, and JSON takes six bytes for it.
ESCAPE = "\x1b"


def numbers(count):
    return [str(i) for i in range(count)]


def long(ending):
    """The longest option or label."""
    return str(ending).rjust(200, "x")


def output_is(step, name, value):
    return {"output": {"step": step, "name": name, "equals": value}}


def most_values(size=1000, padding="v"):
    """A different value for each test of the longest condition, whose group is its 250th part."""
    return [number.rjust(size, padding) for number in numbers(249)]


def output_tests(step, name, values):
    return [output_is(step, name, value) for value in values]
