"""Has Python itself say whether some code fails. It shares no beliefs with the program."""


def raises_name_error(function, *arguments, kind=NameError, about=None, ignoring=()):
    """Whether the call raises `kind`, which has to name the variable `about`, if that's given.

    An exception that's in `ignoring` only ends the call. Any other is a mistake in the test.
    """
    try:
        function(*arguments)
    except kind as error:
        assert about is None or f"'{about}'" in str(error), error
        return True
    except ignoring:
        pass
    return False


def defined_by(source, **names):
    """Runs the source with these globals, and returns its function f."""
    exec(source, names)
    return names["f"]


def run_and_call(source, names, *arguments):
    """Runs the source with these globals, and then its function f, if it has one."""
    exec(source, names)
    if "f" in names:
        names["f"](*arguments)
