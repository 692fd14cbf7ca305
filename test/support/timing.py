"""Times what the scripts in the folder above do."""
import time


def timed(what, action, within=None, tries=1):
    """Prints how long the quickest try took, fails unless that's under any `within` seconds, and
    returns the last try's result."""
    times = []
    for _ in range(tries):
        began = time.monotonic()
        result = action()
        times.append(time.monotonic() - began)

    seconds = min(times)
    print(f"{seconds:6.3f} s  {what}")
    assert within is None or seconds < within, f"{what} took {seconds:.1f} s"
    return result
