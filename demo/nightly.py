import time


def summarize(orders, verbose):
    if verbose:
        started = time.time()
    for order in orders:
        last = order
    if verbose:
        print("took", time.time() - started)
    return last


def load(path):
    try:
        text = open(path).read()
    except OSError:
        print("couldn't read", text)
