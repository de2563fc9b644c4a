"""A round-robin arbiter, built as hardware builds one: a mask and two priority encoders."""


class Arbiter:
    def __init__(self, requesters):
        self.pointer = 0  # The requester that's first in line.
        self.latches = 0  # One bit for each request line.

    def step(self, requests):
        self.latches = sum(1 << line for line, asserted in enumerate(requests) if asserted)
        if not self.latches:
            return None

        # Lines from the pointer up come first. If none of them asserts, wrap round to line 0.
        masked = self.latches >> self.pointer << self.pointer
        contenders = masked or self.latches
        grant = (contenders & -contenders).bit_length() - 1

        self.pointer = (grant + 1) % len(requests)
        return grant
