"""Faulty: when a line's five-bit grant counter overflows, the carry moves the pointer a step too far."""


class Arbiter:
    def __init__(self, requesters):
        self.pointer = 0
        self.latches = [False] * requesters
        self.counters = [0] * requesters

    def step(self, requests):
        self.latches = requests
        for offset in range(len(requests)):
            line = (self.pointer + offset) % len(requests)
            if self.latches[line]:
                carry, self.counters[line] = divmod(self.counters[line] + 1, 32)
                self.pointer = (line + 1 + carry) % len(requests)
                return line

        return None
