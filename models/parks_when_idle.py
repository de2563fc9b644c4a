"""Faulty: an idle cycle sends the pointer back to line 0, which then jumps the queue."""


class Arbiter:
    def __init__(self, requesters):
        self.pointer = 0
        self.latches = [False] * requesters

    def step(self, requests):
        self.latches = requests
        for offset in range(len(requests)):
            line = (self.pointer + offset) % len(requests)
            if self.latches[line]:
                self.pointer = (line + 1) % len(requests)
                return line

        self.pointer = 0
        return None
