"""Faulty: the lowest line always wins, so the others can starve."""


class Arbiter:
    def __init__(self, requesters):
        self.latches = [False] * requesters

    def step(self, requests):
        self.latches = requests
        return self.latches.index(True) if any(self.latches) else None
