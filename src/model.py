"""The Python side of model.stet."""
from __future__ import annotations

import gc
import logging
import sys
import traceback
import types
import typing
from time import monotonic  # By name, since a simulation may replace the one in `time`.

from stet import Answer, Fault

MODULE_NAME = "arbiter_model"
FILE_NAME = "<model>"


def message_of(error: BaseException) -> str:
    try:
        return str(error)
    except BaseException:  # The model's own __str__ may be faulty too.
        return ""


def fault_from(error: BaseException) -> Fault:
    """Names an exception by its type, and by the innermost line of the model that it came through."""
    if isinstance(error, SyntaxError) and error.filename == FILE_NAME:
        line, message = error.lineno, error.msg
    else:
        frames = traceback.walk_tb(error.__traceback__)
        lines = [line for frame, line in frames if frame.f_code.co_filename == FILE_NAME]
        line, message = lines[-1] if lines else None, message_of(error)

    exception = type(error).__name__ + (f" at line {line}" if line else "")
    return Fault.raised(exception, message.encode(errors="backslashreplace").decode())


def call_model(function, *arguments):
    try:
        return function(*arguments)
    except BaseException as error:  # That includes a model's call of sys.exit.
        raise fault_from(error) from None


def plain(value):
    """Takes a number out of any subclass, so that judging it runs none of the model's code."""
    kind = type(value)
    if issubclass(kind, int) and kind is not bool:
        return int.__int__(value)
    return float.__float__(value) if issubclass(kind, float) else value


def describe(value) -> str:
    """Leaves out an object's own repr, which may hold an address that differs on each replay."""
    if type(value) in (bool, float) or type(value) is int and value.bit_length() <= 64:
        return repr(value)
    return f"a value of type {type(value).__name__}"


def reset_logging():
    """Models set logging up as they start, so each would add its handlers to all the earlier ones'.

    Importing the standard library afresh would reset the rest of it too, but takes far too long
    for the many thousands of starts that shrinking needs.
    """
    root = logging.root
    root.manager.loggerDict.clear()
    root.handlers, root.filters, root.propagate, root.disabled = [], [], True, False
    root.setLevel(logging.WARNING)
    logging.disable(logging.NOTSET)
    logging.setLoggerClass(logging.Logger)
    logging.setLogRecordFactory(logging.LogRecord)


class Sweeper:
    """Frees old models.

    A model's globals, classes and functions refer to each other, so only the cycle collector can
    free them. Left to itself, that goes by the number of objects, however large they are.
    """

    # Models can't fill much memory in this many seconds, and quick ones share the cost of a sweep.
    INTERVAL = 0.005

    # Each sweep visits all that the last one left, so it waits longer if a library hoards objects.
    INTERVAL_PER_OBJECT = 0.000_002

    def __init__(self):
        self.due = 0.0
        self.frozen = 0

        # Once glibc has freed a block this large, it keeps that much for reuse. Otherwise a swept
        # table's pages go back to the system, and fetching them again triples the time of a start.
        bytes(30_000_000)

    def sweep_if_due(self):
        if monotonic() < self.due:
            return

        # typing caches a hint such as Optional[Request], and through it the whole of the model.
        for clear_cache in getattr(typing, "_cleanups", []):
            clear_cache()
        gc.collect()

        # What's left is mostly libraries, so it's frozen, to keep later sweeps quick. It's thawed
        # first, since a library may have let go of a model that was frozen with it.
        left = len(gc.get_objects())
        if left > self.frozen // 8:
            gc.unfreeze()
            gc.collect()
            gc.freeze()
            self.frozen, left = gc.get_freeze_count(), 0

        self.due = monotonic() + max(self.INTERVAL, left * self.INTERVAL_PER_OBJECT)


sweeper = Sweeper()


class Design:
    def __init__(self, code: types.CodeType):
        self.code = code

    @staticmethod
    def compile(source: bytes) -> Design:
        # Without dont_inherit, this file's __future__ import would apply to the model.
        return Design(call_model(lambda: compile(source, FILE_NAME, "exec", dont_inherit=True)))

    def arbiter(self, requesters: int) -> Arbiter:
        return Arbiter(self.code, requesters)


class Arbiter:
    def __init__(self, code: types.CodeType, requesters: int):
        self.code, self.requesters, self.model = code, requesters, None

    def run(self, next_requests) -> None:
        try:
            self.start()
            answer = None
            while (requests := next_requests(answer)) is not None:
                answer = self.step(requests)
        finally:
            self.model = None  # This runs any __del__ on the model's own thread too.

    def start(self):
        reset_logging()
        sys.modules.pop(MODULE_NAME, None)
        sweeper.sweep_if_due()

        # Parts of the standard library, such as dataclasses, look a class's module up by its name.
        module = sys.modules[MODULE_NAME] = types.ModuleType(MODULE_NAME)
        call_model(exec, self.code, vars(module))
        self.model = call_model(lambda: module.Arbiter(self.requesters))
        call_model(lambda: self.model.step)  # A model without one can't start.

    def step(self, requests: list[bool]) -> Answer:
        try:
            # The model may change its own `step`, so that's looked up in each cycle.
            grant = plain(call_model(lambda: self.model.step(requests)))
        except Fault as fault:
            return Answer.faulted(fault)

        # Stet would end the audit at a grant that's out of range. As a Fault, it can be shrunk.
        if grant is not None and (type(grant) is not int or not 0 <= grant < self.requesters):
            return Answer.faulted(Fault.returned(describe(grant)))
        return Answer.granted(grant)
