// Gives up on a model that loops forever, as a scan for a request may on an idle bus.
import tasks { Notify }

const time_limit = 10s
const tick = 100ms

// Runs `work`, and cancels its waits if it goes for the time limit without waking its Notify.
pub fn watch<R: Any, E>(work: fn(Notify) -> R fails E) -> R {
  progress = Notify.new()
  tasks.cancel_when(() => work(progress), () => wait_for_hang(progress))
}

// The clock goes on while the user has the audit paused, so the time is added up in short ticks.
// One that ends very late had a pause in it, and isn't held against the model.
fn wait_for_hang(progress: Notify) {
  var waited = 0s
  while waited < time_limit {
    began = Clock.monotonic()
    (end, has_progressed) = progress.watch(wakes => (tasks.sleep(tick), wakes.was_woken()))
    if end is not :woke { return }
    lasted = Clock.monotonic() - began
    if has_progressed { waited = 0s } else if lasted < tick * 2 { waited += lasted }
  }
}
