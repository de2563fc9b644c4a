// Gives up on a model that loops forever, as a scan for a request may on an idle bus.
import tasks { Notify }

const time_limit = 10s

// Runs `work`, and cancels its waits if it goes for the time limit without waking its Notify.
pub fn watch<R: Any>(work: fn(Notify) -> R) -> R {
  progress = Notify.new()
  tasks.cancel_when(() => work(progress), () => while progress.wait(time_limit) is :woke {})
}
