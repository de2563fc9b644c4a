// The settings that options and scripts give, and the one bus that they add up to.
import ./bus { Burst, Bus, Latency, Requesters }

pub type Setting = requesters(Requesters) | latency(Latency) | burst(Burst) | first(Size)

// A script's line for a setting begins with the name of its kind.
pub table Kind | option: Str | noun: Str         | range: Str {
  requesters   | "-n"        | "width"           | "one number from 1 up"
  latency      | "--latency" | "latency"         | "one number from 0 to 16"
  burst        | "--burst"   | "burst"           | "\"unlimited\" or one number from 1 to 256"
  first        | "--first"   | "first requester" | "one number from 0 to N-1"
}

pub table Setting.kind(self) -> Kind {
  :requesters(_) => :requesters
  :latency(_)    => :latency
  :burst(_)      => :burst
  :first(_)      => :first
}

// The value, as a script or an option gives it.
pub fn Setting.value(self) -> Text {
  match self {
    :requesters(requesters) => "{requesters}"
    :latency(latency) => "{latency}"
    :burst(burst) => burst.text()
    :first(first) => "{first}"
  }
}

pub fn Setting.holds_of(self, bus: Bus) -> Bool {
  match self {
    :requesters(requesters) => bus.requesters == requesters
    :latency(latency) => bus.latency == latency
    :burst(burst) => bus.burst == burst
    :first(first) => bus.first == first
  }
}

// Whether the bus has all of these settings, and the default for any that's left out.
pub spec fn add_up_to(settings: [Setting], bus: Bus) -> Bool {
  (every setting in settings { setting.holds_of(bus) })
    and (bus.requesters == 4 or settings.has(:requesters(bus.requesters)))
    and (bus.latency == 0 or settings.has(:latency(bus.latency)))
    and (bus.burst == :at_most(1) or settings.has(:burst(bus.burst)))
    and (bus.first == 0 or settings.has(:first(bus.first)))
}

pub proof fn only_one_bus_fits(settings: [Setting], a: Bus, b: Bus) {
  claim if add_up_to(settings, a) and add_up_to(settings, b) { a == b }
}

// The settings that a report lists: the width, and unless it's the default, the whole timing.
pub fn listed_for(bus: Bus) -> List<Setting> {
  claim add_up_to(result, bus) and result.has(:requesters(bus.requesters))

  if bus.has_default_timing() { return [:requesters(bus.requesters)] }
  [:requesters(bus.requesters), :latency(bus.latency), :burst(bus.burst), :first(bus.first)]
}

pub type Unsettled =
  | clash(earlier: Setting, later: Setting)
  | no_such_first(first: Size, requesters: Requesters)

const default_requesters = 4

// Returns the bus that the settings add up to. Each may be given many times, if it's with one
// value.
pub fn settle(settings: [Setting]) -> Bus {
  claim if succeeds { add_up_to(settings, result) }

  // It only refuses if no bus would do.
  claim every bus: Bus {
    if add_up_to(settings, bus) { succeeds }
  }

  var chosen = Bus(default_requesters), first: Size = 0
  for index, setting in settings {
    for earlier in settings[..index] {
      if earlier.kind() == setting.kind() and earlier != setting {
        fail Unsettled.clash(earlier, setting)
      }
    }

    match setting {
      :requesters(requesters) => chosen = Bus { ..chosen, requesters }
      :latency(latency) => chosen = Bus { ..chosen, latency }
      :burst(burst) => chosen = Bus { ..chosen, burst }
      :first(requester) => first = requester  // The width may still be to come.
    }
  }

  if first >= chosen.requesters { fail Unsettled.no_such_first(first, chosen.requesters) }
  Bus { ..chosen, first }
}
