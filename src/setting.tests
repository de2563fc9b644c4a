expect settle([]) == Bus(4)

expect settle([:first(5), :burst(:unlimited), :requesters(6), :first(5), :latency(2)])
  == Bus { requesters: 6, latency: 2, burst: :unlimited, first: 5 }

expect settle([:latency(0), :first(1), :latency(1)]) fails :clash(:latency(0), :latency(1))
expect settle([:first(4)]) fails :no_such_first(4, 4)
expect settle([:first(2), :requesters(2)]) fails :no_such_first(2, 2)
