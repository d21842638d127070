# Relay With a Steady Pulse

A relay that carries messages between paired callers, in equal cells on a fixed schedule.
