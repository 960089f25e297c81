# Shifts on the Nest

A silent partnership card game for two ospreys, played over TCP with a plain line-by-line client.
