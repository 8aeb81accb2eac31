// Simulates video players that share one home server.
