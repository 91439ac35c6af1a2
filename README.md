# Voltage Verification Log

An HTTP service on Postgres that logs absence-of-voltage readings, and the proving tests around them.
