# Dovetail Layout Calculator

An HTTP service on Postgres that lays out hand-cut dovetails in whole sixty-fourths of an inch.
