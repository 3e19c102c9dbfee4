#!/bin/bash
# A batch job that has brief trouble for about 25 seconds.
set -eu

sleep 600 &
worker=$!
trap 'kill -CONT $worker; kill $worker' EXIT

for length in 0.3 1.5 0.8 2.4 1.2; do
  sleep 1.1

  # A descriptor spike.
  (for _ in $(seq 300); do exec {fd}< /dev/null; done; exec sleep "$length")

  # A stopped worker.
  kill -STOP $worker
  sleep 2.2
  kill -CONT $worker
done

sleep 1
