#!/bin/sh
# Five coordinators share a bare majority of acceptors on a network that loses many messages. The
# built program, $PROGRAM, has to finish all 200 orders on every seed.
set -eu

# Takes the number of acceptors, how many of them are down, and the loss.
expect_all_finish() {
  {
    printf 'acceptors %s\ncoordinators 5\nloss %s\nitem milk 200\ncourier ana 200\n' "$1" "$3"
    for id in $(seq "$2"); do echo "at 0ms crash acceptor-$id"; done
    for id in $(seq 200); do echo "at 0ms order o$id: 1 milk, courier ana"; done
  } > scenario

  for seed in $(seq 20); do
    "$PROGRAM" run --seed "$seed" scenario > report || {
      echo "$1 acceptors, $3 loss, seed $seed: $(tail -n 1 report)"
      exit 1
    }
  done
}

expect_all_finish 5 2 40%
expect_all_finish 7 3 30%
