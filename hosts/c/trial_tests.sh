#!/bin/sh
# Checks that each scenario tells its story. The argument is the built trial program.
set -e

trial=$1
report=$("$trial")

# Takes a scenario, a quantity, and a condition on that row of the report.
expect() {
  echo "$report" | awk -v scenario="$1" -v quantity="$2" '
    { error = $3; alarm = $4; wrong_vote = $5; missed = $6; voting_at = $7; frozen_at = $8 }
    $1 == scenario && $2 == quantity && ('"$3"') { found = 1 }
    END { exit !found }' || {
    printf '%s\n%s\n' "$report" "expected, for $1 $2: $3" >&2
    exit 1
  }
}

for quantity in airspeed altitude climb; do
  expect healthy $quantity 'error < 1 && alarm == 0 && wrong_vote == 0'
done

expect one-probe-iced airspeed 'error > 100 && alarm > 150 && wrong_vote == 0'
expect one-probe-iced altitude 'error < 1 && alarm == 0'
expect all-probes-iced airspeed 'error > 50 && alarm == 0 && missed > 140'
expect shared-leak altitude 'alarm > 180 && wrong_vote > 180'
expect kinked-tube altitude 'alarm > 100 && wrong_vote == 0'

# Noise alone raises no alarm, and an altimeter's own fault reaches no other quantity.
quiet='voting_at == "never" && frozen_at == "never" && wrong_vote == 0'
expect noisy-healthy altitude "error > 1 && error < 5 && $quiet"
for scenario in noisy-healthy altimeter-drifts altimeter-sticks; do
  expect $scenario airspeed "error < 1 && $quiet"
  expect $scenario climb "error < 1 && $quiet"
done

# From 30 s, 5 Pa a second takes about 95 s to make 60 m.
expect altimeter-drifts altitude 'voting_at > 120 && voting_at < 135 && frozen_at == "never"'

# It sticks at 10 s, but agrees with the others until the climb has gained 60 m, at 40 s.
expect altimeter-sticks altitude 'frozen_at == 12 && voting_at > 41 && voting_at < 43'
[ "$("$trial" altimeter-sticks | grep '^15,.*[^,]$' | cut -d, -f2,3,6)" = altitude,left,stuck:1 ]

# The monitor misses the three frozen probes, which agree, but each reading names its own ice.
readings=$("$trial" all-probes-iced)
frozen=$(echo "$readings" | grep '^200,airspeed,')
[ "$(echo "$frozen" | cut -d, -f4 | uniq | wc -l)" -eq 1 ]
[ "$(echo "$frozen" | cut -d, -f6)" = 'ice:0:0 ice:0:1
ice:1:0 ice:1:1
ice:2:0 ice:2:1' ]

# By the end, the heaters have cleared it all.
[ "$(echo "$readings" | grep -c '^300,.*,$')" -eq 9 ]

status=0
"$trial" no-such-scenario 2>/dev/null || status=$?
[ $status -eq 2 ]

# Readings that couldn't be written mustn't look like a success.
for scenario in '' healthy; do
  status=0
  "$trial" $scenario >&- 2>/dev/null || status=$?
  [ $status -eq 1 ]
done
