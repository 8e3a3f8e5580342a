#!/bin/sh
# Runs the built program on a company whose true state is known, and on a worst case for chains.
# LAPTOPS, a multiple of 100, sets the size.
set -eu
laptops=${LAPTOPS:-10000}

# For 20 days, laptops use a different dock each day, and all have the same VPN adapter. One scan in
# five reports serials. Of every hundred laptops, one is stolen and has its name reused by an
# unregistered one, one moves, and one is retired but kept.
awk -v laptops="$laptops" '
  function mac(maker, n) { return sprintf("%s:%02x:%02x:%02x", maker, n / 65536, n / 256 % 256, n % 256) }
  BEGIN {
    print "tag,serial,mac,hostname,site,status" > "register.csv"
    print "time,site,serial,mac,hostname" > "scans.csv"
    for (n = 0; n < laptops; n++) {
      status = n % 100 == 2 ? "retired" : "active"
      printf "T%d,SN%d,%s;00:05:9a:3c:7a:00,lt-%d,site%d,%s\n", n, n, mac("3c:22:fb", n), n, n % 7, status > "register.csv"
    }
    for (day = 1; day <= 20; day++) for (n = 0; n < laptops; n++) {
      owner = n % 100 == 0 ? laptops + n : n
      site = (n % 100 == 1 && day > 10 ? n + 1 : n) % 7
      serial = day % 5 == 1 ? "SN" owner : ""
      macs = mac("3c:22:fb", owner) ";" mac("80:6d:97", (n + 7 * day) % laptops) ";00:05:9a:3c:7a:00"
      printf "2027-01-%02d 09:00,site%d,%s,%s,lt-%d\n", day, site, serial, macs, n > "scans.csv"
    }
  }'

expect_summary() {
  code=0
  summary=$1
  shift
  "$PROGRAM" "$@" > out || code=$?
  [ "$code" = 1 ] || { echo "$*: expected exit code 1, but got $code"; exit 1; }
  grep -qxF "$summary" out || { echo "$*: expected '$summary', but got: $(head -20 out)"; exit 1; }
}

each=$((laptops / 100))
expect_summary "$each missing, $each unregistered, $each relocated, \
$each retired in use, 0 unconfirmed, 0 not checked, $((laptops - 3 * each)) in order" \
  register.csv scans.csv

# The docks are registered too, with no site, and by serial alone. A scan before the period gives
# their addresses, and the report is the same as when the register lists them.
awk -F, -v laptops="$laptops" '
  { print $0 "," (NR == 1 ? "kind" : "laptop") > "listed.csv" }
  { print $0 "," (NR == 1 ? "kind" : "laptop") > "unlisted.csv" }
  END {
    print "time,site,serial,mac" > "docks.csv"
    for (n = 0; n < laptops; n++) {
      printf "D%d,DS%d,806d97%06x,,,active,dock\n", n, n, n > "listed.csv"
      printf "D%d,DS%d,,,,active,dock\n", n, n > "unlisted.csv"
      printf "2026-12-01,site0,DS%d,806d97%06x\n", n, n > "docks.csv"
    }
  }' register.csv
for register in listed unlisted; do
  expect_summary "$each missing, $each unregistered, $each relocated, \
$each retired in use, 0 unconfirmed, 0 not checked, $((2 * laptops - 3 * each)) in order" \
    $register.csv scans.csv docks.csv --from 2027-01-01
  mv out $register.txt
done
cmp listed.txt unlisted.txt

# Every laptop at one site was replaced by one that took its name. The other sites only have
# check-ins, each from a stranger.
awk -v laptops="$laptops" 'BEGIN {
  print "tag,MAC,hostname,site,status" > "replaced.csv"
  print "time,site,Wi-Fi MAC,hostname" > "names.csv"
  print "time,site,serial,mac" > "check-ins.csv"
  for (n = 0; n < laptops; n++) {
    printf "T%d,3c22fb%06x,lt-%d,site%d,active\n", n, n, n, n % 2 * (1 + n % 7) > "replaced.csv"
    if (n % 2 == 0) for (day = 1; day <= 20; day++) {
      printf "2027-01-%02dT09:00+01:00,site0,806d97%06x,lt-%d\n", day, n, n > "names.csv"
    }
  }
  for (n = 1; n <= 7; n++) printf "2027-01-21,site%d,SN%d,906d97%06x\n", n, n, n > "check-ins.csv"
}'
expect_summary "0 missing, 7 unregistered, 0 relocated, 0 retired in use, \
$((laptops / 2)) unconfirmed, $((laptops / 2)) not checked, 0 in order" \
  replaced.csv names.csv --check-ins check-ins.csv

# Each sighting shares an address with the next, and the two ends have different serials.
awk -v links=$((laptops * 10)) 'BEGIN {
  print "time,site,serial,mac"
  for (n = 1; n <= links; n++) {
    printf "2027-01-04,Leeds,%s,%012x;%012x\n", n == 1 ? "S1" : n == links ? "S2" : "", n, n + 1
  }
}' > chain.csv
echo tag,serial,site,status > empty.csv
expect_summary \
  "0 missing, 2 unregistered, 0 relocated, 0 retired in use, 0 unconfirmed, 0 not checked, 0 in order" \
  empty.csv chain.csv

# Thousands of decisions, of every kind. Half the stolen laptops are away, and a ruling on the VPN
# adapter changes nothing. Each phone is private, and one in ten is at a site that allows none.
awk -v laptops="$laptops" 'BEGIN {
  print "decision,tag,serial,mac,hostname,site,until" > "decisions.csv"
  print "time,site,mac,hostname" > "phones.csv"
  print "shared,,,00:05:9a:3c:7a:00,,," > "decisions.csv"
  for (n = 0; n < laptops; n++) {
    until = n % 200 == 0 ? "2027-01-19" : ""
    if (n % 100 == 0) printf "away,T%d,,,,,%s\nguest,,SN%d,,,,\n", n, until, laptops + n > "decisions.csv"
    if (n % 100 == 1) printf "lent,T%d,,,,site%d,\n", n, (n + 1) % 7 > "decisions.csv"
    if (n % 100 == 2) printf "kept,T%d,,,,,\n", n > "decisions.csv"
    if (n % 10 == 3) printf "guest,,,,visitor-%d-*,,\n", n > "decisions.csv"
    if (n % 10 == 4) printf "guest,,,private,,lobby,\n" > "decisions.csv"
    if (n % 10 == 5) printf "guest,,,private,,annex%d,\n", n > "decisions.csv"
    site = n % 10 == 0 || n % 10 == 3 ? "roof" : "lobby"
    for (k = 0; k < 5; k++) {
      printf "2027-01-20,%s,da%02x00%06x,visitor-%d-%d\n", site, k, n, n, k > "phones.csv"
    }
  }
}'
expect_summary "$((each - each / 2)) missing, $((laptops / 2)) unregistered, 0 relocated, 0 retired in use, \
0 unconfirmed, 0 not checked, $((laptops - 3 * each)) in order, \
$((each / 2 + 3 * each + laptops * 9 / 2)) set aside" \
  register.csv scans.csv phones.csv --decisions decisions.csv

# The sites' reports share out the whole one. Only a relocated laptop is in two of them.
for site in 0 1 2 3 4 5 6; do
  code=0
  "$PROGRAM" register.csv scans.csv --site "SITE$site" > "site$site" || code=$?
  [ "$code" = 1 ] || { echo "site$site: expected exit code 1, but got $code"; exit 1; }
done
totals=$(awk '/ in order$/ { for (n = 1; n <= 7; n++) { split($0, counts, ", "); sum[n] += counts[n] } }
  END { print sum[1], sum[2], sum[3], sum[4], sum[5], sum[6], sum[7] }' site[0-6])
[ "$totals" = "$each $each $((2 * each)) $each 0 0 $((laptops - 3 * each))" ] ||
  { echo "the sites' counts add up to $totals"; exit 1; }
