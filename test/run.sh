#!/bin/sh
# Tests the output and exit codes of the built program, $PROGRAM. It runs in an empty folder.
set -eu

# Runs a command, saves what it prints in the files out and err, and checks its exit code.
expect_exit() {
  expected_code=$1
  shift
  code=0
  "$@" > out 2> err || code=$?
  if [ "$code" != "$expected_code" ]; then
    echo "$*: expected exit code $expected_code, but got $code: $(cat err)"
    exit 1
  fi
}

expect_text() {
  grep -qF -- "$2" "$1" || { echo "expected '$2' in $1, but got: $(cat "$1")"; exit 1; }
}

printf 'state,town,place,electorate\nOhio,Dayton,North,100\nUtah,Provo,West,50\n' > map.csv
expect_exit 0 "$PROGRAM" init site map.csv -c Ada -c Bo
expect_text out '2 polling places'
expect_exit 1 "$PROGRAM" init site map.csv -c Ada -c Bo
expect_exit 2 "$PROGRAM" init

printf 'state,town,place,revision,status,Ada,Bo\nOhio,Dayton,North,1,final,80,10\n' > reports.csv
expect_exit 0 "$PROGRAM" import site - < reports.csv
expect_text out '1 applied'
expect_exit 0 "$PROGRAM" show --depth 1 site
expect_text out 'Ada leads by 70, with 50 outstanding. The lead is secure.'
sed 's/80,10/10,80/' reports.csv > conflict.csv
expect_exit 4 "$PROGRAM" import site conflict.csv
expect_exit 0 "$PROGRAM" pending site Ohio
expect_text out 'Ohio/Dayton/North: disputed at revision 1, 70 outstanding'
expect_exit 1 "$PROGRAM" import site missing.csv
expect_text err 'no such file or folder'

# Output that's lost to a full disk is a failed disk, for every command that prints.
to_full_disk() { "$PROGRAM" "$@" > /dev/full; }

for command in 'init other map.csv -c Ada' 'import site reports.csv' 'show site' 'audit site' \
  'pending site' 'show site --turnout 60'; do
  expect_exit 3 to_full_disk $command
  expect_text err 'totals: standard output: the disk is full'
done

# A reader isn't held up by any of the locks that importers take.
with_locks() {
  ohio=site/nation/regions/Ohio
  flock site/journal/0 flock site/nation flock $ohio flock $ohio/regions/Dayton \
    flock $ohio/regions/Dayton/regions/North timeout 60 "$@"
}

for region in '' Ohio Ohio/Dayton Ohio/Dayton/North; do
  expect_exit 0 with_locks "$PROGRAM" show site $region --depth 3
  expect_exit 0 with_locks "$PROGRAM" show site $region --turnout 60
  expect_exit 0 with_locks "$PROGRAM" pending site $region
done
expect_exit 0 with_locks "$PROGRAM" audit site

# A read-only slot stands in for another user's. Root has to give up its right to ignore modes.
as_user() {
  if [ "$(id -u)" = 0 ]; then setpriv --bounding-set -dac_override,-dac_read_search "$@"; else "$@"; fi
}

chmod 555 site/journal/0
sed 's/,1,final/,2,final/' conflict.csv > correction.csv
expect_exit 0 as_user "$PROGRAM" import site correction.csv
expect_text out '1 applied'
test -d site/journal/1
chmod 755 site/journal/0

# One town with 5,000 places, all in one import.
{ echo state,town,place,electorate; seq -f 'A,B,%g,10' 5000; } > wide.csv
{ echo state,town,place,revision,status,Ada,Bo; seq -f 'A,B,%g,1,final,5,4' 5000; } > votes.csv
expect_exit 0 "$PROGRAM" init wide wide.csv -c Ada -c Bo
expect_exit 0 "$PROGRAM" import wide votes.csv
expect_exit 0 "$PROGRAM" show wide
expect_text out 'Ada leads by 5,000, with 0 outstanding.'

# Every outdated place is named, however many there are.
sed 's/,1,final/,0,final/' votes.csv > stale.csv
expect_exit 0 "$PROGRAM" import wide stale.csv
seq -f 'totals: A/B/%g is at revision 1, so revision 0 is outdated' 5000 | cmp - err

# Losing those lines doesn't change the exit code.
head -2 stale.csv | "$PROGRAM" import wide - > out 2> /dev/full
expect_text out '1 outdated'

# Every place is disputed, and all of them tie, so they're listed in the map's order.
sed 's/,5,4$/,4,5/' votes.csv > rivals.csv
expect_exit 4 "$PROGRAM" import wide rivals.csv
expect_exit 0 "$PROGRAM" show wide
expect_text out '5,000 places are disputed.'
expect_exit 0 "$PROGRAM" pending wide
expect_text out 'Nation, version 2: 0 of 5,000 final'
grep '^A/B/' out > listed
seq -f 'A/B/%g: disputed at revision 1, 1 outstanding' 5000 | cmp - listed
expect_exit 0 "$PROGRAM" show wide --turnout 60 --depth 3
expect_text out 'Nobody leads, with 5,000 expected at 60% turnout.'

# Half way through an import, its link is switched to a site that lists Bo first.
{ echo state,town,place,electorate; seq -f 'S,T,P%g,100' 2000; } > town.csv
{ echo state,town,place,revision,status,Ada,Bo; seq -f 'S,T,P%g,1,final,90,10' 2000; } > ada.csv
expect_exit 0 "$PROGRAM" init first town.csv -c Ada -c Bo
expect_exit 0 "$PROGRAM" init second town.csv -c Bo -c Ada
cp -a second untouched
ln -s first link
places=first/nation/regions/S/regions/T/regions
exec 9< $places/P1000
flock 9
"$PROGRAM" import link ada.csv > out 9<&- &
timeout 120 sh -c "until [ -e $places/P999/version-0.json ]; do sleep 0.05; done"
ln -sfn second link
exec 9<&-
wait $!
diff -rq second untouched
expect_exit 0 "$PROGRAM" show first
expect_text out 'Ada leads by 160,000, with 0 outstanding.'

echo '{' > site/nation/page.json
expect_exit 3 "$PROGRAM" audit site

expect_exit 0 "$PROGRAM" --help
expect_text out usage
