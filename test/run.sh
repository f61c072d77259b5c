#!/bin/sh
# Tests the output and exit codes of the built program, $PROGRAM. It runs in an empty folder.
set -eu

# Runs a command, saves what it prints in the files out and err, and checks its exit code.
expect_exit() {
  expected_code=$1
  shift
  code=0
  "$@" > out 2> err || code=$?
  if [ "$code" != "$expected_code" ]; then
    echo "$*: expected exit code $expected_code, but got $code: $(cat err)"
    exit 1
  fi
}

expect_text() {
  grep -qF -- "$2" "$1" || { echo "expected '$2' in $1, but got: $(cat "$1")"; exit 1; }
}

# The second table adds a column. Neither is UTF-8.
printf 'id,name\r\n1,Ren\351e\r\n2,Al\r\n' > monday.csv
printf 'id,name,aid\r\n1,Ren\351e,y\r\n3,Bo,n' > tuesday.csv

expect_exit 0 "$PROGRAM" archive init
expect_exit 0 "$PROGRAM" archive save 2020-03-02 monday.csv

# A table isn't taken while its sender still has it open, whatever it's called.
mkdir inbox
ln -s ../tuesday.csv inbox/link.csv
ln -s "$PWD/inbox/link.csv" latest.csv
ln -s . here
ln tuesday.csv twin.csv
names='tuesday.csv inbox/link.csv latest.csv here/tuesday.csv twin.csv'

exec 3>> tuesday.csv
for name in $names; do
  expect_exit 1 "$PROGRAM" archive save 2020-03-03 "$name"
  expect_text err 'still writing'
  expect_exit 1 "$PROGRAM" archive correct 2020-03-02 "$name" --reason why
  expect_text err 'still writing'
done
exec 3>&-

for name in $names; do
  expect_exit 0 "$PROGRAM" archive save 2020-03-03 "$name"
done
expect_exit 0 "$PROGRAM" archive save 2020-03-03 /dev/stdin < tuesday.csv
cat tuesday.csv | expect_exit 0 "$PROGRAM" archive save 2020-03-03 /dev/stdin
cmp tuesday.csv archive/current.csv
test ! -e archive/nights/2020-03-02.csv

expect_exit 0 "$PROGRAM" archive get 2020-03-02
cmp monday.csv out
expect_exit 0 "$PROGRAM" archive get 2020-03-03 --out copy.csv
cmp tuesday.csv copy.csv

# No link takes the output into the archive, whether or not there's a file at its end.
cp -R archive untouched
ln -s inbox/out.csv census.csv
for target in catalog.json new.csv nights/2020-03-02.csv nights/2020-03-03.csv; do
  for folder in ../archive "$PWD/archive" ../here/archive; do
    ln -sf "$folder/$target" inbox/out.csv
    for name in inbox/out.csv census.csv; do
      expect_exit 1 "$PROGRAM" archive get 2020-03-02 --out "$name"
    done
  done
done
diff -r untouched archive

ln -sf ../new.csv inbox/out.csv
expect_exit 0 "$PROGRAM" archive get 2020-03-02 --out census.csv
cmp monday.csv new.csv
"$PROGRAM" archive get 2020-03-02 --out /dev/stdout | cmp monday.csv -

if "$PROGRAM" archive get 2020-03-02 > /dev/full 2> err; then
  echo "a table that couldn't be written was reported as delivered"
  exit 1
fi

expect_exit 2 "$PROGRAM" archive get 2020-02-30
expect_exit 0 "$PROGRAM" --help
expect_text out usage
