#!/bin/sh
# Tries the built program, $PROGRAM, on what a simulated machine can't show. It runs in an empty folder.
set -eu

# Converts a file into the folder `job`, and checks the exit code and the message.
expect() {
  expected_code=$1 message=$2
  shift 2
  code=0
  "$PROGRAM" --rules rules.json --job job "$@" 2> err || code=$?
  if [ "$code" != "$expected_code" ] || ! grep -qF -- "$message" err; then
    echo "$*: expected $expected_code and '$message', but got $code: $(cat err)"
    exit 1
  fi
}

echo '{"header": false, "columns": [{"name": "id", "type": "integer"}]}' > rules.json
printf '1\nx\n3\n' > in.csv
touch -d '2026-01-01 00:00:00.5' in.csv
expect 3 'add --continue-after 2' in.csv --pause-after 1

# A change of less than a second counts.
touch -d '2026-01-01 00:00:00.6' in.csv
expect 4 'modification time changed' in.csv --continue-after 2
touch -d '2026-01-01 00:00:00.5' in.csv

# So do other contents, with the same size and time.
printf '7\n8\n9\n' > other.csv
touch -r in.csv other.csv
expect 4 "the input's contents changed" other.csv --continue-after 2

# The lock is an ordinary flock on the folder.
exec 9< job
flock 9
expect 5 'another run' in.csv --continue-after 2
exec 9<&-

expect 0 '3 rows, 2 records, 1 reject' in.csv --continue-after 2
printf '{"id":1}\n{"id":3}\n' | cmp - job/records.jsonl

# The warning about a cut export comes before the last line, and needs nobody to read it.
rm -r job
printf '1\n12' > cut.csv
expect 0 'warning' cut.csv
printf 'convert-rows: %s\n' 'warning: the input has no final line ending, so it may have been cut short' \
  'finished: 2 rows, 2 records, 0 rejects' | cmp - err
"$PROGRAM" cut.csv --rules rules.json --job job 2> /dev/full

# A pipe can't be resumed, and is refused without waiting for a writer.
mkfifo pipe
expect 1 'pipe' pipe

# A file in /proc has rows, though its size is 0. It mustn't pass for an empty input.
rm -r job
expect 1 'more bytes than its size says' /proc/version

# An unclosed quote makes one reject of all that follows it, however much that is.
rm -rf job
{ printf '1\n"'; yes 2 | head -c 100000000; } > in.csv
expect 3 '2 rows, 1 record, 1 reject' in.csv
{
  printf 'row,line,reason,text\n2,2,"a quote that is never closed","""'
  yes 2 | head -c 100000000
  printf '"\n'
} | cmp - job/rejects.csv

# By default there's a checkpoint at each 64M of input. A limit on a file's size, in blocks of 512
# bytes, stops this job at 150M of records, which is about 140M of input.
rm -r job
echo '{"header": false, "columns": [{"name": "a", "type": "text"}]}' > rules.json
yes "$(printf '%0127d' 0)" | head -c 200000000 > in.csv
if (ulimit -c 0; ulimit -f 307200; "$PROGRAM" in.csv --rules rules.json --job job) 2> err; then
  echo "the limit didn't stop the job"
  exit 1
fi
grep -q '"offset": 134217728,' job/checkpoint.json
digest=$({ head -c 65536 in.csv; tail -c 65536 in.csv; } | sha256sum | cut -d ' ' -f 1)
grep -q "\"ends_digest\": \"$digest\"" job/checkpoint.json
expect 0 '1,562,500 rows, 1,562,500 records' in.csv

# Rules with 50,000 columns are read in well under a second. In quadratic time, it takes minutes.
rm -r job
columns=$(seq -s , -f '{"name": "c%g", "type": "integer"}' 50000)
echo "{\"header\": false, \"trim\": true, \"columns\": [$columns]}" > rules.json
seq -s ', ' 50000 > in.csv
timeout 30 "$PROGRAM" in.csv --rules rules.json --job job
expect 0 '1 row, 1 record' in.csv

# Converts one row, and checks the JSON that names its input.
expect_source() {
  rm -r job
  expect 0 '1 row, 1 record, 0 rejects' "$1"
  printf '{"id":1,"ID":%s}\n' "$2" | cmp - job/records.jsonl
}

expect_name() {
  echo 1 > "$1"
  expect_source "$1" "$2"
}

column='{"name": "id", "type": "integer"}'
echo "{\"source_field\": \"ID\", \"header\": false, \"trim\": true, \"columns\": [$column]}" > rules.json
expect_name 'Zoë "Q1".csv' '"Zoë \"Q1\".csv"'
expect_name ' a\b ' '" a\\b "'
expect_name "$(printf 'a\nb\001')" '"a\nb\u0001"'

# A byte that isn't UTF-8 becomes U+FFFD. A Path escapes that byte as U+10FEFF, which a name may have too.
expect_name "$(printf 'a\377')" "$(printf '"a\357\277\275"')"
expect_name "$(printf 'a\364\217\273\277')" "$(printf '"a\364\217\273\277"')"

# The name is a link's own.
echo 1 > in.csv
mkdir exports
ln -s ../in.csv exports/latest.csv
expect_source "$PWD/exports//./latest.csv" '"latest.csv"'
expect 1 "isn't a folder" in.csv/.

# The input may be a link in the job's folder that leads out of it.
rm -r job
cp -r "$(dirname "$0")/../example" .
cp example/rules.json .
mkdir job
ln -s ../example/orders.csv job/orders.csv
expect 0 '3 rows, 2 records, 1 reject' job/orders.csv
