#!/bin/sh
# Tries the built program, $PROGRAM, on what a simulated machine can't show. Each check starts in an empty
# folder of its own, and is listed at the end.
set -eu
example=$(cd "$(dirname "$0")/../example" && pwd)

# Converts a file into the folder `job`, and checks the exit code and the message.
expect() {
  expected_code=$1 message=$2
  shift 2
  code=0
  "$PROGRAM" --rules rules.json --job job "$@" 2> err || code=$?
  if [ "$code" != "$expected_code" ] || ! grep -qF -- "$message" err; then
    echo "$*: expected $expected_code and '$message', but got $code: $(cat err)"
    exit 1
  fi
}

# Writes rules with no header, these columns, and any other settings, each followed by a comma.
set_rules() {
  echo "{\"header\": false, ${2-} \"columns\": [$1]}" > rules.json
}

id_column='{"name": "id", "type": "integer"}'

begin_paused_job() {
  set_rules "$id_column"
  printf '1\nx\n3\n' > in.csv
  touch -d '2026-01-01 00:00:00.5' in.csv
  expect 3 'add --continue-after 2' in.csv --pause-after 1
}

expect_paused_job_finishes() {
  expect 0 '3 rows, 2 records, 1 reject' in.csv --continue-after 2
  printf '{"id":1}\n{"id":3}\n' | cmp - job/records.jsonl
}

# Converts the one row of $1 in a new job, and checks that its record names the input by the JSON in $2.
expect_source() {
  set_rules "$id_column" '"source_field": "ID", "trim": true,'
  expect 0 '1 row, 1 record, 0 rejects' "$1"
  printf '{"id":1,"ID":%s}\n' "$2" | cmp - job/records.jsonl
  rm -r job
}

expect_name() {
  echo 1 > "$1"
  expect_source "$1" "$2"
}

the_readmes_example_runs() {
  cp "$example/orders.csv" "$example/rules.json" .
  expect 0 '3 rows, 2 records, 1 reject' orders.csv
  rm -r job
  expect 3 'add --continue-after 2' orders.csv --pause-after 1
  expect 0 '3 rows, 2 records, 1 reject' orders.csv --pause-after 1 --continue-after 2
}

a_change_of_less_than_a_second_is_refused() {
  begin_paused_job
  touch -d '2026-01-01 00:00:00.6' in.csv
  expect 4 'modification time changed' in.csv --continue-after 2
  touch -d '2026-01-01 00:00:00.5' in.csv
  expect_paused_job_finishes
}

other_contents_of_the_same_size_and_time_are_refused() {
  begin_paused_job
  printf '7\n8\n9\n' > other.csv
  touch -r in.csv other.csv
  expect 4 "the input's contents changed" other.csv --continue-after 2
  expect_paused_job_finishes
}

the_lock_is_an_ordinary_flock_on_the_folder() {
  begin_paused_job
  exec 9< job
  flock 9
  expect 5 'another run' in.csv --continue-after 2
  exec 9<&-
  expect_paused_job_finishes
}

the_warning_of_a_cut_export_comes_first_and_needs_no_reader() {
  set_rules "$id_column"
  printf '1\n12' > in.csv
  expect 0 'warning' in.csv
  printf 'convert-rows: %s\n' 'warning: the input has no final line ending, so it may have been cut short' \
    'finished: 2 rows, 2 records, 0 rejects' | cmp - err
  "$PROGRAM" in.csv --rules rules.json --job job 2> /dev/full
}

a_pipe_is_refused_without_waiting_for_a_writer() {
  set_rules "$id_column"
  mkfifo pipe
  expect 1 'pipe' pipe
}

# It has rows, though its size is 0.
a_file_in_proc_does_not_pass_for_an_empty_input() {
  set_rules "$id_column"
  expect 1 'more bytes than its size says' /proc/version
}

a_path_that_goes_through_a_file_is_refused() {
  set_rules "$id_column" '"source_field": "ID",'
  echo 1 > in.csv
  expect 1 "isn't a folder" in.csv/.
}

an_unclosed_quote_makes_one_reject_of_100_mb() {
  set_rules "$id_column"
  { printf '1\n"'; yes 2 | head -c 100000000; } > in.csv
  expect 3 '2 rows, 1 record, 1 reject' in.csv
  {
    printf 'row,line,reason,text\n2,2,"a quote that is never closed","""'
    yes 2 | head -c 100000000
    printf '"\n'
  } | cmp - job/rejects.csv
}

by_default_there_is_a_checkpoint_at_each_64m() {
  set_rules '{"name": "a", "type": "text"}'
  yes "$(printf '%0127d' 0)" | head -c 200000000 > in.csv

  # A limit on a file's size, in blocks of 512 bytes, stops the job at 150M of records, which is about 140M
  # of input.
  if (ulimit -c 0; ulimit -f 307200; "$PROGRAM" in.csv --rules rules.json --job job) 2> err; then
    echo "the limit didn't stop the job"
    exit 1
  fi
  grep -q '"offset": 134217728,' job/checkpoint.json
  expect 0 '1,562,500 rows, 1,562,500 records' in.csv
}

the_digest_is_the_sha256_of_the_inputs_ends() {
  set_rules "$id_column"
  seq 100000 > in.csv
  expect 0 '100,000 rows' in.csv
  digest=$({ head -c 65536 in.csv; tail -c 65536 in.csv; } | sha256sum | cut -d ' ' -f 1)
  grep -q "\"ends_digest\": \"$digest\"" job/checkpoint.json
}

# They're read in well under a second. In quadratic time, it takes minutes.
rules_may_have_50000_columns() {
  set_rules "$(seq -s , -f '{"name": "c%g", "type": "integer"}' 50000)" '"trim": true,'
  seq -s ', ' 50000 > in.csv
  timeout 30 "$PROGRAM" in.csv --rules rules.json --job job
  expect 0 '1 row, 1 record' in.csv
}

the_source_name_may_have_any_bytes() {
  expect_name 'Zoë "Q1".csv' '"Zoë \"Q1\".csv"'
  expect_name ' a\b ' '" a\\b "'
  expect_name "$(printf 'a\nb\001')" '"a\nb\u0001"'

  # A byte that isn't UTF-8 becomes U+FFFD. A Path escapes that byte as U+10FEFF, which a name may have too.
  expect_name "$(printf 'a\377')" "$(printf '"a\357\277\275"')"
  expect_name "$(printf 'a\364\217\273\277')" "$(printf '"a\364\217\273\277"')"
}

the_source_name_is_a_links_own() {
  echo 1 > in.csv
  mkdir exports
  ln -s ../in.csv exports/latest.csv
  expect_source "$PWD/exports//./latest.csv" '"latest.csv"'
}

check() {
  echo "$1"
  mkdir "$1"
  (cd "$1"; "$1")
  rm -r "$1"
}

check the_readmes_example_runs
check a_change_of_less_than_a_second_is_refused
check other_contents_of_the_same_size_and_time_are_refused
check the_lock_is_an_ordinary_flock_on_the_folder
check the_warning_of_a_cut_export_comes_first_and_needs_no_reader
check a_pipe_is_refused_without_waiting_for_a_writer
check a_file_in_proc_does_not_pass_for_an_empty_input
check a_path_that_goes_through_a_file_is_refused
check an_unclosed_quote_makes_one_reject_of_100_mb
check by_default_there_is_a_checkpoint_at_each_64m
check the_digest_is_the_sha256_of_the_inputs_ends
check rules_may_have_50000_columns
check the_source_name_may_have_any_bytes
check the_source_name_is_a_links_own
