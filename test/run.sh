#!/bin/sh
# Tests the output and exit codes of the built program, $PROGRAM. Each check has a folder of its own,
# which holds only the file "capture", with mode 644.
set -eu
umask 022

# Runs a command, saves what it prints in the files out and err, and checks its exit code.
expect_exit() {
  expected_code=$1
  shift
  code=0
  "$@" > out 2> err || code=$?
  if [ "$code" != "$expected_code" ]; then
    echo "$*: expected exit code $expected_code, but got $code: $(cat err)"
    exit 1
  fi
}

expect_text() {
  grep -qF -- "$2" "$1" || { echo "expected '$2' in $1, but got: $(cat "$1")"; exit 1; }
}

expect_mode() {
  ls -l "$1" > listing
  expect_text listing "$2"
}

print_capture() {
  printf 'one\033PAGE\033ENDtwo\033IMG\0\0\0\4\033END\033PAGE\033PAGE\033ENDthr'
}

expect_table_of_capture() {
  diff - out <<'END'
file           offset  bytes  pages
job-0001.prn        0     12      1
job-0002.prn       12     29      2
remainder.prn      41      3      0
END
}

# Makes one of each thing that can have FILE's name.
take_names() {
  echo old > file
  : > empty
  mkdir folder
  echo old > folder/file
  ln -s nowhere link
  ln -s empty link-to-file
  mkfifo printer
  ln capture twin
}

expect_names_untouched() {
  echo old | cmp - file
  test ! -s empty
  echo old | cmp - folder/file
  test -L link
  test ! -e nowhere
  test -L link-to-file
  test -p printer
  print_capture | cmp - capture
}

a_capture_is_split_and_listed() {
  expect_exit 0 "$PROGRAM" capture jobs
  expect_table_of_capture
  cat jobs/* | cmp - capture
  expect_exit 0 "$PROGRAM" --list capture
  expect_table_of_capture
}

a_private_capture_gives_private_files_in_an_empty_folder() {
  chmod 600 capture
  mkdir jobs
  expect_exit 0 "$PROGRAM" capture jobs
  expect_mode jobs/job-0001.prn '-rw-------'
}

a_private_capture_gives_a_private_reprint() {
  chmod 600 capture
  expect_exit 0 "$PROGRAM" --reprint 2:2,1 capture again
  printf '\033PAGE\033ENDone\033PAGE\033END' | cmp - again
  expect_mode again '-rw-------'
}

a_reprint_needs_a_free_name() {
  take_names
  for taken in file empty link folder folder/ /dev/null; do
    expect_exit 2 "$PROGRAM" --reprint 1 capture "$taken"
    expect_text err 'it already exists'
  done
  expect_names_untouched
}

a_replaced_file_passes_on_neither_its_bytes_nor_its_permissions() {
  chmod 600 capture
  echo 'an old file that is longer than the reprint' > old
  cp old again
  chmod 444 again
  ln again twin
  expect_exit 0 "$PROGRAM" --reprint 1 --replace capture again
  printf 'one\033PAGE\033END' | cmp - again
  cmp old twin
  expect_mode again '-rw-------'
}

a_replacement_obeys_the_umask() {
  echo old > again
  chmod 600 again
  umask 027
  expect_exit 0 "$PROGRAM" --replace --reprint 1 capture again
  expect_mode again '-rw-r-----'
}

only_a_regular_file_is_replaced_and_never_the_capture() {
  take_names
  for taken in link link-to-file folder folder/ empty/ printer /dev/null capture ./capture twin; do
    expect_exit 2 "$PROGRAM" --reprint 1 --replace capture "$taken"
    expect_text err "$taken"
  done
  expect_names_untouched
}

nothing_is_saved_from_inside_an_unfinished_run() {
  mkdir -p .partial-tree-of-killed/.partial-tree-7
  cd .partial-tree-of-killed/.partial-tree-7
  expect_exit 2 "$PROGRAM" ../../capture kept
  expect_text err unfinished
  expect_exit 2 "$PROGRAM" --reprint 1 ../../capture kept
  expect_text err unfinished
  test ! -e kept
}

an_empty_pick_is_refused() {
  expect_exit 2 "$PROGRAM" --reprint '' capture again
  expect_text err 'the pick "" is empty'
  test ! -e again
}

a_damaged_capture_is_reported_and_split() {
  printf 'ab\033IMG\0\0\1\0abc' > damaged
  expect_exit 1 "$PROGRAM" damaged jobs
  expect_text err 'at offset 2 declares 256 bytes'
  cmp jobs/remainder.prn damaged
}

an_open_capture_needs_no_name() {
  [ -d /proc/self/fd ] || return 0
  { rm capture; expect_exit 0 "$PROGRAM" /dev/stdin jobs; } < capture
  expect_table_of_capture
}

# A pipe has no size, and mustn't be taken for an empty capture.
a_pipe_is_refused() {
  mkfifo pipe
  expect_exit 2 "$PROGRAM" pipe jobs
  expect_text err "it's a pipe"
  test ! -e jobs
  expect_exit 2 "$PROGRAM" --list pipe
  expect_exit 2 "$PROGRAM" --reprint 1 pipe again
}

# Linux gives this one a size of 0.
a_file_that_holds_more_than_its_size_is_refused() {
  [ -r /proc/version ] || return 0
  expect_exit 2 "$PROGRAM" /proc/version jobs
  test ! -e jobs
  expect_exit 2 "$PROGRAM" --list /proc/version
}

help_is_printed() {
  expect_exit 0 "$PROGRAM" --help
  expect_text out usage
  expect_text out --replace
}

# The name is printed first, so the last one shows which check failed.
check() {
  echo "$1"
  mkdir "$1"
  (cd "$1"; print_capture > capture; "$1")
}

check a_capture_is_split_and_listed
check a_private_capture_gives_private_files_in_an_empty_folder
check a_private_capture_gives_a_private_reprint
check a_reprint_needs_a_free_name
check a_replaced_file_passes_on_neither_its_bytes_nor_its_permissions
check a_replacement_obeys_the_umask
check only_a_regular_file_is_replaced_and_never_the_capture
check nothing_is_saved_from_inside_an_unfinished_run
check an_empty_pick_is_refused
check a_damaged_capture_is_reported_and_split
check an_open_capture_needs_no_name
check a_pipe_is_refused
check a_file_that_holds_more_than_its_size_is_refused
check help_is_printed
