#!/bin/sh
# Tests the output and exit codes of the built program, $PROGRAM. It runs in an empty folder.
set -eu

# Runs a command, saves what it prints in the files out and err, and checks its exit code.
expect_exit() {
  expected_code=$1
  shift
  code=0
  "$@" > out 2> err || code=$?
  if [ "$code" != "$expected_code" ]; then
    echo "$*: expected exit code $expected_code, but got $code: $(cat err)"
    exit 1
  fi
}

expect_text() {
  grep -qF -- "$2" "$1" || { echo "expected '$2' in $1, but got: $(cat "$1")"; exit 1; }
}

printf 'one\033PAGE\033ENDtwo\033IMG\0\0\0\4\033END\033PAGE\033PAGE\033ENDthr' > capture
cat > expected <<'END'
file           offset  bytes  pages
job-0001.prn        0     12      1
job-0002.prn       12     29      2
remainder.prn      41      3      0
END
expect_exit 0 "$PROGRAM" capture jobs
diff expected out
cat jobs/* | cmp - capture
expect_exit 0 "$PROGRAM" --list capture
diff expected out

# An empty folder may be used, and a private capture gives private files.
mkdir private
chmod 600 capture
expect_exit 0 "$PROGRAM" capture private
ls -l private/job-0001.prn > listing
expect_text listing '-rw-------'

# So it does with a reprint, whose file has to be new.
expect_exit 0 "$PROGRAM" --reprint 2:2,1 capture again
printf '\033PAGE\033ENDone\033PAGE\033END' | cmp - again
ls -l again > listing
expect_text listing '-rw-------'
: > empty
ln -s nowhere link
for taken in again empty link jobs jobs/ /dev/null; do
  expect_exit 2 "$PROGRAM" --reprint 1 capture "$taken"
  expect_text err 'it already exists'
done
test ! -s empty
test ! -e nowhere

# With --replace it may be a regular file, which passes on neither its bytes nor its permissions.
chmod 444 again
ln again earlier
expect_exit 0 "$PROGRAM" --reprint 1 --replace capture again
printf 'one\033PAGE\033END' | cmp - again
printf '\033PAGE\033ENDone\033PAGE\033END' | cmp - earlier
ls -l again > listing
expect_text listing '-rw-------'

cp capture public
chmod 644 public
(umask 027; expect_exit 0 "$PROGRAM" --replace --reprint 1 public again)
ls -l again > listing
expect_text listing '-rw-r-----'

mkfifo printer
ln -s empty link-to-file
ln capture twin
for taken in link link-to-file jobs jobs/ empty/ printer /dev/null capture ./capture twin; do
  expect_exit 2 "$PROGRAM" --reprint 1 --replace capture "$taken"
  expect_text err "$taken"
done
test -L link
test -L link-to-file
test -p printer
test ! -s empty
test ! -e nowhere
cmp capture public

# Nothing is saved among an unfinished run's files, even by a plain name from inside them.
mkdir -p .partial-tree-of-killed/.partial-tree-7
(
  cd .partial-tree-of-killed/.partial-tree-7
  expect_exit 2 "$PROGRAM" ../../capture kept
  expect_text err unfinished
  expect_exit 2 "$PROGRAM" --reprint 1 ../../capture kept
  expect_text err unfinished
  test ! -e kept
)

expect_exit 2 "$PROGRAM" --reprint '' capture unmade
expect_text err 'the pick "" is empty'
test ! -e unmade

printf 'ab\033IMG\0\0\1\0abc' > damaged
expect_exit 1 "$PROGRAM" damaged salvaged
expect_text err 'at offset 2 declares 256 bytes'
cmp salvaged/remainder.prn damaged

# A capture that's open can be split even if it no longer has a name.
if [ -d /proc/self/fd ]; then
  cp capture deleted
  { rm deleted; expect_exit 0 "$PROGRAM" /dev/stdin from-deleted; } < deleted
  diff expected out
fi

# A pipe has no size, and mustn't be taken for an empty capture.
mkfifo pipe
expect_exit 2 "$PROGRAM" pipe from-pipe
expect_text err "it's a pipe"
test ! -e from-pipe
expect_exit 2 "$PROGRAM" --list pipe
expect_exit 2 "$PROGRAM" --reprint 1 pipe from-pipe

# Nor must a file that holds more than its size says. Linux gives this one a size of 0.
if [ -r /proc/version ]; then
  expect_exit 2 "$PROGRAM" /proc/version from-unsized
  test ! -e from-unsized
  expect_exit 2 "$PROGRAM" --list /proc/version
fi

expect_exit 0 "$PROGRAM" --help
expect_text out usage
expect_text out --replace
