#!/bin/sh
# Tests the output and exit codes of the built program, $PROGRAM. It runs in an empty folder.
set -eu

# Runs a command, saves what it prints in the files out and err, and checks its exit code.
expect_exit() {
  expected_code=$1
  shift
  code=0
  "$@" > out 2> err || code=$?
  if [ "$code" != "$expected_code" ]; then
    echo "$*: expected exit code $expected_code, but got $code: $(cat err)"
    exit 1
  fi
}

expect_text() {
  grep -qF -- "$2" "$1" || { echo "expected '$2' in $1, but got: $(cat "$1")"; exit 1; }
}

cat > box.txt <<END
scale 96 teeth 96 mm
ring 96
wheel 56 holes 20 12.5
END

expect_exit 0 "$PROGRAM" box.txt 12 looped 25% red blue -o flower.svg
expect_text out 'Set wheel 56 so that hole 2 points at tooth 4'
expect_text flower.svg 'Set wheel 56 so that hole 2 points at tooth 4'

cp box.txt original.txt
ln -s box.txt link.svg
ln box.txt hard.svg
for names in 'box.txt link.svg' 'link.svg box.txt' 'box.txt hard.svg'; do
  set -- $names
  expect_exit 2 "$PROGRAM" "$1" 12 -o "$2"
  expect_text err 'would overwrite your list of gears'
  cmp box.txt original.txt
done

# A list that's piped in is safe too, by any of its names.
for name in box.txt link.svg hard.svg; do
  cat original.txt | expect_exit 2 "$PROGRAM" /dev/stdin 12 -o "$name"
  expect_text err "--out would overwrite $name, which isn't a sheet"
  [ ! -s out ]
  cmp box.txt original.txt
done

# A link to a sheet or to nothing yet is followed, and stays a link.
"$PROGRAM" box.txt 12 -o - > expected.svg
for target in flower.svg new.svg; do
  ln -sf "$target" latest.svg
  expect_exit 0 "$PROGRAM" box.txt 12 -o latest.svg
  [ -L latest.svg ]
  cmp "$target" expected.svg
done

# Pipes, devices and the output streams are written without being read.
mkfifo pipe
timeout 60 cat pipe > piped.svg &
expect_exit 0 timeout 60 "$PROGRAM" box.txt 12 -o pipe
wait
cmp piped.svg expected.svg
expect_exit 0 "$PROGRAM" box.txt 12 -o /dev/null
for stream in /dev/stdout /dev/stderr /dev/fd/1 /dev/fd/2; do
  echo 'Room 2' > log
  "$PROGRAM" box.txt 12 -o "$stream" >> log 2>&1
  { echo 'Room 2'; cat expected.svg out; } | cmp - log
done

expect_exit 0 "$PROGRAM" box.txt 11
expect_text out 'Substitute: nothing in your box draws 11 petals'

expect_exit 1 "$PROGRAM" box.txt 12 choice=3

expect_exit 2 "$PROGRAM" missing 12
expect_text err 'no such file or folder'
