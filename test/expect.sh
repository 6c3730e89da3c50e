# The scripts here share this way to check a run of the built program, $PROGRAM.

# expect CODE TEXT ARGUMENT...
# Runs the program, and saves what it prints in the files out and err. It has to exit with CODE, and
# print TEXT: on standard error if CODE is 2 or more, and otherwise on standard output.
expect() {
  expect_writing_to out "$@"
}

# Like expect, with a file for standard output before the other arguments.
expect_writing_to() {
  output=$1
  expected_code=$2
  text=$3
  shift 3
  code=0
  "$PROGRAM" "$@" > "$output" 2> err || code=$?
  printed=$output
  if [ "$code" -ge 2 ]; then printed=err; fi
  if [ "$code" != "$expected_code" ] || ! grep -qF -- "$text" "$printed"; then
    echo "$*: expected exit code $expected_code and '$text', but got $code: $(head -c 500 "$printed")"
    exit 1
  fi
}
