#!/bin/bash
# Checks that the example in README.md runs, and prints what it shows.
source "$(dirname "$0")/helpers.bash"

# Prints README.md's blocks in the language $1, with this script's port.
print_blocks() {
  sed -n '/^```'"$1"'$/,/^```$/ { /^```/d; s/7400/'"$PORT"'/; p; }' "$(dirname "$0")/../README.md"
}

# The server is built already, but may be slow to start while other scripts run.
mkdir tmp
ln -s "$PROGRAM" tmp/main
print_blocks bash | sed '/^stet build$/d; s/^sleep 1$/sleep 5/' > example
source ./example > output 2> log

log_line='^(app|backup|journal): '
diff output <(print_blocks text | grep -Ev "$log_line")

# Scripts may get a development build, which doesn't log the two warnings.
if grep -vxFf <(print_blocks text) log; then fail "README.md doesn't show those lines of the log"; fi
