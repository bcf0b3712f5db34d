# What the scripts share. With no #! line, this isn't run as a test.

# Takes a database and a search's options, and prints how many pages that search reads.
pages_read() {
  "$PROGRAM" search --count "$@" | awk '/^read:/ { gsub(",", ""); print $5 }'
}
