# What the shell scripts share.

# Prints a line that repeats one key 99,000 times.
long_line() {
  seq 1000 | sed "s/.*/99$1/" | tr '\n' ' '
  echo
}
