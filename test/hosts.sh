#!/bin/sh
# Builds the library for C, and runs the C programs against it. It runs in the package's folder.
set -e

stet build --lib c racer.stet -o dist/c
python3 -B hosts/c/header_test.py

compile() {
  name=$1
  shift
  cc -O2 -g -Wall -Wextra -Werror "$@" -iquote dist/c "hosts/c/$name.c" \
    dist/c/racer_rt.c dist/c/libracer.a -pthread -o "dist/$name"
}

# The sanitizer also reports memory that isn't freed.
compile api_test -fsanitize=address,undefined -fno-sanitize-recover=all
dist/api_test

compile connect -Wl,--wrap=getaddrinfo hosts/c/fakes.c
mv dist/connect dist/connect_with_fakes
compile connect

# This one sleeps for 30 s, so it runs beside the others.
python3 -B hosts/c/connect_test.py DeadlineTest &
deadline_test=$!
python3 -B hosts/c/connect_test.py ConnectTest || { wait; exit 1; }
wait $deadline_test

compile scale_test
dist/scale_test
