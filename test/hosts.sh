#!/bin/sh
# Builds the library for C, and runs the C programs against it. It runs in the package's folder.
set -e

stet build --lib c racer.stet -o dist/c
python3 -B hosts/c/header_test.py
python3 -B hosts/c/readme_test.py

# Takes the program's name, and then its source files and any flags.
compile() {
  program=$1
  shift
  cc -O2 -g -Wall -Wextra -Werror "$@" -iquote dist/c \
    dist/c/racer_rt.c dist/c/libracer.a -pthread -o "dist/$program"
}

# The sanitizer also reports memory that isn't freed.
compile api_test hosts/c/api_test.c -fsanitize=address,undefined -fno-sanitize-recover=all
dist/api_test

compile connect hosts/c/connect.c
compile connect_with_fakes hosts/c/connect.c hosts/c/fakes.c -Wl,--wrap=getaddrinfo

# This one sleeps for 30 s, so it runs beside the others.
python3 -B hosts/c/connect_test.py DeadlineTest &
deadline_test=$!
python3 -B hosts/c/connect_test.py ConnectTest || { wait; exit 1; }
wait $deadline_test

compile scale_test hosts/c/scale_test.c
dist/scale_test
