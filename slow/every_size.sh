#!/bin/sh
# Compares the built program with the plain search at every archive size that makes a difference.
# Run it from the project's top. It takes about a minute of processor time.
set -eu

stet build -o tmp/speedrun
PROGRAM=$PWD/tmp/speedrun STRIDE=1 stet run test/plain.stet
echo "The program agrees with the plain search at every archive size."
