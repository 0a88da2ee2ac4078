#!/bin/sh
# Prints the example in README.md that has this number, counting from 1.
awk -v wanted="$1" '/^```/ { is_in = $0 == "```stet" && ++seen == wanted; next } is_in' README.md
