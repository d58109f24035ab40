#!/bin/sh
# Checks the room with every default font from 16 to 24 pixels. Run it from the project's top.
set -e
stet build -o tmp/site
SITE=tmp/site test/large_fonts.mjs --all
