#!/bin/sh
# Runs test/beat.mjs at the frame rates that take too long for the gate. It takes about two minutes.
set -e
cd "$(dirname "$0")/.."
stet build
SITE=site/tmp/site RATES="60 144" node test/beat.mjs
