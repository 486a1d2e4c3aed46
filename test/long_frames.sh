#!/bin/sh
# A .stet script here isn't optimized, so its times wouldn't be a user's. This builds one that is.
set -eu

stet build bench/long_frames.stet -o tmp/long_frames
tmp/long_frames
