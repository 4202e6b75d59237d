#!/bin/sh
# Checks and times searches whose limits are loose, or many, in an optimized build.
set -e

stet build bench/limits.stet -o tmp/limits
tmp/limits
