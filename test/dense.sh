#!/bin/sh
# The time limits in bench/dense.stet are for optimized code, which a .stet script here doesn't get.
set -e
stet build bench/dense.stet -o tmp/dense
tmp/dense
