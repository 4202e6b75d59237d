#!/bin/sh
# Checks and times a year's bookings and cancellations in an optimized build.
set -e

stet build bench/appointments.stet -o tmp/appointments
tmp/appointments
