#!/bin/sh
# Deals and checks large.py's month again, with a hold of 48 hours.
set -eu
python3 "$(dirname "$0")/large.py" 200000 48
