#!/bin/sh
# The tests make the 600 mysteries in native code, but a player's are made in JavaScript.
exec stet test --js site/src/making/published.tests
