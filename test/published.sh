#!/bin/sh
# The tests make the 800 mysteries in native code, but a player's are made in JavaScript.
exec stet test --js site/src/making/published.tests
