#!/bin/sh
exec sh hosts/c/run.sh learned_tests
