#!/bin/sh
exec sh hosts/c/run.sh camera_tests
