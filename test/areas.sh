#!/bin/sh
exec sh hosts/c/run.sh area_tests
