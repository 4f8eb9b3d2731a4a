#!/bin/sh
exec sh hosts/c/run.sh tests example station
