#!/bin/sh
# Replays the whole draw of staggered jobs, which can take two minutes. Run it in an empty folder,
# with the built program's full path in PROGRAM.
exec "$(dirname "$0")/../test/replay_stagger.py" 1 5
