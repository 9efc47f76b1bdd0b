#!/bin/sh
# Runs README.md's example of moving values out, just as it's printed there.
set -e
. test/enter-project.sh
sed -n '/^### Moving values out/,/^```$/p' "$package/README.md" | sed '1,/^```stet/d;$d' > src/main.stet
stet run src/main.stet > printed
diff - printed <<'END'
closing the job
that group is done
closing the writer
closing the file
closing the log
a flush failed
END
