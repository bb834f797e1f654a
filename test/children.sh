#!/bin/sh
# Runs the built program with fetch commands that misbehave as only a real process can.
set -eu

check() {
  echo '{"client":"ann","page":"http://ann.example/","html":"<a href=a><a href=b#fees>"}' |
    "$PROGRAM" --fetch "./$1" --folder "$1.work" --gap 100ms --retry 10ms --failures 1 2> "$1.log"
  grep -q 'Nothing to fix' "$1.work/reports/ann.txt"
}

# This leaves a process behind, which stands for a request. The host's next turn looks for it.
cat > careless <<'END'
#!/bin/sh
if [ -f left ] && kill -0 "$(cat left)"; then echo overlapping; else echo alone; fi >> turns
sleep 10 > /dev/null 2>&1 &
echo $! > left
printf 'HTTP/1.1 200 OK\r\n\r\n'
END

cat > killed <<'END'
#!/bin/sh
kill -KILL $$
END

# This exits while a helper, such as a tee, still has some of the page to print.
cat > hasty <<'END'
#!/bin/sh
printf 'HTTP/1.1 200 OK\r\ncontent-type: text/html\r\n\r\n<p>'
(sleep 10; echo '<p id=fees>') &
END

chmod +x careless killed hasty

check careless
[ "$(cat turns)" = "$(printf 'alone\nalone')" ]

check killed
[ "$(grep -c 'was killed by signal 9' killed.log)" = 6 ]

check hasty
[ "$(grep -c 'left a process behind' hasty.log)" = 2 ]
