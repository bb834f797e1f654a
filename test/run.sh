#!/bin/sh
# Runs the built program, $PROGRAM, with a real child process. It starts in an empty folder.
set -eu

cat > fetch <<'END'
#!/bin/sh
printf 'HTTP/1.1 404 Not Found\r\n\r\n'
END
chmod +x fetch

echo '{"client":"ann","page":"http://ann.example/","html":"<a href=gone>"}' |
  "$PROGRAM" --fetch ./fetch --folder work --gap 10ms --retry 50ms
grep -q 'HTTP 404' work/reports/ann.txt
