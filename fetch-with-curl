#!/bin/sh
# A fetch command for linkcheck. Don't add --location or --retry: the worker paces every request.
{
  complaint=$(curl --disable --silent --show-error --include --no-buffer --compressed --globoff \
    --suppress-connect-headers --proto =http,https --user-agent linkcheck --url "$1" 2>&1 >&3 3>&-)
  code=$?
} 3>&1
own_trouble=75

# If bytes follow the end of a compressed body, curl prints the whole page and exits with 23. That's
# also its code for output that it couldn't write, and only its words tell the two apart.
case "$code $complaint" in
  "23 "*"Failed writing received data"* | "23 "*"Failed reading the chunked-encoded stream"*) exit 0 ;;
esac
[ -z "$complaint" ] || printf '%s\n' "$complaint" >&2

# Only the errors that a link or its server can cause are passed on (see `man curl`). Any other,
# such as a missing file of certificates, a lack of memory or a kill, is our own.
case $code in
  0) exit 0 ;;
  1 | 3 | 6 | 7 | 8 | 16 | 18 | 28 | 35 | 51 | 52 | 55 | 56 | 60 | 61 | 92 | 95 | 100) ;;
  *) exit $own_trouble ;;
esac

# A proxy that's down, or that refuses us, gives those errors too. So ask it for a name that can't
# exist, which costs no host a request, and blame the link only if that goes as it should.
if [ -n "$http_proxy$https_proxy$HTTPS_PROXY$all_proxy$ALL_PROXY" ]; then
  statuses=$(curl --disable --silent --max-time 5 --output /dev/null \
    --write-out '%{http_connect} %{http_code}' --url "${1%%:*}://linkcheck.invalid/")
  case "$? $statuses" in
    "6 "* | "97 "*) ;;          # curl itself, or a SOCKS proxy, found no such host.
    *" "[235]* | *" 404"*) ;;   # An HTTP proxy let us through, or found no such host.
    *) exit $own_trouble ;;
  esac
fi

exit $code
