#!/bin/sh
# A fetch command for linkcheck. Don't add --location or --retry: the worker paces every request.
curl --disable --silent --show-error --include --no-buffer --compressed --globoff \
  --suppress-connect-headers --proto =http,https --user-agent linkcheck --url "$1"
code=$?
own_trouble=75

# Only the errors that a link or its server can cause are passed on (see `man curl`). Any other,
# such as a missing file of certificates, a lack of memory or a kill, is our own.
case $code in
  0) exit 0 ;;
  1 | 3 | 6 | 7 | 8 | 16 | 18 | 28 | 35 | 51 | 52 | 55 | 56 | 60 | 61 | 92 | 95 | 100) ;;
  *) exit $own_trouble ;;
esac

# A proxy that's down, or that refuses our password, gives those errors too. So ask it for a name
# that can't exist, which costs no host a request.
if [ -n "$http_proxy$https_proxy$HTTPS_PROXY$all_proxy$ALL_PROXY" ]; then
  tunnel_status=$(curl --disable --silent --max-time 5 --output /dev/null \
    --write-out '%{http_connect}' --url "${1%%:*}://linkcheck.invalid/")
  if [ $? = 7 ] || [ "$tunnel_status" = 407 ]; then exit $own_trouble; fi
fi

exit $code
