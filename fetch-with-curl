#!/bin/sh
# A fetch command for linkcheck. Don't add --location or --retry: the worker paces every request.
exec curl --disable --silent --show-error --include --no-buffer --compressed --globoff \
  --suppress-connect-headers --proto =http,https --user-agent linkcheck --url "$1"
