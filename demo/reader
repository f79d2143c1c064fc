#!/bin/sh
# A pretend reader helper. Each demo page is text: a client, an issuer, a form type and a page number.
set -e
IFS=/ read -r client issuer form page < "$1"
if [ -z "$page" ]; then sleep 600; fi
sleep 0.3
printf '{"client":"%s","issuer":"%s","form":"%s","page":%s}\n' "$client" "$issuer" "$form" "$page"
