#!/bin/sh
# The built server draws a link's page without its code, which follows the #. Until the script has
# come, that page mustn't tell the holder of a good link that it doesn't work. Scenes skip that draw.
set -e
folder=$(mktemp -d)
port=$(node -e 's = net.createServer().listen(0, "127.0.0.1", () => { console.log("" + s.address().port); s.close() })')
DATA="$folder/data" PORT=$port SMTP=log "$PROGRAM" > "$folder/log" 2>&1 &
server=$!
trap 'kill $server; wait $server || true; rm -rf "$folder"' EXIT

node --input-type=module - "http://127.0.0.1:$port" <<'END'
import assert from "node:assert"
import { setTimeout as sleep } from "node:timers/promises"

const get = path => fetch(process.argv[2] + path, { headers: { accept: "text/html" } })
for (let tries = 0; tries < 300 && !(await get("/healthz").catch(() => null))?.ok; tries++) await sleep(100)
const page = await (await get("/check-in")).text()
assert(!page.includes("doesn't work"), "the first draw says that the link doesn't work")
assert(page.includes("Opening your link") || !page.includes("<main"), "the first draw says something else")
END
