#!/usr/bin/env node
// The booth with a larger default font size set in the browser.
import { expectAllInSight } from "./support/sight.mjs"

await expectAllInSight([
  { fontSize: 24, width: 1366, height: 650, isHeld: true },
  { fontSize: 24, width: 1280, height: 720, isHeld: true },
  { fontSize: 24, width: 1024, height: 540, isHeld: true },
  { fontSize: 20, width: 1024, height: 540, isHeld: true },
])
