#!/usr/bin/env node
// The booth with a larger default font size set in the browser.
import { expectAllInSight } from "./support/sight.mjs"

await expectAllInSight([
  { fontSize: 24, width: 1366, height: 650, isHeld: true },
  { fontSize: 24, width: 1280, height: 720, isHeld: true },
  { fontSize: 24, width: 1024, height: 540, isHeld: true },
  { fontSize: 20, width: 1024, height: 540, isHeld: true },

  // Thursday has the longest note and lines, and these leave each arrangement the least room.
  { fontSize: 24, width: 1024, height: 540, night: 3, hasApology: true, isHeld: false },
  ...[[1024, 540], [1024, 721], [1488, 1057], [1489, 540], [1489, 810], [1920, 540]].map(
    ([width, height]) => ({ fontSize: 24, width, height, night: 3, hasApology: true, isHeld: true }),
  ),
])
