#!/usr/bin/env node
// The booth at every edge of its arrangements with the largest type, and in many drawn windows.
// Run it from the project's top after `stet build`. It takes about twenty minutes.
import { drawShows, edges, expectAllInSight } from "../test/support/sight.mjs"

const fontSize = 24
const { widths, heights } = edges(fontSize)
const atEdges = widths.flatMap(width => heights.flatMap(height => [1, 2, 3, 4].map(
  night => ({ fontSize, width, height, night, hasApology: true, isHeld: true }),
)))

const inLeastRoom = [0, 1, 2, 3, 4].flatMap(night => [11, 13, 17, 19, 23, 29, 37, 43].map(
  tapsEvery => ({ fontSize, width: 1024, height: 540, night, hasApology: night > 0, tapsEvery }),
))

await expectAllInSight([...atEdges, ...inLeastRoom, ...drawShows(150)])
