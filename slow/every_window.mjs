#!/usr/bin/env node
// The booth at every edge of its arrangements with the largest type, and in many drawn windows.
// Run it from the project's top after `stet build`. It takes about a quarter of an hour.
import { drawShows, edges, expectAllInSight } from "../test/support/sight.mjs"

const fontSize = 24
const { widths, heights } = edges(fontSize)
const atEdges = widths.flatMap(width => heights.flatMap(height => [1, 2, 3, 4].map(
  night => ({ fontSize, width, height, night, hasApology: true, isHeld: true }),
)))

await expectAllInSight([...atEdges, ...drawShows(150)])
