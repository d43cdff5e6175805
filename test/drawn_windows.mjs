#!/usr/bin/env node
// The booth in drawn windows, with drawn default font sizes. slow/every_window.mjs tries many more.
import { drawShows, expectAllInSight } from "./support/sight.mjs"

await expectAllInSight(drawShows(12))
